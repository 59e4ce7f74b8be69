// Gathers writers that all seem to share one position, so that the report can say it once.
import ./history { History }
import ./positions { Peer, Relation, are_writers, seem_to_share }

const smallest_group = 3

// The members are in rising order. The two lowest moved together on the way to `sample`.
pub data Group { members: List<Size>, sample: Int }

// Each two members are writers that seem to share a position, and the cited sample shows it of the
// two lowest.
pub spec fn Group.is_shown_by(self, history: History) -> Bool {
  @members.size >= 3
    and (every later in 0..@members.size {
      every at in 0..later { are_sharers(history, @members[at], @members[later]) }
    })
    and are_writers(history, @members[0], @members[1])
    and Relation.shared(@sample)
      .is_shown_by(history.tracks[@members[0]], history.tracks[@members[1]])
}

pub spec fn are_sharers(history: History, first: Int, second: Int) -> Bool {
  are_writers(history, first, second)
    and seem_to_share(history.tracks[first], history.tracks[second])
}

pub type Groups {
  pub readonly all: List<Group> = [],
  index_of: List<Size?>,  // Where each track's group is in `all`.
}
  // No writer is in two groups.
  claim every index, group in @all {
    every member in group.members { member < @index_of.size and @index_of[member] == index }
  }

  claim every id, found in @index_of {
    if found is some(index) { index < @all.size and @all[index].members.has(id) }
  }

pub spec fn Groups.are_shown_by(self, history: History) -> Bool {
  @index_of.size == history.tracks.size and every group in @all { group.is_shown_by(history) }
}

pub fn Groups.new(history: History) -> Groups {
  claim result.are_shown_by(history)

  Groups { index_of: List.filled(history.tracks.size, none) }
}

pub fn Groups.are_together(self, first: Size, second: Size) -> Bool {
  claim result == any group in @all { group.members.has(first) and group.members.has(second) }

  @index_of[first] is some(index) and @index_of[second] == index
}

// The group whose lowest member is this track.
pub fn Groups.led_by(self, id: Size) -> read Group? {
  claim every group in @all { (group.members.first() == id) == (result == group) }

  claim if result is some(group) { @all.has(group) }

  group = @all[try @index_of[id]]
  if group.members[0] == id { group } else { none }
}

// Groups a writer with the later ones that seem to share its position, if enough are in no group.
pub fn Groups.gather(edit self, history: History, id: Size, sharers: [Peer]) {
  proved require @are_shown_by(history)
  proved require every peer in sharers {
    are_writers(history, id, peer.track)
      and Relation.shared(peer.sample).is_shown_by(history.tracks[id], history.tracks[peer.track])
  }

  proved require every later in 0..sharers.size {
    every at in 0..later { sharers[at].track < sharers[later].track }
  }

  claim @are_shown_by(history)

  if @index_of[id] is not none { return }

  // Two that each moved with this writer may have been seen apart, or never moving together.
  var taken = List<Peer>()
  for done, peer in sharers {
    invariant every other in taken { sharers.has(other) and @index_of[other.track] is none }
    invariant every other in taken {
      every at in done..sharers.size { other.track < sharers[at].track }
    }

    invariant every later in 0..taken.size {
      every at in 0..later { are_sharers(history, taken[at].track, taken[later].track) }
    }

    if @index_of[peer.track] is not none { continue }
    if taken.all(other => seem_shared(history, other.track, peer.track)) { taken.push(peer) }
  }

  var members: List<Size> = [id]
  members += taken.map(peer => peer.track)
  if members.size >= smallest_group { @add(Group { members, sample: taken[0].sample }) }
}

fn seem_shared(history: History, first: Size, second: Size) -> Bool {
  claim result == seem_to_share(history.tracks[first], history.tracks[second])

  positions.relation(history.tracks[first], history.tracks[second]) is :shared(_)
}

fn Groups.add(edit self, take group: Group) {
  proved require every member in group.members {
    member < @index_of.size and @index_of[member] is none
  }

  claim @all == old @all + [old group] and @index_of.size == old @index_of.size

  for member in group.members { @index_of[member] = @all.size }

  @all.push(group)
}
