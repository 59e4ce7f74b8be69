// Gathers writers that all seem to share one position, so that the report can say it once.
import ./history { History }
import ./positions { Peer }

const smallest_group = 3

// The members are in rising order. The two lowest moved together on the way to `sample`.
pub data Group { members: List<Size>, sample: Int }

pub type Groups {
  pub readonly all: List<Group> = [],
  index_of: List<Size?>,  // Where each track's group is in `all`.
}

pub fn Groups.new(history: History) -> Groups {
  Groups { index_of: List.filled(history.tracks.size, none) }
}

pub fn Groups.are_together(self, first: Size, second: Size) -> Bool {
  @index_of[first] is some(index) and @index_of[second] == index
}

// The group whose lowest member is this track.
pub fn Groups.led_by(self, id: Size) -> read Group? {
  group = @all[try @index_of[id]]
  if group.members[0] == id { group } else { none }
}

// Groups a writer with the later ones that seem to share its position, if enough are in no group.
pub fn Groups.gather(edit self, history: History, id: Size, sharers: [Peer]) {
  if @index_of[id] is not none { return }

  // Two that each moved with this writer may have been seen apart, or never moving together.
  var taken = List<Peer>()
  for peer in sharers {
    if @index_of[peer.track] is not none { continue }
    track = history.tracks[peer.track]
    if taken.all(other => positions.relation(history.tracks[other.track], track) is :shared(_)) {
      taken.push(peer)
    }
  }

  var members: List<Size> = [id]
  members += taken.map(peer => peer.track)
  if members.size < smallest_group { return }
  for member in members { @index_of[member] = @all.size }
  @all.push(Group { members, sample: taken[0].sample })
}
