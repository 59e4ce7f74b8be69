// Decides whether two descriptors seem to share one position, as they do after a dup or a fork.
import ./groups { Groups, are_sharers }
import ./history { History, Track }
import ./readings { Reading }

pub type Relation =
  | independent(sample: Int)  // First told apart at this sample.
  | shared(sample: Int)       // Never told apart, and moved together on the way to this sample.
  | undecided                 // Never told apart, and never seen to move together.
  | not_concurrent            // Never open in the same sample.

// Descriptors only count as independent from the sample that told them apart, since they may have
// shared a position until one of them was reopened.
pub fn Relation.is_apart_by(self, sample: Int) -> Bool {
  match self {
    :independent(since) => since <= sample
    :not_concurrent => true
    :shared(_) | :undecided => false
  }
}

// A reading that went back doesn't say where the offset was meanwhile, so it's neither level with
// another nor apart from it.
fn are_level(a: Reading, b: Reading) -> Bool { max(a.before, b.before) <= min(a.after, b.after) }

fn are_apart(a: Reading, b: Reading) -> Bool {
  // One position that advances while it's being read is never taken for two.
  claim every position: Int {
    if a.before <= position <= a.after and b.before <= position <= b.after { not result }
  }

  claim if a.before == a.after and b.before == b.after { result == (a.after != b.after) }

  not (a.went_back() or b.went_back() or are_level(a, b))
}

// Descriptors that share a position also share their mode.
fn differ_at(a: Track, b: Track, sample: Int) -> Bool {
  x = a.at(sample) else return false
  y = b.at(sample) else return false
  a.descriptor.mode != b.descriptor.mode or are_apart(x, y)
}

fn moved_together(a: Track, b: Track, sample: Int) -> Bool {
  if sample < 1 { return false }
  a_from = a.at(sample - 1) else return false
  b_from = b.at(sample - 1) else return false
  a_to = a.at(sample) else return false
  b_to = b.at(sample) else return false
  are_level(a_from, b_from)
    and are_level(a_to, b_to)
    and are_apart(a_from, a_to)
    and are_apart(b_from, b_to)
}

// These restate the rules in terms of the readings alone, for the claims. They mustn't call the
// helpers above, or one slip would change both.
pub spec fn told_apart(a: Track, b: Track, sample: Int) -> Bool {
  a.at(sample) is some(x)
    and b.at(sample) is some(y)
    and (a.descriptor.mode != b.descriptor.mode
      or x.before <= x.after < y.before <= y.after
      or y.before <= y.after < x.before <= x.after)
}

pub spec fn ever_told_apart(a: Track, b: Track) -> Bool {
  any sample in a.first_sample..a.end_sample() { told_apart(a, b, sample) }
}

pub spec fn never_open_together(a: Track, b: Track) -> Bool {
  max(a.first_sample, b.first_sample) >= min(a.end_sample(), b.end_sample())
}

spec fn seen_moving_together(a: Track, b: Track, sample: Int) -> Bool {
  moved(a, sample) and moved(b, sample) and agree(a, b, sample - 1) and agree(a, b, sample)
}

// The two readings have no offset in common.
spec fn moved(track: Track, sample: Int) -> Bool {
  sample >= 1
    and track.at(sample - 1) is some(x)
    and track.at(sample) is some(y)
    and (x.before <= x.after < y.before <= y.after or y.before <= y.after < x.before <= x.after)
}

// The two readings have an offset in common.
spec fn agree(a: Track, b: Track, sample: Int) -> Bool {
  a.at(sample) is some(x)
    and b.at(sample) is some(y)
    and (x.before <= y.before <= min(x.after, y.after)
      or y.before <= x.before <= min(x.after, y.after))
}

pub spec fn seem_to_share(a: Track, b: Track) -> Bool {
  not ever_told_apart(a, b)
    and any sample in a.first_sample..a.end_sample() { seen_moving_together(a, b, sample) }
}

// Whether the readings bear out the relation. They bear out only one kind.
pub spec fn Relation.is_shown_by(self, a: Track, b: Track) -> Bool {
  match self {
    :independent(sample) => told_apart(a, b, sample)
      and every earlier in a.first_sample..sample { not told_apart(a, b, earlier) }

    // A shared position is only suggested after the offsets were seen moving together.
    :shared(sample) => seen_moving_together(a, b, sample) and not ever_told_apart(a, b)
    :undecided => not never_open_together(a, b)
      and not ever_told_apart(a, b)
      and every sample in a.first_sample..a.end_sample() { not seen_moving_together(a, b, sample) }
    :not_concurrent => never_open_together(a, b)
  }
}

pub fn relation(a: Track, b: Track) -> Relation {
  claim result.is_shown_by(a, b)

  start = max(a.first_sample, b.first_sample)
  end = min(a.end_sample(), b.end_sample())
  if start >= end { return :not_concurrent }
  for sample in start..end {
    if differ_at(a, b, sample) { return :independent(sample) }
  }

  for sample in start..end {
    if moved_together(a, b, sample) { return :shared(sample) }
  }

  :undecided
}

// Remembers each pair's relation, since working one out can take every reading of the two.
pub type Relations { known: Map<(Size, Size), Relation> = Map() }

pub spec fn Relations.are_of(self, history: History) -> Bool {
  every pair, found in @known {
    history.tracks.get(pair.0) is some(a)
      and history.tracks.get(pair.1) is some(b)
      and found.is_shown_by(a, b)
  }
}

pub fn Relations.new() -> Relations { Relations {} }

pub fn Relations.are_apart_by(
  edit self,
  history: History,
  first: Size,
  second: Size,
  sample: Int,
) -> Bool {
  proved require @are_of(history)
  claim @are_of(history)

  tracks = history.tracks
  found = @known.get_or_insert_by((first, second), () => relation(tracks[first], tracks[second]))
  found.is_apart_by(sample)
}

// Whether the two would overwrite each other if each had its own position.
pub fn could_collide(a: Track, b: Track) -> Bool {
  claim if a.descriptor.mode.appends and b.descriptor.mode.appends { not result }

  (x, y) = (a.descriptor.mode, b.descriptor.mode)
  x.writes() and y.writes() and (x.positioned or y.positioned)
}

// Another track, and the sample that shows how it's related.
pub data Peer { track: Size, sample: Int }

pub data Peers { shared: List<Peer> = [], independent: List<Peer> = [], undecided: List<Size> = [] }

spec fn Peers.lists(self, track: Int) -> Bool {
  @undecided.has(track)
    or (any peer in @shared { peer.track == track })
    or (any peer in @independent { peer.track == track })
}

// Two tracks of writers, in the order they're listed.
pub spec fn are_writers(history: History, first: Int, second: Int) -> Bool {
  0 <= first < second < history.tracks.size
    and history.tracks[first].descriptor.mode is not :no_access | :read_only
    and history.tracks[second].descriptor.mode is not :no_access | :read_only
}

// How a writer is related to the writers listed after it, so that each pair comes up once. Its own
// group is left out, which saves comparing a server's workers with each other again.
pub fn later_peers(history: History, id: Size, groups: Groups) -> Peers {
  require id < history.tracks.size
  proved require groups.are_shown_by(history)

  // Each one that's listed is a later writer, and the readings show what's said of it.
  claim every peer in result.shared {
    are_writers(history, id, peer.track)
      and Relation.shared(peer.sample).is_shown_by(history.tracks[id], history.tracks[peer.track])
  }

  claim every later in 0..result.shared.size {
    every at in 0..later { result.shared[at].track < result.shared[later].track }
  }

  claim every peer in result.independent {
    are_writers(history, id, peer.track)
      and Relation.independent(peer.sample)
        .is_shown_by(history.tracks[id], history.tracks[peer.track])
  }

  claim every other in result.undecided {
    are_writers(history, id, other)
      and Relation.undecided.is_shown_by(history.tracks[id], history.tracks[other])
  }

  // No other later writer that was open at the same time is left out.
  claim every other in 0..history.tracks.size {
    if are_writers(history, id, other)
        and not never_open_together(history.tracks[id], history.tracks[other]) {
      result.lists(other) != groups.are_together(id, other)
    }
  }

  // So a later writer that seems to share its position is listed as that, or else is in its group.
  claim every other in 0..history.tracks.size {
    if are_sharers(history, id, other) {
      groups.are_together(id, other) != any peer in result.shared { peer.track == other }
    }
  }

  var peers = Peers {}
  if not history.tracks[id].descriptor.mode.writes() { return peers }
  for track in id + 1..history.tracks.size {
    if not history.tracks[track].descriptor.mode.writes() { continue }
    if groups.are_together(id, track) { continue }
    match relation(history.tracks[id], history.tracks[track]) {
      :independent(sample) => peers.independent.push(Peer { track, sample })
      :shared(sample) => peers.shared.push(Peer { track, sample })
      :undecided => peers.undecided.push(track)
      :not_concurrent => break  // Tracks are in the order they began, so the rest are later still.
    }
  }

  peers
}
