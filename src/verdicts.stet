// Gathers what a history shows, and sums it up.
import ./damage { Damage }
import ./history { History }
import ./positions
import ./truncations { Stranding }

// Small files can be stored in their inode, with no blocks at all.
const smallest_hole = 4096

pub table Verdict | exit_code: u8 | conclusion: Str {
  nothing_found   | 0             | "No sign of writers overwriting each other, or of one left beyond the end."
  trouble         | 1             | "Have every writer open the file with O_APPEND (>> in a shell)."
  inconclusive    | 3             | "Inconclusive."
}

pub data Findings {
  damage: Damage,
  strandings: List<Stranding>,
  colliding: List<Size>,     // Tracks that don't append, and are independent of another writer.
  has_undecided_pair: Bool,  // Two writers would collide, unless they share a position.
  has_earlier_holes: Bool,   // The file began sparse, and has a writer that could have done that.
  is_incomplete: Bool,       // A process couldn't be fully examined.
}

pub fn examine(history: History, is_incomplete: Bool) -> Findings {
  require history.files.size > 0

  // A descriptor that appends or only reads is never said to be set up to overwrite anything.
  claim every id in result.colliding { not history.tracks[id].descriptor.mode.appends }
  claim every id in result.colliding { history.tracks[id].descriptor.mode.positioned }

  tracks = history.tracks
  var has_rival = List.filled(tracks.size, false), has_undecided_pair = false
  for id, track in tracks {
    peers = positions.later_peers(history, id)
    for peer in peers.independent {
      has_rival[id] = true
      has_rival[peer.track] = true
    }

    if peers.undecided.any(other => positions.could_collide(track, tracks[other])) {
      has_undecided_pair = true
    }
  }

  var colliding = List<Size>()
  for id, track in tracks {
    if has_rival[id] and track.descriptor.mode.positioned { colliding.push(id) }
  }

  is_sparse = history.files[0].size - history.files[0].allocated >= smallest_hole
  Findings {
    damage: damage.find(history),
    strandings: truncations.strandings(history),
    colliding,
    has_undecided_pair,
    has_earlier_holes: is_sparse and tracks.any(track => track.descriptor.mode.positioned),
    is_incomplete,
  }
}

pub fn Findings.verdict(self) -> Verdict {
  if not (@colliding.is_empty() and @strandings.is_empty() and @damage.is_empty()) {
    return :trouble
  }

  if @has_undecided_pair or @has_earlier_holes or @is_incomplete {
    :inconclusive
  } else {
    :nothing_found
  }
}
