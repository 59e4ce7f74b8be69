// Gathers what a history shows, and sums it up.
import ./damage { Damage }
import ./groups { Groups }
import ./history { History }
import ./positions { Peer, are_writers, ever_told_apart }
import ./slow_write_spec { last_seen_asleep_behind }
import ./slow_writes
import ./truncations { Stranding }

pub table Verdict | exit_code: u8 | conclusion: Str {
  nothing_found   | 0             | "No sign of writers overwriting each other, or of one left beyond the end."
  trouble         | 1             | "Have every writer open the file with O_APPEND (>> in a shell)."
  inconclusive    | 3             | "Inconclusive."
}

pub data Findings {
  damage: Damage,
  strandings: List<Stranding>,
  groups: Groups,
  colliding: List<Size>,     // Tracks that don't append, and are independent of another writer.
  sharing: List<Size>,       // Tracks that don't append, and seem to share a position.
  behind: List<Size>,        // Tracks that don't append, and were left short of the file's end.
  positioned: List<Size>,    // All the tracks that write and don't append.
  has_undecided_pair: Bool,  // Two writers would collide, unless they share a position.
  sparse_sample: Int?,       // When the file first had holes, if a writer could have made them.
  has_writer: Bool,          // Some sample found a descriptor that can write.
  name_passed_at: Size?,     // When the file's name first led to another, which wasn't watched.
  is_incomplete: Bool,       // A process couldn't be fully examined, or they couldn't be listed.
}

// No descriptor writes at its own offset.
pub spec fn all_append_or_read(history: History) -> Bool {
  every track in history.tracks { track.descriptor.mode is not :write_only | :read_write }
}

spec fn shows_a_writer(history: History) -> Bool {
  any track in history.tracks { track.descriptor.mode is not :no_access | :read_only }
}

pub spec fn watched_the_log(history: History) -> Bool {
  shows_a_writer(history) and history.name_passed_at is none
}

spec fn are_rivals(history: History, first: Int, second: Int) -> Bool {
  are_writers(history, first, second)
    and ever_told_apart(history.tracks[first], history.tracks[second])
}

// Some sample tells it apart from another writer, and the first of the two is among those `done`.
spec fn has_rival_among(history: History, id: Int, done: Int) -> Bool {
  any other in 0..history.tracks.size {
    (id < done and are_rivals(history, id, other))
      or (other < done and are_rivals(history, other, id))
  }
}

spec fn marks_rivals(has_rival: [Bool], history: History, done: Int) -> Bool {
  has_rival.size == history.tracks.size
    and every id in 0..has_rival.size { has_rival[id] == has_rival_among(history, id, done) }
}

pub fn examine(history: History, is_incomplete: Bool) -> Findings {
  require history.files.size > 0

  // A descriptor that appends or only reads is never said to be set up to overwrite anything.
  claim every id in result.colliding { not history.tracks[id].descriptor.mode.appends }
  claim every id in result.colliding { history.tracks[id].descriptor.mode.positioned }

  // Any other is, exactly if some sample tells it apart from another writer.
  claim every id, track in history.tracks {
    if track.descriptor.mode is :write_only | :read_write {
      result.colliding.has(id) == has_rival_among(history, id, history.tracks.size)
    }
  }

  // A writer that was last seen asleep behind the end is listed as behind it.
  claim every id, track in history.tracks {
    if last_seen_asleep_behind(history, track) { result.behind.has(id) }
  }

  claim result.groups.are_shown_by(history)
  claim result.damage.is_in(history) and not result.damage.blames_own_output(history)
  claim not result.damage.blames_slow_write(history)
  claim truncations.are_strandings_of(result.strandings, history)
  claim result.has_writer == shows_a_writer(history)
  claim result.name_passed_at == history.name_passed_at and result.is_incomplete == is_incomplete

  // Writers that all append are accused of nothing, and leave nothing in doubt if they were
  // watched.
  claim if all_append_or_read(history) {
    result.verdict()
      == if is_incomplete or not watched_the_log(history) { :inconclusive } else { :nothing_found }
  }

  // With any other writer, a file that ever had a block missing is never given a clean report.
  claim every file in history.files {
    if file.size - file.allocated >= 4096 and not all_append_or_read(history) {
      result.verdict().exit_code != 0
    }
  }

  pairs = compare_writers(history)
  positioned = positioned_tracks(history)
  first_sparse = history.files.find_where(file => file.has_holes())
  findings = Findings {
    damage: damage.find(history),
    strandings: truncations.strandings(history),
    groups: pairs.groups,
    colliding: positioned.filter(id => pairs.has_rival[id]),
    sharing: pairs.sharing.keys().sorted(),
    behind: slow_writes.left_behind(history),
    positioned,
    has_undecided_pair: pairs.has_undecided_pair,
    sparse_sample: if positioned.is_empty() { none } else { first_sparse },
    has_writer: history.tracks.any(track => track.descriptor.mode.writes()),
    name_passed_at: history.name_passed_at,
    is_incomplete,
  }

  prove if all_append_or_read(history) {
    findings.positioned.is_empty() and findings.strandings.is_empty() and findings.behind.is_empty()
  }

  prove if all_append_or_read(history) {
    findings.damage.overwrites.is_empty()
      and findings.damage.possible_overwrites.is_empty()
      and findings.damage.zeros.is_empty()
  }

  findings
}

fn positioned_tracks(history: History) -> List<Size> {
  claim every id in result {
    history.tracks.get(id) is some(track) and track.descriptor.mode.positioned
  }

  claim every id, track in history.tracks {
    if track.descriptor.mode.positioned { result.has(id) }
  }

  var ids = List<Size>()
  for id, track in history.tracks {
    if track.descriptor.mode.positioned { ids.push(id) }
  }

  ids
}

// What comparing each two writers shows.
data Pairs {
  groups: Groups,
  has_rival: List<Bool>,  // For each track, whether it's independent of another writer.
  sharing: Set<Size>,
  has_undecided_pair: Bool,
}

// The groups are formed along the way, since a group's members needn't be compared again.
fn compare_writers(history: History) -> Pairs {
  claim result.groups.are_shown_by(history)
  claim if all_append_or_read(history) { not result.has_undecided_pair }
  claim marks_rivals(result.has_rival, history, history.tracks.size)

  tracks = history.tracks
  var has_rival = List.filled(tracks.size, false), has_undecided_pair = false
  var sharing = Set<Size>(), groups = Groups(history)
  for id, track in tracks {
    invariant marks_rivals(has_rival, history, id)

    peers = positions.later_peers(history, id, groups)
    prove every other in 0..tracks.size {
      are_rivals(history, id, other) == any peer in peers.independent { peer.track == other }
    }

    mark_rivals(edit has_rival, id, peers.independent)
    groups.gather(history, id, peers.shared)

    // Descriptors that share a position have the same mode. A group's members are all among its
    // lowest one's peers, since the group wasn't yet formed when those were listed.
    if track.descriptor.mode.positioned and not peers.shared.is_empty() {
      sharing.add(id)
      sharing.extend(peers.shared.map(peer => peer.track))
    }

    if peers.undecided.any(other => positions.could_collide(track, tracks[other])) {
      has_undecided_pair = true
    }
  }

  Pairs { groups, has_rival, sharing, has_undecided_pair }
}

fn mark_rivals(edit has_rival: List<Bool>, id: Size, rivals: [Peer]) {
  claim has_rival.size == old has_rival.size
  claim every other in 0..has_rival.size {
    has_rival[other]
      == ((old has_rival)[other]
        or (other == id and rivals.size > 0)
        or any rival in rivals { rival.track == other })
  }

  for rival in rivals {
    has_rival[id] = true
    has_rival[rival.track] = true
  }
}

pub fn Findings.verdict(self) -> Verdict {
  // The exit code is 1 exactly if the report accuses someone, and is never 0 while there's doubt.
  claim (result.exit_code == 1)
    == (@colliding.size + @strandings.size + @damage.overwrites.size + @damage.zeros.size > 0)
  claim if @damage.possible_overwrites.size > 0 or not @has_writer or @name_passed_at is not none {
    result.exit_code != 0
  }

  claim if @has_undecided_pair or @sparse_sample is not none or @behind.size > 0 or @is_incomplete {
    result.exit_code != 0
  }

  if not @colliding.is_empty() or not @strandings.is_empty() or @damage.accuses_anyone() {
    return :trouble
  }

  is_in_doubt = not @damage.possible_overwrites.is_empty()
    or @has_undecided_pair
    or @sparse_sample is not none
    or not @behind.is_empty()
    or not @has_writer
    or @name_passed_at is not none
    or @is_incomplete
  if is_in_doubt { :inconclusive } else { :nothing_found }
}

// The writers that a verdict warns of without accusing them.
pub data Cautions { behind: List<Size> = [], sharing: List<Size> = [], at_risk: List<Size> = [] }

// An accusation makes them needless. Of two independent writers, one is nearly always behind.
pub fn Findings.cautions(self) -> Cautions {
  if @verdict() is :trouble { return Cautions {} }
  Cautions { behind: @behind, sharing: @sharing, at_risk: @positioned }
}
