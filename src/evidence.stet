// Which tests apply to a piece.
import ./placement { Placement }
import ./ratio { Ratio }
import ./span { Span }
import ./state { Name, Report, Sample, State }
import ./stocktake

part evidence_proofs

// One of the pieces that some steel has been, and the kinds of test that making it invalidated.
pub data Stage { piece: Text, invalidated: List<Name> }

// `stages` goes from the piece itself back to its slab.
pub data History { slab: Text, placement: Placement, stages: List<Stage> }

// Says that the records have `stage` made from `parent`, by a process that invalidates what it
// lists.
spec fn is_recorded(state: State, stage: Stage, parent: Text) -> Bool {
  state.pieces.row(stage.piece)?.made_by is some(step)
    and step.parent == parent
    and state.processes.row(step.process)?.invalidates == stage.invalidated
}

pub spec fn History.is_of(self, state: State, id: Text) -> Bool {
  state.pieces.row(id) is some(piece)
    and @slab == piece.slab
    and @placement == piece.placement
    and @stages.size > 0
    and @stages[0].piece == id
    and state.pieces.row(@stages[@stages.size - 1].piece)?.made_by is none
    and every i in 1..@stages.size { is_recorded(state, @stages[i - 1], @stages[i].piece) }
}

// This isn't stored with the piece, so that a corrected declaration reaches earlier steps too.
pub fn history_of(state: State, id: Str) -> History {
  claim result.is_of(state, id)

  piece = state.piece(id)
  var stages = List<Stage>(), current = copy id
  while state.piece(current).made_by is some(step) {
    // The last stage so far was made from `current`.
    invariant if stages.last() is some(stage) { is_recorded(state, stage, current) }

    process = state.processes.get(step.process) else panic("a step's process is missing")
    stages.push(Stage { piece: current, invalidated: process.invalidates })
    current = step.parent
  }

  stages.push(Stage { piece: current, invalidated: [] })
  History { slab: piece.slab, placement: piece.placement, stages }
}

// Says that the sample was taken from this piece or one that it came from, and that no process
// since then has invalidated its kind of test.
pub spec fn History.is_unbroken_since(self, sample: Sample) -> Bool {
  any i in 0..@stages.size {
    @stages[i].piece == sample.piece
      and every later in 0..i { not @stages[later].invalidated.has(sample.kind) }
  }
}

fn History.carries(self, sample: Sample) -> Bool {
  claim result == @is_unbroken_since(sample)

  for stage in @stages {
    if stage.piece == sample.piece { return true }
    if stage.invalidated.has(sample.kind) { return false }
  }

  false
}

// Says that a sample of that kind is unbroken exactly if it's from one of the first `count` stages.
pub spec fn History.is_carried_from_first(self, count: Int, kind: Text) -> Bool {
  0 <= count <= @stages.size and every sample: Sample {
    if sample.kind == kind {
      @is_unbroken_since(sample) == any i in 0..count { @stages[i].piece == sample.piece }
    }
  }
}

// Counts the stages back to the latest process that invalidated this kind of test.
pub fn History.stages_that_count(self, kind: Str) -> Int {
  claim @is_carried_from_first(result, kind)

  for at, stage in @stages {
    if stage.invalidated.any(name => name == kind) { return at + 1 }
  }

  @stages.size
}

pub spec fn History.accepts(self, sample: Sample) -> Bool {
  @is_unbroken_since(sample) and @placement.meets(sample.on_slab)
}

// What it means for a test to apply to a piece, going by the stored records alone.
pub spec fn applies(state: State, sample: Sample, piece_id: Text) -> Bool {
  opaque
  any history: History { history.is_of(state, piece_id) and history.accepts(sample) }
}

// The file that has this id, if it applies to the piece.
pub spec fn file_of(state: State, piece_id: Text, file_id: Text) -> Report? {
  piece = state.pieces.row(piece_id) else return none
  report = state.reports.row((piece.slab, file_id)) else return none
  if applies(state, report.sample, piece_id) { report } else { none }
}

// Only the piece's own slab is searched for its files, and that misses no report that applies.
pub proof fn no_file_is_out_of_reach(
  state: State,
  piece_id: Text,
  key: (Text, Text),
  report: Report,
) {
  require stocktake.adds_up(state.pieces), state.files_by_slab()
  require identical(state.reports.row(key), some(report)), applies(state, report.sample, piece_id)
  claim identical(file_of(state, piece_id, key.1), some(report))

  prove every history: History {
    if history.is_of(state, piece_id) and history.accepts(report.sample) { history.slab == key.0 }
  } by {
    stages_share_a_slab(state, piece_id, history, history.stages.size)
  }
}

// Returns the steel in this piece that a sample speaks for, as positions on the slab, or none if
// the sample doesn't apply to the piece.
pub fn History.covered_by(self, sample: Sample) -> Span? {
  claim (result is not none) == @accepts(sample)
  claim if result is some(covered) {
    every steel: Ratio {
      covered.holds(steel) == (sample.on_slab.holds(steel) and @placement.holds(steel))
        and covered.reaches(steel) == (sample.on_slab.reaches(steel) and @placement.reaches(steel))
    }
  }

  claim if result is some(covered) { covered.has_length() == sample.on_slab.has_length() }

  covered = try sample.on_slab.clipped_to(@placement.on_slab())
  if @carries(sample) { covered } else { none }
}

// The harm that invalidation prevents: an earlier test being passed off as one of the new piece.
pub proof fn no_test_outlives_its_invalidation(
  state: State,
  id: Text,
  history: History,
  sample: Sample,
) {
  require history.is_of(state, id), sample.piece != id
  require state.pieces.row(id)?.made_by is some(step)
    and state.processes.row(step.process) is some(process)
    and process.invalidates.has(sample.kind)
  claim not history.is_unbroken_since(sample)
}

// Says that some stored report of that kind applies to the piece, and covers this steel.
pub spec fn is_covered(state: State, piece_id: Text, kind: Text, steel: Ratio) -> Bool {
  opaque
  any key: (Text, Text) {
    state.reports.row(key)?.sample is some(sample)
      and sample.kind == kind
      and applies(state, sample, piece_id)
      and sample.on_slab.holds(steel)
  }
}
