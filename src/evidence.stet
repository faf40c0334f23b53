// Which tests apply to a piece.
import ./placement { Placement }
import ./ratio { Ratio }
import ./span { Span }
import ./state { Name, Report, Sample, State }
import ./stocktake

part evidence_proofs

// One of the pieces that some steel has been, and the kinds of test that making it invalidated.
pub data Stage { piece: Text, invalidated: List<Name> }

// `stages` goes from the piece itself back to its slab.
pub data History { slab: Text, placement: Placement, stages: List<Stage> }

// Says that the records have `stage` made from `parent`, by a process that invalidates what it
// lists.
spec fn is_recorded(state: State, stage: Stage, parent: Text) -> Bool {
  state.pieces.row(stage.piece)?.made_by is some(step)
    and step.parent == parent
    and state.processes.row(step.process)?.invalidates == stage.invalidated
}

pub spec fn History.is_of(self, state: State, id: Text) -> Bool {
  state.pieces.row(id) is some(piece)
    and @slab == piece.slab
    and @placement == piece.placement
    and @stages.size > 0
    and @stages[0].piece == id
    and state.pieces.row(@stages[@stages.size - 1].piece)?.made_by is none
    and every i in 1..@stages.size { is_recorded(state, @stages[i - 1], @stages[i].piece) }
}

// This isn't stored with the piece, so that a corrected declaration reaches earlier steps too.
pub fn history_of(state: State, id: Str) -> History {
  claim result.is_of(state, id)

  piece = state.piece(id)
  var stages = List<Stage>(), current = copy id
  while state.piece(current).made_by is some(step) {
    invariant (stages.first()?.piece else current) == id

    // The last stage so far was made from `current`.
    invariant if stages.last() is some(stage) { is_recorded(state, stage, current) }

    process = state.processes.get(step.process) else panic("a step's process is missing")
    stages.push(Stage { piece: current, invalidated: process.invalidates })
    current = step.parent
  }

  stages.push(Stage { piece: current, invalidated: [] })
  History { slab: piece.slab, placement: piece.placement, stages }
}

// Says that the sample was taken from this piece or one that it came from, and that no process
// since then has invalidated its kind of test.
pub spec fn History.is_unbroken_since(self, sample: Sample) -> Bool {
  any i in 0..@stages.size {
    @stages[i].piece == sample.piece
      and every later in 0..i { not @stages[later].invalidated.has(sample.kind) }
  }
}

fn History.carries(self, sample: Sample) -> Bool {
  claim result == @is_unbroken_since(sample)

  for stage in @stages {
    if stage.piece == sample.piece { return true }
    if stage.invalidated.has(sample.kind) { return false }
  }

  false
}

pub spec fn History.accepts(self, sample: Sample) -> Bool {
  @is_unbroken_since(sample) and @placement.meets(sample.on_slab)
}

// What it means for a test to apply to a piece, going by the stored records alone.
pub spec fn applies(state: State, sample: Sample, piece_id: Text) -> Bool {
  opaque
  any history: History { history.is_of(state, piece_id) and history.accepts(sample) }
}

// The file that has this id, if it applies to the piece.
pub spec fn file_of(state: State, piece_id: Text, file_id: Text) -> Report? {
  piece = state.pieces.row(piece_id) else return none
  report = state.reports.row((piece.slab, file_id)) else return none
  if applies(state, report.sample, piece_id) { report } else { none }
}

// Only the piece's own slab is searched for its files, and that misses no report that applies.
pub proof fn no_file_is_out_of_reach(
  state: State,
  piece_id: Text,
  key: (Text, Text),
  report: Report,
) {
  require stocktake.adds_up(state.pieces), state.files_by_slab()
  require identical(state.reports.row(key), some(report)), applies(state, report.sample, piece_id)
  claim identical(file_of(state, piece_id, key.1), some(report))

  prove every history: History {
    if history.is_of(state, piece_id) and history.accepts(report.sample) { history.slab == key.0 }
  } by {
    stages_share_a_slab(state, piece_id, history, history.stages.size)
  }
}

// Returns the steel in this piece that a sample speaks for, as positions on the slab, or none if
// the sample doesn't apply to the piece.
pub fn History.covered_by(self, sample: Sample) -> Span? {
  claim (result is not none) == @accepts(sample)
  claim if result is some(covered) {
    every steel: Ratio {
      covered.holds(steel) == (sample.on_slab.holds(steel) and @placement.holds(steel))
        and covered.reaches(steel) == (sample.on_slab.reaches(steel) and @placement.reaches(steel))
    }
  }

  claim if result is some(covered) { covered.has_length() == sample.on_slab.has_length() }

  covered = try sample.on_slab.clipped_to(@placement.on_slab())
  if @carries(sample) { covered } else { none }
}

// The harm that invalidation prevents: an earlier test being passed off as one of the new piece.
pub proof fn no_test_outlives_its_invalidation(
  state: State,
  id: Text,
  history: History,
  sample: Sample,
) {
  require history.is_of(state, id), sample.piece != id
  require state.pieces.row(id)?.made_by is some(step)
    and state.processes.row(step.process) is some(process)
    and process.invalidates.has(sample.kind)
  claim not history.is_unbroken_since(sample)
}

// Returns the steel in this piece that no sample of that kind speaks for, as positions on the slab.
pub fn History.untested(self, samples: [Sample], kind: Str) -> List<Span> {
  claim every steel: Ratio {
    span.any_holds(result, steel)
      == (@placement.holds(steel) and not @is_tested(samples, kind, steel))
  }

  claim every gap in result { gap.has_length() }

  var covered = List<Span>()
  for done, sample in samples {
    invariant every steel: Ratio {
      span.any_holds(covered, steel)
        == (@placement.holds(steel) and @is_tested(samples[..done], kind, steel))
    }

    if sample.kind == kind and @covered_by(sample) is some(part) { covered.push(part) }
  }

  @placement.on_slab().without(covered)
}

pub spec fn History.is_tested(self, samples: [Sample], kind: Text, steel: Ratio) -> Bool {
  any sample in samples {
    sample.kind == kind and @is_unbroken_since(sample) and sample.on_slab.holds(steel)
  }
}

// Says that some stored report of that kind applies to the piece, and covers this steel.
pub spec fn is_covered(state: State, piece_id: Text, kind: Text, steel: Ratio) -> Bool {
  opaque
  any key: (Text, Text) {
    state.reports.row(key)?.sample is some(sample)
      and sample.kind == kind
      and applies(state, sample, piece_id)
      and sample.on_slab.holds(steel)
  }
}

// Returns the samples that were taken from this piece or from one that it came from.
pub fn samples_along(state: State, history: History) -> List<Sample> {
  claim has_all_that_count(state, history, result)

  var samples = List<Sample>()
  for done, stage in history.stages {
    // Nothing from the stages so far has been missed.
    invariant every i in 0..done { has_all_from(state, history.stages[i].piece, samples) }

    samples.append(samples_from(state, stage.piece))
  }

  samples
}

fn samples_from(state: State, piece_id: Str) -> List<Sample> {
  claim every sample in result { is_stored(state, sample) }
  claim has_all_from(state, piece_id, result)

  var samples = List<Sample>()
  for row in state.reports.all_with_key(it => it.piece, piece_id) {
    invariant every key: (Text, Text) {
      if state.reports.row(key)?.sample is some(sample) and sample.piece == piece_id {
        _rest.rows_left().has(key) or samples.has(sample)
      }
    }

    samples.push(row.value().sample)
  }

  samples
}

spec fn is_stored(state: State, sample: Sample) -> Bool {
  any key: (Text, Text) { state.reports.row(key)?.sample == sample }
}

spec fn has_all_from(state: State, piece_id: Text, samples: [Sample]) -> Bool {
  every key: (Text, Text) {
    if state.reports.row(key)?.sample is some(sample) and sample.piece == piece_id {
      samples.has(sample)
    }
  }
}

pub spec fn has_all_that_count(state: State, history: History, samples: [Sample]) -> Bool {
  (every sample in samples { is_stored(state, sample) })
    and every stage in history.stages { has_all_from(state, stage.piece, samples) }
}
