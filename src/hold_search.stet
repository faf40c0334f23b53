// Finds all the held pieces, by following failed files down from where they were uploaded. So steel
// that no failure reaches is never looked at, however much of it the mill has delivered.
//
// The search keeps a list of leads, and `follow` takes each one further. The part hold_search_shear
// is a shortcut for coils that are cut a sheet at a time, which only makes the search faster.
import ./evidence { History }
import ./holds
import ./span { Span }
import ./state { Name, Piece, Sample, State, Whereabouts, whereabouts_of }
import ./stocktake { adds_up, are_in_either_order, are_in_order, lists, precedes }

part hold_search_proofs, hold_search_shear

// What the search needs to know of a failed file. Below, one is called a failure for short.
data FailedFile { slab: Text, file: Text, kind: Name, on_slab: Span, has_releases: Bool }

// A piece, and the failures that may have reached it.
data Lead { piece: Text, failures: List<Frozen<FailedFile>> }

pub spec fn has_status(state: State, id: Text, status: Whereabouts) -> Bool {
  match status {
    :in_stock => state.pieces.row(id)?.status is some(:in_stock)
    :delivered => state.pieces.row(id)?.status is some(:delivered(_))
  }
}

// Says that no file is released on a piece from before the one that it was uploaded against. No
// route can do that, since the file doesn't apply there.
pub spec fn has_no_early_release(state: State, history: History) -> Bool {
  every file: Text, at: Int, earlier: Int {
    if 0 <= at < earlier < history.stages.size
        and state.reports.row((history.slab, file))?.sample.piece == history.stages[at].piece {
      holds.release_at(state, history, file, earlier) is none
    }
  }
}

// Returns the held pieces that have this status, in no order.
pub fn held_pieces(state: State, status: Whereabouts) -> Set<Text> {
  claim every id in result { has_status(state, id, status) }

  // None is left out.
  claim every id: Text {
    if adds_up(state.pieces) and has_status(state, id, status) and holds.is_held(state, id) {
      result.has(id)
    }
  }

  // Each is held.
  claim every id: Text, history: History {
    if result.has(id) and history.is_of(state, id) and has_no_early_release(state, history) {
      if adds_up(state.pieces) and state.files_by_slab() { holds.is_held(state, id) }
    }
  }

  var held = Set<Text>()
  starts = pieces_with_failed_uploads(state).keys()
  for done, (slab, piece) in starts {
    invariant every id in held { has_status(state, id, status) }
    invariant every history: History {
      if is_sought_as(state, history, status) {
        held.has(history.stages[0].piece)
          == any i in 0..done { is_traced_to(state, history, starts[i].0, starts[i].1) }
      }
    }

    search_from(state, status, slab, piece, edit held)
  }

  prove every history: History {
    if is_sought_as(state, history, status) and holds.is_held(state, history.stages[0].piece) {
      held.has(history.stages[0].piece)
    }
  } by {
    held_is_traced(state, history)
  }

  prove every history: History, i: Int {
    if is_sought(state, history)
        and state.files_by_slab()
        and has_no_early_release(state, history)
        and 0 <= i < starts.size
        and is_traced_to(state, history, starts[i].0, starts[i].1) {
      holds.is_held(state, history.stages[0].piece)
    }
  } by {
    traced_is_held(state, history, starts[i].0, starts[i].1)
  }

  held
}

fn pieces_with_failed_uploads(state: State) -> Set<(Text, Text)> {
  claim every key: (Text, Text) {
    if state.reports.row(key) is some(report) and report.verdict == :fail {
      result.has((key.0, report.sample.piece))
    }
  }

  var pieces = Set<(Text, Text)>()
  keys = state.reports.all_by(it => it.failed_on_piece).keys()
  for done, key in keys {
    invariant every i in 0..done {
      state.reports.row(keys[i]) is some(report) and pieces.has((keys[i].0, report.sample.piece))
    }

    report = state.reports.get(key) else panic("an index names a missing report")
    pieces.add((key.0, report.sample.piece))
  }

  pieces
}

// Adds the pieces that are held by a file that was uploaded against this one.
fn search_from(state: State, status: Whereabouts, slab: Str, piece: Str, edit held: Set<Text>) {
  claim every id in held { (old held).has(id) or has_status(state, id, status) }
  claim every history: History {
    if is_sought_as(state, history, status) {
      held.has(history.stages[0].piece)
        == ((old held).has(history.stages[0].piece) or is_traced_to(state, history, slab, piece))
    }
  }

  failures = uploaded_against(state, slab, piece)
  proof uploads_lead_the_way(state, slab, piece, failures)

  // This doesn't recurse, since a piece may have been through any number of steps.
  var leads: List<Lead> = [Lead { piece, failures }]
  while not leads.is_empty() {
    invariant every history: History {
      if is_sought_as(state, history, status) {
        (held.has(history.stages[0].piece) or is_awaited(state, history, leads))
          == ((old held).has(history.stages[0].piece) or is_traced_to(state, history, slab, piece))
      }
    }

    follow(state, status, leads.remove(leads.size - 1), edit leads, edit held)
  }
}

fn uploaded_against(state: State, slab: Str, piece: Str) -> List<Frozen<FailedFile>> {
  claim are_uploads(result, state, slab, piece)

  var failures = List<Frozen<FailedFile>>()
  for row in state.reports.all_with_key(it => it.failed_on_piece, (slab, piece)) {
    invariant every file: Text {
      if state.reports.row((slab, file)) is some(report)
          and report.verdict == :fail
          and report.sample.piece == piece {
        _rest.rows_left().has((slab, file)) or any one in failures { one.file == file }
      }
    }

    (key, Sample { kind, on_slab, .. }) = (row.key(), row.value().sample)
    prove identical(state.reports.row(key), some(row.value()))
    prove key.0 == slab and row.value().sample.piece == piece and row.value().verdict == :fail
    has_releases = state.releases.count_under(key) > 0
    prove every id: Text {
      has_releases or state.releases.row((key.0, key.1, id)) is none
    }

    failure = FailedFile { slab, file: key.1, kind, on_slab, has_releases }
    failures.push(Frozen.of(failure))
  }

  failures
}

// Notes that the lead's piece is held, or adds leads for the pieces that it became.
fn follow(
  state: State,
  status: Whereabouts,
  lead: Lead,
  edit leads: List<Lead>,
  edit held: Set<Text>,
) {
  claim every id in held { (old held).has(id) or has_status(state, id, status) }
  claim every history: History {
    if is_sought_as(state, history, status) {
      (held.has(history.stages[0].piece) or is_awaited(state, history, leads))
        == ((old held).has(history.stages[0].piece)
          or is_awaited(state, history, old leads)
          or leads_to(state, history, lead.piece, lead.failures))
    }
  }

  unreleased = without_released(state, lead)
  if unreleased.is_empty() { return }
  piece = state.piece(lead.piece)
  failures = on_piece(state, lead.piece, piece, unreleased)
  if failures.is_empty() { return }

  if piece.status is :processed(children) {
    if skip_ahead(state, lead.piece, piece, failures) is some(shearing) {
      shearing.add_leads(state, failures, edit leads)
    } else {
      take_one_step(state, lead.piece, children, failures, edit leads)
    }
  } else {
    proof leads_end(state, lead.piece, failures)
    if whereabouts_of(piece.status) == status { held.add(lead.piece) }
  }
}

fn without_released(state: State, lead: Lead) -> List<Frozen<FailedFile>> {
  claim none_is_released_on(state, result, lead.piece)
  claim lead_alike(state, lead.piece, result, lead.failures)

  unreleased = lead.failures.filter(failure => {
    not (failure.has_releases and state.releases.has((failure.slab, failure.file, lead.piece)))
  })

  proof released_lead_nowhere(state, lead.piece, unreleased, lead.failures)
  unreleased
}

// Keeps the failures that matter to this piece's steel.
fn on_piece(
  state: State,
  id: Str,
  piece: Piece,
  failures: [Frozen<FailedFile>],
) -> List<Frozen<FailedFile>> {
  proved require state.pieces.row(id) == piece, none_is_released_on(state, failures, id)
  claim have_reached(state, result, id)
  claim lead_alike(state, id, result, failures)

  steel = piece.placement.on_slab()
  kept = that_matter(failures, steel)
  proof same_leads(state, id, kept, failures, steel)
  kept
}

// Adds leads for the pieces that this one became, with the failures that its step didn't
// invalidate.
fn take_one_step(
  state: State,
  id: Str,
  children: [Name],
  failures: [Frozen<FailedFile>],
  edit leads: List<Lead>,
) {
  proved require state.pieces.row(id)?.status is some(:processed(listed)) and listed == children
  proved require none_is_released_on(state, failures, id)
  claim has_passed_on(state, id, failures, old leads, leads)

  invalidated = invalidated_in_making(state, state.piece(children[0]))
  valid = failures.filter(failure => not invalidated.has(failure.kind))
  proof children_take_over(state, id, children, invalidated, valid, failures)
  share_out(state, children, valid, edit leads)
}

// Returns the kinds of test that were invalidated by the step that made this piece.
fn invalidated_in_making(state: State, piece: Piece) -> List<Name> {
  claim is_made_invalidating(state, piece, result)

  step = piece.made_by else panic("a new piece has no step")
  process = state.processes.get(step.process) else panic("a step's process is missing")
  process.invalidates
}

// Adds a lead for each of these pieces that a failure may be on. They lie in order along the slab,
// so halving them finds the few that a short failure is on without reading the rest.
// allow(deep-input): each call halves the pieces.
fn share_out(state: State, pieces: [Name], failures: [Frozen<FailedFile>], edit leads: List<Lead>) {
  claim terminates
  claim if are_in_either_order(state.pieces, pieces) {
    every history: History {
      if is_sought(state, history) {
        is_awaited(state, history, leads)
          == (is_awaited(state, history, old leads)
            or any_leads_to(state, history, pieces, failures))
      }
    }
  }

  if pieces.is_empty() or failures.is_empty() { return }
  if pieces is [piece] { return leads.push(Lead { piece, failures: copy failures }) }

  (first, last) = (state.piece(pieces[0]), state.piece(pieces[pieces.size - 1]))
  steel = first.placement.on_slab().joined(last.placement.on_slab())
  near = that_matter(failures, steel)
  proof same_leads_in_row(state, pieces, near, failures, steel)
  if near.is_empty() { return }
  if near.all(failure => failure.on_slab.contains(steel)) {
    leads.append(pieces.map(piece => Lead { piece, failures: near }))
  } else {
    share_out(state, pieces[..pieces.size / 2], near, edit leads)
    share_out(state, pieces[pieces.size / 2..], near, edit leads)
  }
}

// Keeps the failures that are on this steel. One that's on all of it and has no release stands for
// the others of its kind, or each of a coil's sheets would be given all of the coil's failures.
fn that_matter(failures: [Frozen<FailedFile>], steel: Span) -> List<Frozen<FailedFile>> {
  claim stand_for(result, failures, steel)
  claim every failure in result {
    failure.on_slab.meets(steel) or failure.on_slab.surrounds(steel)
  }

  var covering = List<Frozen<FailedFile>>(), settled = Set<Text>()
  for failure in failures {
    invariant every one in covering {
      failures.has(one) and one.on_slab.surrounds(steel) and not one.has_releases
    }

    invariant every kind in settled {
      any one in covering { one.kind == kind }
    }

    if settled.has(failure.kind) or failure.has_releases { continue }
    if failure.on_slab.contains(steel) {
      settled.add(failure.kind)
      covering.push(failure)
    }
  }

  others = failures.filter(failure => {
    not settled.has(failure.kind) and failure.on_slab.clipped_to(steel) is not none
  })

  proof covering_stand_in(covering, others, settled, failures, steel)
  covering + others
}
