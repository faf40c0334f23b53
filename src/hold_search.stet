// Finds all the held pieces, by following failed files down from where they were uploaded. So steel
// that no failure reaches is never looked at, however much of it the mill has delivered.
import ./evidence { History }
import ./holds
import ./span { Span }
import ./state { Name, Piece, Sample, State, Whereabouts, whereabouts_of }
import ./stocktake { adds_up, are_in_order, lists }

part hold_search_proofs

data Failure { slab: Text, file: Text, kind: Name, on_slab: Span, has_releases: Bool }

// A piece, and the failures that may have reached it.
data Lead { piece: Text, failures: List<Frozen<Failure>> }

pub spec fn has_status(state: State, id: Text, status: Whereabouts) -> Bool {
  match status {
    :in_stock => state.pieces.row(id)?.status is some(:in_stock)
    :delivered => state.pieces.row(id)?.status is some(:delivered(_))
  }
}

// Says that no file is released on a piece from before the one that it was uploaded against. No
// route can do that, since the file doesn't apply there.
pub spec fn has_no_early_release(state: State, history: History) -> Bool {
  every file: Text, at: Int, earlier: Int {
    if 0 <= at < earlier < history.stages.size
        and state.reports.row((history.slab, file))?.sample.piece == history.stages[at].piece {
      holds.release_at(state, history, file, earlier) is none
    }
  }
}

// Returns the held pieces that have this status, in no order.
pub fn held_pieces(state: State, status: Whereabouts) -> Set<Text> {
  claim every id in result { has_status(state, id, status) }

  // None is left out.
  claim every id: Text {
    if adds_up(state.pieces) and has_status(state, id, status) and holds.is_held(state, id) {
      result.has(id)
    }
  }

  // Each is held.
  claim every id: Text, history: History {
    if result.has(id) and history.is_of(state, id) and has_no_early_release(state, history) {
      if adds_up(state.pieces) and state.files_by_slab() { holds.is_held(state, id) }
    }
  }

  var held = Set<Text>()
  starts = pieces_with_failed_uploads(state).keys()
  for done, (slab, piece) in starts {
    invariant every id in held { has_status(state, id, status) }
    invariant every history: History {
      if is_sought_as(state, history, status) {
        held.has(history.stages[0].piece)
          == any i in 0..done { is_traced_to(state, history, starts[i].0, starts[i].1) }
      }
    }

    search_from(state, status, slab, piece, edit held)
  }

  prove every history: History {
    if is_sought_as(state, history, status) and holds.is_held(state, history.stages[0].piece) {
      held.has(history.stages[0].piece)
    }
  } by {
    held_is_traced(state, history)
  }

  prove every history: History, i: Int {
    if is_sought(state, history)
        and state.files_by_slab()
        and has_no_early_release(state, history)
        and 0 <= i < starts.size
        and is_traced_to(state, history, starts[i].0, starts[i].1) {
      holds.is_held(state, history.stages[0].piece)
    }
  } by {
    traced_is_held(state, history, starts[i].0, starts[i].1)
  }

  held
}

fn pieces_with_failed_uploads(state: State) -> Set<(Text, Text)> {
  claim every key: (Text, Text) {
    if state.reports.row(key) is some(report) and report.verdict == :fail {
      result.has((key.0, report.sample.piece))
    }
  }

  var pieces = Set<(Text, Text)>()
  keys = state.reports.all_by(it => it.failed_on_piece).keys()
  for done, key in keys {
    invariant every i in 0..done {
      state.reports.row(keys[i]) is some(report) and pieces.has((keys[i].0, report.sample.piece))
    }

    report = state.reports.get(key) else panic("an index names a missing report")
    pieces.add((key.0, report.sample.piece))
  }

  pieces
}

// Adds the pieces that are held by a file that was uploaded against this one.
fn search_from(state: State, status: Whereabouts, slab: Str, piece: Str, edit held: Set<Text>) {
  claim every id in held { (old held).has(id) or has_status(state, id, status) }
  claim every history: History {
    if is_sought_as(state, history, status) {
      held.has(history.stages[0].piece)
        == ((old held).has(history.stages[0].piece) or is_traced_to(state, history, slab, piece))
    }
  }

  failures = uploaded_against(state, slab, piece)
  proof uploads_lead_the_way(state, slab, piece, failures)

  // This doesn't recurse, since a piece may have been through any number of steps.
  var leads: List<Lead> = [Lead { piece, failures }]
  while not leads.is_empty() {
    invariant every history: History {
      if is_sought_as(state, history, status) {
        (held.has(history.stages[0].piece) or is_awaited(state, history, leads))
          == ((old held).has(history.stages[0].piece) or is_traced_to(state, history, slab, piece))
      }
    }

    follow(state, status, leads.remove(leads.size - 1), edit leads, edit held)
  }
}

fn uploaded_against(state: State, slab: Str, piece: Str) -> List<Frozen<Failure>> {
  claim are_uploads(result, state, slab, piece)

  var failures = List<Frozen<Failure>>()
  for row in state.reports.all_with_key(it => it.failed_on_piece, (slab, piece)) {
    invariant every file: Text {
      if state.reports.row((slab, file)) is some(report)
          and report.verdict == :fail
          and report.sample.piece == piece {
        _rest.rows_left().has((slab, file)) or any one in failures { one.file == file }
      }
    }

    (key, Sample { kind, on_slab, .. }) = (row.key(), row.value().sample)
    prove identical(state.reports.row(key), some(row.value()))
    prove key.0 == slab and row.value().sample.piece == piece and row.value().verdict == :fail
    has_releases = state.releases.count_under(key) > 0
    prove every id: Text {
      has_releases or state.releases.row((key.0, key.1, id)) is none
    }

    failure = Failure { slab, file: key.1, kind, on_slab, has_releases }
    failures.push(Frozen.of(failure))
  }

  failures
}

// Notes that the lead's piece is held, or adds leads for the pieces that it became.
fn follow(
  state: State,
  status: Whereabouts,
  lead: Lead,
  edit leads: List<Lead>,
  edit held: Set<Text>,
) {
  claim every id in held { (old held).has(id) or has_status(state, id, status) }
  claim every history: History {
    if is_sought_as(state, history, status) {
      (held.has(history.stages[0].piece) or is_awaited(state, history, leads))
        == ((old held).has(history.stages[0].piece)
          or is_awaited(state, history, old leads)
          or leads_to(state, history, lead.piece, lead.failures))
    }
  }

  unreleased = lead.failures.filter(failure => {
    not (failure.has_releases and state.releases.has((failure.slab, failure.file, lead.piece)))
  })

  proof released_lead_nowhere(state, lead.piece, unreleased, lead.failures)
  if unreleased.is_empty() { return }
  piece = state.piece(lead.piece)
  steel = piece.placement.on_slab()
  failures = that_matter(unreleased, steel)
  prove every history: History {
    if is_sought(state, history) {
      leads_to(state, history, lead.piece, failures)
        == leads_to(state, history, lead.piece, unreleased)
    }
  } by {
    same_leads(state, history, lead.piece, failures, unreleased, steel)
  }

  if failures.is_empty() { return }
  prove every failure in failures { not is_released_on(state, failure, lead.piece) }
  if piece.status is :processed(children) {
    if skip_ahead(state, lead.piece, piece, failures, edit leads) { return }
    step = state.piece(children[0]).made_by else panic("a new piece has no step")
    process = state.processes.get(step.process) else panic("a step's process is missing")
    valid = failures.filter(failure => not process.invalidates.has(failure.kind))
    proof if adds_up(state.pieces) {
      stocktake.children_are_of_one_step(state.pieces, lead.piece, children)
      children_are_in_line(state, children)
    }

    prove every history: History {
      if is_sought_as(state, history, status) {
        leads_to(state, history, lead.piece, failures)
          == any_leads_to(state, history, children, valid)
      }
    } by {
      leads_through_a_child(
        state, history, lead.piece, children, process.invalidates, valid, failures,
      )
    }

    return share_out(state, children, valid, edit leads)
  }

  prove every history: History {
    if is_sought(state, history) {
      leads_to(state, history, lead.piece, failures) == (history.stages[0].piece == lead.piece)
    }
  } by {
    leads_end(state, history, lead.piece, failures)
  }

  if whereabouts_of(piece.status) == status { held.add(lead.piece) }
}

// A shear cuts one sheet off a coil at each step, and sorting out the coil's failures again for
// each would take too long. So this follows the bulk of a piece for as long as no step or release
// could end a failure, and shares them out among the offcuts as if those came from one cut. It
// returns false if it can't take the first step.
fn skip_ahead(
  state: State,
  id: Str,
  piece: Piece,
  failures: [Frozen<Failure>],
  edit leads: List<Lead>,
) -> Bool {
  proved require state.pieces.row(id) == piece
  proved require every failure in failures { not is_released_on(state, failure, id) }
  claim every history: History {
    if is_sought_unprocessed(state, history) {
      is_awaited(state, history, leads)
        == (is_awaited(state, history, old leads)
          or (result and leads_to(state, history, id, failures)))
    }
  }

  var next = bulk_of(state, piece)
  if next is none { return false }
  (reach, kinds) = (reach_of(failures), kinds_of(failures))
  var offcuts = Offcuts {}, rest = copy id
  while next is some(bulk) {
    // The offcuts and the rest have just the held pieces that the whole had.
    invariant offcuts.stand_in(state, id, rest, failures)
    invariant if next is some(found) {
      found.is_of(state, state.pieces.row(rest))
        and every failure in failures { not is_released_on(state, failure, rest) }
    }

    step = bulk.piece.made_by else panic("a new piece has no step")
    process = state.processes.get(step.process) else panic("a step's process is missing")
    if process.invalidates.any(kind => kinds.has(kind)) { break }

    spec earlier = offcuts
    offcuts.add(bulk)
    proof one_more_step(state, id, rest, bulk, process.invalidates, earlier, offcuts, failures)
    rest = bulk.among[bulk.at]
    if has_any_release(state, rest) { break }
    if reach.clipped_to(bulk.piece.placement.on_slab()) is none { break }
    next = bulk_of(state, bulk.piece)
  }

  if rest == id { return false }
  share_out(state, offcuts.low, failures, edit leads)
  share_out(state, offcuts.high, failures, edit leads)
  leads.push(Lead { piece: rest, failures: copy failures })
  true
}

// What has been cut off a piece's two ends. Each list is in order from that end of the slab.
data Offcuts { low: List<Name> = [], high: List<Name> = [] }

fn Offcuts.add(edit self, bulk: Bulk) {
  proved require 0 <= bulk.at < bulk.among.size
  claim @has_added(old self, bulk)

  (front, back) = (bulk.among[..bulk.at], bulk.among[bulk.at + 1..].reversed())
  if bulk.piece.placement.is_reversed() {
    @low.extend(back)
    @high.extend(front)
  } else {
    @low.extend(front)
    @high.extend(back)
  }
}

// A piece, and its place among those that its step made.
data Bulk { piece: Piece, among: List<Name>, at: Int }

// Finds the piece that has most of this one's steel after its step, if it's at an end or in the
// middle. Looking any further could mean reading all of a wide cut.
fn bulk_of(state: State, whole: Piece) -> Bulk? {
  claim if result is some(bulk) { bulk.is_of(state, whole) }

  :processed(children) = whole.status else return none
  for at in [children.size - 1, 0, children.size / 2] {
    piece = state.piece(children[at])
    if piece.placement.length.is_over_half_of(whole.placement.length) {
      return Bulk { piece, among: children, at }
    }
  }

  none
}

fn has_any_release(state: State, id: Str) -> Bool {
  claim result or every failure: Failure { not is_released_on(state, failure, id) }

  state.releases.count_by(it => it.piece, id) > 0
}

fn kinds_of(failures: [Frozen<Failure>]) -> Set<Name> {
  claim every failure in failures { result.has(failure.kind) }

  Set.of(failures.map(failure => copy failure.kind))
}

// Returns the shortest span that has all of them.
fn reach_of(failures: [Frozen<Failure>]) -> Span {
  var first = 0, last = 0
  for at, failure in failures {
    if failure.on_slab.from.is_below(failures[first].on_slab.from) { first = at }
    if failures[last].on_slab.to.is_below(failure.on_slab.to) { last = at }
  }

  failures[first].on_slab.joined(failures[last].on_slab)
}

// Adds a lead for each of these pieces that a failure may be on. They lie in order along the slab,
// so halving them finds the few that a short failure is on without reading the rest.
// allow(deep-input): each call halves the pieces.
fn share_out(state: State, pieces: [Name], failures: [Frozen<Failure>], edit leads: List<Lead>) {
  claim terminates
  claim if are_in_either_order(state, pieces) {
    every history: History {
      if is_sought(state, history) {
        is_awaited(state, history, leads)
          == (is_awaited(state, history, old leads)
            or any_leads_to(state, history, pieces, failures))
      }
    }
  }

  if pieces.is_empty() or failures.is_empty() { return }
  if pieces is [piece] { return leads.push(Lead { piece, failures: copy failures }) }

  (first, last) = (state.piece(pieces[0]), state.piece(pieces[pieces.size - 1]))
  steel = first.placement.on_slab().joined(last.placement.on_slab())
  near = that_matter(failures, steel)
  proof same_leads_in_row(state, pieces, near, failures, steel)
  if near.is_empty() { return }
  if near.all(failure => failure.on_slab.contains(steel)) {
    leads.append(pieces.map(piece => Lead { piece, failures: near }))
  } else {
    share_out(state, pieces[..pieces.size / 2], near, edit leads)
    share_out(state, pieces[pieces.size / 2..], near, edit leads)
  }
}

// Keeps the failures that are on this steel. One that's on all of it and has no release stands for
// the others of its kind, or each of a coil's sheets would be given all of the coil's failures.
fn that_matter(failures: [Frozen<Failure>], steel: Span) -> List<Frozen<Failure>> {
  claim stand_for(result, failures, steel)
  claim every failure in result {
    failure.on_slab.meets(steel) or failure.on_slab.surrounds(steel)
  }

  var covering = List<Frozen<Failure>>(), settled = Set<Text>()
  for failure in failures {
    invariant every one in covering {
      failures.has(one) and one.on_slab.surrounds(steel) and not one.has_releases
    }

    invariant every kind in settled {
      any one in covering { one.kind == kind }
    }

    if settled.has(failure.kind) or failure.has_releases { continue }
    if failure.on_slab.contains(steel) {
      settled.add(failure.kind)
      covering.push(failure)
    }
  }

  others = failures.filter(failure => {
    not settled.has(failure.kind) and failure.on_slab.clipped_to(steel) is not none
  })

  proof covering_stand_in(covering, others, settled, failures, steel)
  covering + others
}
