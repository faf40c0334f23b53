// The terms and lemmas behind hold_search.stet's claims. Each is about one piece that's being
// looked for, which is given by its history.
part of hold_search

spec fn is_sought(state: State, history: History) -> Bool {
  adds_up(state.pieces)
    and history.stages.size > 0
    and history.is_of(state, history.stages[0].piece)
}

spec fn is_sought_as(state: State, history: History, status: Whereabouts) -> Bool {
  is_sought(state, history) and has_status(state, history.stages[0].piece, status)
}

spec fn is_sought_unprocessed(state: State, history: History) -> Bool {
  is_sought(state, history)
    and state.pieces.row(history.stages[0].piece)?.status is not some(:processed(_))
}

// Says that if the failure has reached the stage `at`, it goes on to hold the piece.
spec fn FailedFile.holds_from(self, state: State, history: History, at: Int) -> Bool {
  0 <= at < history.stages.size
    and history.placement.meets(@on_slab)
    and (every later in 0..at { not history.stages[later].invalidated.has(@kind) })
    and if @has_releases {
      every i in 0..=at {
        state.releases.row((@slab, @file, history.stages[i].piece)) is none
      }
    }
}

spec fn any_holds_from(
  state: State,
  history: History,
  at: Int,
  failures: [Frozen<FailedFile>],
) -> Bool {
  opaque
  any failure in failures { failure.holds_from(state, history, at) }
}

spec fn leads_to(
  state: State,
  history: History,
  piece: Text,
  failures: [Frozen<FailedFile>],
) -> Bool {
  opaque
  any at in 0..history.stages.size {
    history.stages[at].piece == piece and any_holds_from(state, history, at, failures)
  }
}

spec fn any_leads_to(
  state: State,
  history: History,
  pieces: [Name],
  failures: [Frozen<FailedFile>],
) -> Bool {
  any piece in pieces { leads_to(state, history, piece, failures) }
}

spec fn is_awaited(state: State, history: History, leads: [Lead]) -> Bool {
  any lead in leads { leads_to(state, history, lead.piece, lead.failures) }
}

// Says that from this piece, both lists of failures go on to hold the same pieces.
spec fn lead_alike(
  state: State,
  piece: Text,
  one: [Frozen<FailedFile>],
  other: [Frozen<FailedFile>],
) -> Bool {
  every history: History {
    if is_sought(state, history) {
      leads_to(state, history, piece, one) == leads_to(state, history, piece, other)
    }
  }
}

// Says that the leads that were added find just the pieces that these failures hold from `piece`.
spec fn has_passed_on(
  state: State,
  piece: Text,
  failures: [Frozen<FailedFile>],
  earlier: [Lead],
  leads: [Lead],
) -> Bool {
  every history: History {
    if is_sought_unprocessed(state, history) {
      is_awaited(state, history, leads)
        == (is_awaited(state, history, earlier) or leads_to(state, history, piece, failures))
    }
  }
}

// Says that `kept` holds as much of this steel as `failures` does, and has no others.
spec fn stand_for(kept: [Frozen<FailedFile>], failures: [Frozen<FailedFile>], steel: Span) -> Bool {
  (every failure in kept { failures.has(failure) }) and every failure in failures {
    if failure.on_slab.meets(steel) and not kept.has(failure) {
      any other in kept {
        other.kind == failure.kind and not other.has_releases and other.on_slab.surrounds(steel)
      }
    }
  }
}

proof fn covering_stand_in(
  covering: [Frozen<FailedFile>],
  others: [Frozen<FailedFile>],
  settled: Set<Text>,
  failures: [Frozen<FailedFile>],
  steel: Span,
) {
  require every one in covering {
    failures.has(one) and one.on_slab.surrounds(steel) and not one.has_releases
  }

  require every kind in settled {
    any one in covering { one.kind == kind }
  }

  require every one in others { failures.has(one) }
  require every one in failures {
    if one.on_slab.meets(steel) and not settled.has(one.kind) { others.has(one) }
  }

  claim stand_for(covering + others, failures, steel)

  kept = covering + others
  prove every i in 0..covering.size { kept[i] == covering[i] }
  prove every i in 0..others.size { kept[covering.size + i] == others[i] }
}

proof fn steel_stays_inside(state: State, history: History, at: Int) {
  require is_sought(state, history)
  require 0 <= at < history.stages.size
  decreases at
  claim state.pieces.row(history.stages[at].piece) is some(piece)
    and piece.placement.contains(history.placement)

  if at == 0 { return }
  steel_stays_inside(state, history, at - 1)
  stocktake.is_part_of_parent(state.pieces, history.stages[at - 1].piece, history.stages[at].piece)
}

spec fn is_inside(state: State, piece: Text, steel: Span) -> Bool {
  state.pieces.row(piece) is some(found) and found.placement.lies_within(steel)
}

proof fn same_leads(
  state: State,
  piece: Text,
  kept: [Frozen<FailedFile>],
  failures: [Frozen<FailedFile>],
  steel: Span,
) {
  require stand_for(kept, failures, steel), is_inside(state, piece, steel)
  claim lead_alike(state, piece, kept, failures)

  prove every history: History, at: Int {
    if is_sought(state, history)
        and 0 <= at < history.stages.size
        and history.stages[at].piece == piece {
      any_holds_from(state, history, at, kept) == any_holds_from(state, history, at, failures)
    }
  } by {
    steel_stays_inside(state, history, at)
    same_holds(state, history, at, kept, failures, steel)
  }
}

proof fn same_holds(
  state: State,
  history: History,
  at: Int,
  kept: [Frozen<FailedFile>],
  failures: [Frozen<FailedFile>],
  steel: Span,
) {
  require stand_for(kept, failures, steel), history.placement.lies_within(steel)
  claim any_holds_from(state, history, at, kept) == any_holds_from(state, history, at, failures)

  prove every span: Span {
    if history.placement.meets(span) { span.meets(steel) }
  }

  prove every span: Span {
    if span.surrounds(steel) { history.placement.meets(span) }
  }
}

proof fn between_is_inside(
  state: State,
  first: Text,
  id: Text,
  last: Text,
  going_back: Bool,
  steel: Span,
) {
  require is_inside(state, first, steel), is_inside(state, last, steel)
  require precedes(state.pieces, first, id, going_back),
    precedes(state.pieces, id, last, going_back)
  claim is_inside(state, id, steel)
}

proof fn same_leads_in_row(
  state: State,
  pieces: [Name],
  kept: [Frozen<FailedFile>],
  failures: [Frozen<FailedFile>],
  steel: Span,
) {
  require stand_for(kept, failures, steel), pieces.size > 0
  require is_inside(state, pieces[0], steel), is_inside(state, pieces[pieces.size - 1], steel)
  claim if are_in_either_order(state.pieces, pieces) {
    every history: History {
      if is_sought(state, history) {
        any_leads_to(state, history, pieces, kept) == any_leads_to(state, history, pieces, failures)
      }
    }
  }

  if not are_in_either_order(state.pieces, pieces) { return }
  going_back = are_in_order(state.pieces, pieces, true)
  prove every i in 1..pieces.size - 1 { is_inside(state, pieces[i], steel) } by {
    between_is_inside(state, pieces[0], pieces[i], pieces[pieces.size - 1], going_back, steel)
  }

  prove every piece in pieces { lead_alike(state, piece, kept, failures) } by {
    same_leads(state, piece, kept, failures, steel)
  }
}

// Says that `kept` has those of the failures that go on from a piece to the ones that it became.
spec fn survive(
  kept: [Frozen<FailedFile>],
  failures: [Frozen<FailedFile>],
  invalidated: [Name],
) -> Bool {
  every failure: Frozen<FailedFile> {
    kept.has(failure) == (failures.has(failure) and not invalidated.has(failure.kind))
  }
}

spec fn is_released_on(state: State, failure: FailedFile, piece: Text) -> Bool {
  failure.has_releases and state.releases.row((failure.slab, failure.file, piece)) is not none
}

spec fn none_is_released_on(state: State, failures: [Frozen<FailedFile>], piece: Text) -> Bool {
  every failure in failures { not is_released_on(state, failure, piece) }
}

// Says that each failure is on the piece's steel, and isn't released on it.
spec fn have_reached(state: State, failures: [Frozen<FailedFile>], id: Text) -> Bool {
  none_is_released_on(state, failures, id)
    and state.pieces.row(id) is some(piece)
    and every failure in failures { piece.placement.meets(failure.on_slab) }
}

spec fn is_made_invalidating(state: State, piece: Piece?, kinds: [Name]) -> Bool {
  piece?.made_by is some(step)
    and state.processes.row(step.process) is some(process)
    and process.invalidates == kinds
}

proof fn released_lead_nowhere(
  state: State,
  piece: Text,
  kept: [Frozen<FailedFile>],
  failures: [Frozen<FailedFile>],
) {
  require every failure: Frozen<FailedFile> {
    kept.has(failure) == (failures.has(failure) and not is_released_on(state, failure, piece))
  }

  claim every history: History {
    leads_to(state, history, piece, kept) == leads_to(state, history, piece, failures)
  }

  prove every history: History, at: Int {
    if 0 <= at < history.stages.size and history.stages[at].piece == piece {
      any_holds_from(state, history, at, kept) == any_holds_from(state, history, at, failures)
    }
  }
}

// A failure holds what came from a processed piece just if it gets there by one of its children.
proof fn leads_through_a_child(
  state: State,
  history: History,
  id: Text,
  children: [Name],
  invalidated: [Name],
  kept: [Frozen<FailedFile>],
  failures: [Frozen<FailedFile>],
) {
  require is_sought(state, history), history.stages[0].piece != id
  require state.pieces.row(id)?.status is some(:processed(listed)) and listed == children
  require children.size > 0, is_made_invalidating(state, state.pieces.row(children[0]), invalidated)
  require survive(kept, failures, invalidated), none_is_released_on(state, failures, id)
  claim leads_to(state, history, id, failures) == any_leads_to(state, history, children, kept)

  stages = history.stages
  stocktake.children_are_of_one_step(state.pieces, id, children)
  prove every at in 1..stages.size {
    if stages[at].piece == id { lists(children, stages[at - 1].piece) }
  } by {
    stocktake.is_part_of_parent(state.pieces, stages[at - 1].piece, id)
  }

  prove every at in 0..stages.size {
    if lists(children, stages[at].piece) {
      at + 1 < stages.size and stages[at + 1].piece == id and stages[at].invalidated == invalidated
    }
  }

  prove every at in 1..stages.size {
    if stages[at].piece == id {
      any_holds_from(state, history, at, failures) == any_holds_from(state, history, at - 1, kept)
    }
  } by {
    one_stage_on(state, history, at, kept, failures)
  }
}

// The same for every piece that's sought, along with what `share_out` needs of the children.
proof fn children_take_over(
  state: State,
  id: Text,
  children: [Name],
  invalidated: [Name],
  kept: [Frozen<FailedFile>],
  failures: [Frozen<FailedFile>],
) {
  require state.pieces.row(id)?.status is some(:processed(listed)) and listed == children
  require children.size > 0, is_made_invalidating(state, state.pieces.row(children[0]), invalidated)
  require survive(kept, failures, invalidated), none_is_released_on(state, failures, id)
  claim if adds_up(state.pieces) { are_in_either_order(state.pieces, children) }
  claim every history: History {
    if is_sought_unprocessed(state, history) {
      leads_to(state, history, id, failures) == any_leads_to(state, history, children, kept)
    }
  } by {
    leads_through_a_child(state, history, id, children, invalidated, kept, failures)
  }
}

proof fn one_stage_on(
  state: State,
  history: History,
  at: Int,
  kept: [Frozen<FailedFile>],
  failures: [Frozen<FailedFile>],
) {
  require 0 < at < history.stages.size, survive(kept, failures, history.stages[at - 1].invalidated)
  require none_is_released_on(state, failures, history.stages[at].piece)
  claim any_holds_from(state, history, at, failures) == any_holds_from(state, history, at - 1, kept)

  prove every failure in failures {
    failure.holds_from(state, history, at)
      == (kept.has(failure) and failure.holds_from(state, history, at - 1))
  }
}

spec fn Bulk.is_of(self, state: State, whole: Piece?) -> Bool {
  whole?.status is some(:processed(children))
    and children == @among
    and 0 <= @at < @among.size
    and state.pieces.row(@among[@at]) == @piece
}

spec fn Shearing.has_added(self, earlier: Shearing, bulk: Bulk) -> Bool {
  0 <= bulk.at < bulk.among.size and @rest == bulk.among[bulk.at] and {
    (front, back) = (bulk.among[..bulk.at], bulk.among[bulk.at + 1..].reversed())
    if bulk.piece.placement.runs_back() {
      @low == earlier.low + back and @high == earlier.high + front
    } else {
      @low == earlier.low + front and @high == earlier.high + back
    }
  }
}

spec fn are_in_order_up_to(state: State, ids: [Name], last: Text, going_back: Bool) -> Bool {
  are_in_order(state.pieces, ids, going_back)
    and every id in ids { precedes(state.pieces, id, last, going_back) }
}

// Says that the offcuts lie in order on either side of the rest.
spec fn Shearing.is_in_order(self, state: State) -> Bool {
  are_in_order_up_to(state, @low, @rest, false) and are_in_order_up_to(state, @high, @rest, true)
}

spec fn Shearing.leads_to(
  self,
  state: State,
  history: History,
  failures: [Frozen<FailedFile>],
) -> Bool {
  any_leads_to(state, history, @low, failures)
    or any_leads_to(state, history, @high, failures)
    or leads_to(state, history, @rest, failures)
}

// Says that the offcuts and the rest lead the failures to just the pieces that `whole` does.
spec fn Shearing.stands_in(
  self,
  state: State,
  whole: Text,
  failures: [Frozen<FailedFile>],
) -> Bool {
  (if adds_up(state.pieces) { @is_in_order(state) }) and every history: History {
    if is_sought_unprocessed(state, history) {
      leads_to(state, history, whole, failures) == @leads_to(state, history, failures)
    }
  }
}

proof fn precedes_its_part(state: State, id: Text, whole: Text, part: Text, going_back: Bool) {
  require adds_up(state.pieces), state.pieces.row(part)?.made_by?.parent == whole
  require precedes(state.pieces, id, whole, going_back)
  claim precedes(state.pieces, id, part, going_back)

  stocktake.is_part_of_parent(state.pieces, part, whole)
}

proof fn order_is_extended(
  state: State,
  offcuts: [Name],
  whole: Text,
  more: [Name],
  rest: Text,
  going_back: Bool,
) {
  require adds_up(state.pieces), state.pieces.row(rest)?.made_by?.parent == whole
  require every id in more { state.pieces.row(id)?.made_by?.parent == whole }
  require are_in_order_up_to(state, offcuts, whole, going_back),
    are_in_order_up_to(state, more, rest, going_back)
  claim are_in_order_up_to(state, offcuts + more, rest, going_back)

  prove every i in 0..offcuts.size { precedes(state.pieces, offcuts[i], rest, going_back) } by {
    precedes_its_part(state, offcuts[i], whole, rest, going_back)
  }

  prove every i: Int, j: Int {
    if 0 <= i < offcuts.size and 0 <= j < more.size {
      precedes(state.pieces, offcuts[i], more[j], going_back)
    }
  }
}

proof fn both_ends_are_in_order(state: State, ids: [Name], at: Int, going_back: Bool) {
  require are_in_order(state.pieces, ids, going_back), 0 <= at < ids.size
  claim are_in_order_up_to(state, ids[..at], ids[at], going_back)
  claim are_in_order_up_to(state, ids[at + 1..].reversed(), ids[at], not going_back)

  prove every one: Text, other: Text {
    precedes(state.pieces, one, other, going_back)
      == precedes(state.pieces, other, one, not going_back)
  }
}

proof fn offcuts_stay_in_order(state: State, bulk: Bulk, earlier: Shearing, now: Shearing) {
  require adds_up(state.pieces), bulk.is_of(state, state.pieces.row(earlier.rest))
  require now.has_added(earlier, bulk), earlier.is_in_order(state)
  claim now.is_in_order(state)

  rest = earlier.rest
  stocktake.children_are_of_one_step(state.pieces, rest, bulk.among)
  (front, back) = (bulk.among[..bulk.at], bulk.among[bulk.at + 1..].reversed())
  next = bulk.among[bulk.at]
  both_ends_are_in_order(state, bulk.among, bulk.at, bulk.piece.placement.runs_back())
  if bulk.piece.placement.runs_back() {
    order_is_extended(state, earlier.low, rest, back, next, false)
    order_is_extended(state, earlier.high, rest, front, next, true)
  } else {
    order_is_extended(state, earlier.low, rest, front, next, false)
    order_is_extended(state, earlier.high, rest, back, next, true)
  }
}

proof fn no_offcut_is_lost(
  state: State,
  history: History,
  bulk: Bulk,
  earlier: Shearing,
  now: Shearing,
  failures: [Frozen<FailedFile>],
) {
  require now.has_added(earlier, bulk)
  claim now.leads_to(state, history, failures)
    == (any_leads_to(state, history, earlier.low, failures)
      or any_leads_to(state, history, earlier.high, failures)
      or any_leads_to(state, history, bulk.among, failures))
}

proof fn one_more_step(
  state: State,
  whole: Text,
  bulk: Bulk,
  invalidated: [Name],
  earlier: Shearing,
  now: Shearing,
  failures: [Frozen<FailedFile>],
) {
  require bulk.is_of(state, state.pieces.row(earlier.rest)), now.has_added(earlier, bulk)
  require is_made_invalidating(state, bulk.piece, invalidated)
  require every failure in failures { not invalidated.has(failure.kind) }
  require none_is_released_on(state, failures, earlier.rest)
  require earlier.stands_in(state, whole, failures)
  claim now.stands_in(state, whole, failures)

  if not adds_up(state.pieces) { return }
  stocktake.children_are_of_one_step(state.pieces, earlier.rest, bulk.among)
  offcuts_stay_in_order(state, bulk, earlier, now)
  prove every history: History {
    if is_sought_unprocessed(state, history) {
      leads_to(state, history, whole, failures) == now.leads_to(state, history, failures)
    }
  } by {
    leads_through_a_child(state, history, earlier.rest, bulk.among, invalidated, failures, failures)
    no_offcut_is_lost(state, history, bulk, earlier, now, failures)
  }
}

// Nothing comes from a piece that wasn't processed, so its failures hold only itself.
proof fn leads_end(state: State, id: Text, failures: [Frozen<FailedFile>]) {
  require failures.size > 0, have_reached(state, failures, id)
  require state.pieces.row(id)?.status is not some(:processed(_))
  claim every history: History {
    if is_sought(state, history) {
      leads_to(state, history, id, failures) == (history.stages[0].piece == id)
    }
  } by {
    prove every at in 1..history.stages.size { history.stages[at].piece != id } by {
      if history.stages[at].piece == id {
        stocktake.is_part_of_parent(state.pieces, history.stages[at - 1].piece, id)
      }
    }

    prove if history.stages[0].piece == id {
      failures[0].holds_from(state, history, 0) and any_holds_from(state, history, 0, failures)
    }
  }
}

// Like `holds.is_held_by`, but it only counts releases from the stage of the upload onward.
spec fn is_traced(state: State, history: History, key: (Text, Text), at: Int) -> Bool {
  0 <= at < history.stages.size
    and state.reports.row(key) is some(report)
    and report.verdict == :fail
    and history.stages[at].piece == report.sample.piece
    and history.placement.meets(report.sample.on_slab)
    and (every later in 0..at {
      not history.stages[later].invalidated.has(report.sample.kind)
    })
    and every i in 0..=at {
      state.releases.row((key.0, key.1, history.stages[i].piece)) is none
    }
}

spec fn is_traced_to(state: State, history: History, slab: Text, piece: Text) -> Bool {
  opaque
  any file: Text, at: Int {
    is_traced(state, history, (slab, file), at) and history.stages[at].piece == piece
  }
}

spec fn FailedFile.is_true_to(self, state: State, piece: Text) -> Bool {
  state.reports.row((@slab, @file)) is some(report)
    and report.verdict == :fail
    and report.sample == Sample { piece, kind: @kind, on_slab: @on_slab }
    and (@has_releases or every id: Text { state.releases.row((@slab, @file, id)) is none })
}

spec fn are_uploads(failures: [Frozen<FailedFile>], state: State, slab: Text, piece: Text) -> Bool {
  (every failure in failures { failure.slab == slab and failure.is_true_to(state, piece) })
    and every file: Text {
      if state.reports.row((slab, file)) is some(report)
          and report.verdict == :fail
          and report.sample.piece == piece {
        any failure in failures { failure.file == file }
      }
    }
}

proof fn uploads_lead_the_way(
  state: State,
  slab: Text,
  piece: Text,
  failures: [Frozen<FailedFile>],
) {
  require are_uploads(failures, state, slab, piece)
  claim every history: History {
    leads_to(state, history, piece, failures) == is_traced_to(state, history, slab, piece)
  }

  prove every history: History, at: Int, i: Int {
    if 0 <= at < history.stages.size
        and history.stages[at].piece == piece
        and 0 <= i < failures.size {
      failures[i].holds_from(state, history, at)
        == is_traced(state, history, (slab, failures[i].file), at)
    }
  }

  prove every history: History, at: Int {
    if 0 <= at < history.stages.size and history.stages[at].piece == piece {
      any_holds_from(state, history, at, failures)
        == any file: Text { is_traced(state, history, (slab, file), at) }
    }
  }
}

proof fn held_is_traced(state: State, history: History) {
  spec id = history.stages[0].piece

  require is_sought(state, history)

  claim if holds.is_held(state, id) {
    any key: (Text, Text) {
      state.reports.row(key) is some(report)
        and report.verdict == :fail
        and is_traced_to(state, history, key.0, report.sample.piece)
    }
  }

  holds.history_decides(state, id, history)
  prove every file: Text {
    if holds.is_held_by(state, history, file) {
      any at in 0..history.stages.size { is_traced(state, history, (history.slab, file), at) }
    }
  } by {
    prove every i in 0..history.stages.size { holds.release_at(state, history, file, i) is none }
  }
}

proof fn traced_is_held(state: State, history: History, slab: Text, piece: Text) {
  spec id = history.stages[0].piece

  require is_sought(state, history), state.files_by_slab(), has_no_early_release(state, history)
  require is_traced_to(state, history, slab, piece)

  claim holds.is_held(state, id)

  holds.history_decides(state, id, history)
  evidence.stages_share_a_slab(state, id, history, history.stages.size)
}
