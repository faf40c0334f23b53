// A shortcut in the search for holds. A shear cuts one sheet off a coil at each step, and sorting
// out the coil's failures again for each would take too long. So this follows the bulk of a piece
// through many steps, and then shares its failures out as if the offcuts came from one cut.
part of hold_search

// What some steps made of a piece: what was cut off its two ends, and the rest. Each list is in
// order from that end of the slab.
data Shearing { low: List<Name> = [], high: List<Name> = [], rest: Text }

// Follows the bulk of a piece for as long as nothing could end one of its failures. It returns none
// if it can't take the first step.
fn skip_ahead(state: State, id: Str, piece: Piece, failures: [Frozen<FailedFile>]) -> Shearing? {
  proved require state.pieces.row(id) == piece, none_is_released_on(state, failures, id)
  claim if result is some(shearing) { shearing.stands_in(state, id, failures) }

  var next = bulk_of(state, piece)
  if next is none { return none }
  (reach, kinds) = (reach_of(failures), kinds_of(failures))
  var shearing = Shearing { rest: id }
  while next is some(bulk) {
    // The offcuts and the rest have just the held pieces that the whole had.
    invariant shearing.stands_in(state, id, failures)
    invariant if next is some(found) {
      found.is_of(state, state.pieces.row(shearing.rest))
        and none_is_released_on(state, failures, shearing.rest)
    }

    // For a right answer, stop before a step that ends a failure, and leave it to `take_one_step`.
    invalidated = invalidated_in_making(state, bulk.piece)
    if invalidated.any(kind => kinds.has(kind)) { break }

    spec earlier = shearing
    shearing.add_step(bulk)
    proof one_more_step(state, id, bulk, invalidated, earlier, shearing, failures)

    // For a right answer, stop at a piece with a release, so that `follow` sees it.
    if has_any_release(state, shearing.rest) { break }

    // Just for speed, stop once all the failures have been cut off.
    if reach.clipped_to(bulk.piece.placement.on_slab()) is none { break }
    next = bulk_of(state, bulk.piece)
  }

  if shearing.rest == id { none } else { shearing }
}

fn Shearing.add_step(edit self, bulk: Bulk) {
  proved require 0 <= bulk.at < bulk.among.size
  claim @has_added(old self, bulk)

  (front, back) = (bulk.among[..bulk.at], bulk.among[bulk.at + 1..].reversed())
  if bulk.piece.placement.is_reversed() {
    @low.extend(back)
    @high.extend(front)
  } else {
    @low.extend(front)
    @high.extend(back)
  }

  @rest = bulk.among[bulk.at]
}

fn Shearing.add_leads(self, state: State, failures: [Frozen<FailedFile>], edit leads: List<Lead>) {
  claim every whole: Text {
    if @stands_in(state, whole, failures) {
      has_passed_on(state, whole, failures, old leads, leads)
    }
  }

  share_out(state, @low, failures, edit leads)
  share_out(state, @high, failures, edit leads)
  leads.push(Lead { piece: @rest, failures: copy failures })
}

// A piece, and its place among those that its step made.
data Bulk { piece: Piece, among: List<Name>, at: Int }

// Finds the piece that has most of this one's steel after its step, if it's at an end or in the
// middle. Looking any further could mean reading all of a wide cut.
fn bulk_of(state: State, whole: Piece) -> Bulk? {
  claim if result is some(bulk) { bulk.is_of(state, whole) }

  :processed(children) = whole.status else return none
  for at in [children.size - 1, 0, children.size / 2] {
    piece = state.piece(children[at])
    if piece.placement.length.is_over_half_of(whole.placement.length) {
      return Bulk { piece, among: children, at }
    }
  }

  none
}

fn has_any_release(state: State, id: Str) -> Bool {
  claim result or every failure: FailedFile { not is_released_on(state, failure, id) }

  state.releases.count_by(it => it.piece, id) > 0
}

fn kinds_of(failures: [Frozen<FailedFile>]) -> Set<Name> {
  claim every failure in failures { result.has(failure.kind) }

  Set.of(failures.map(failure => copy failure.kind))
}

// Returns the shortest span that has all of them.
fn reach_of(failures: [Frozen<FailedFile>]) -> Span {
  var first = 0, last = 0
  for at, failure in failures {
    if failure.on_slab.from.is_below(failures[first].on_slab.from) { first = at }
    if failures[last].on_slab.to.is_below(failure.on_slab.to) { last = at }
  }

  failures[first].on_slab.joined(failures[last].on_slab)
}
