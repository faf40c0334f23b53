// Finds all the held pieces, by following failed files down from where they were uploaded. So steel
// that no failure reaches is never looked at, however much of it the mill has delivered.
import ./span { Span }
import ./state { Name, State, status_name }

data Failure { file: Text, kind: Name, on_slab: Span, has_releases: Bool }

// A piece, and the failures that may have reached it.
data Lead { piece: Text, failures: List<Frozen<Failure>> }

// Returns the held pieces whose status has this name, in no order. It can't be "processed".
pub fn held_pieces(state: State, status: Str) -> Set<Text> {
  var held = Set<Text>()
  for (slab, piece) in pieces_with_failed_uploads(state) {
    // This doesn't recurse, since a piece may have been through any number of steps.
    var leads: List<Lead> = [Lead { piece, failures: uploaded_against(state, slab, piece) }]
    while leads.pop() is some(lead) { follow(state, slab, status, lead, edit leads, edit held) }
  }

  held
}

fn pieces_with_failed_uploads(state: State) -> Set<(Text, Text)> {
  var pieces = Set<(Text, Text)>()
  for row in state.reports.all_by(it => it.failed_on_piece) { pieces.add(row.walk_key()) }
  pieces
}

fn uploaded_against(state: State, slab: Str, piece: Str) -> List<Frozen<Failure>> {
  state.reports.all_with_key(it => it.failed_on_piece, (slab, piece)).map(row => {
    (key, sample) = (row.key(), row.value().sample)
    has_releases = state.releases.count_under(key) > 0
    Frozen.of(Failure { file: key.1, kind: sample.kind, on_slab: sample.on_slab, has_releases })
  })
}

fn follow(
  state: State,
  slab: Str,
  status: Str,
  lead: Lead,
  edit leads: List<Lead>,
  edit held: Set<Text>,
) {
  unreleased = lead.failures.filter(failure => {
    not (failure.has_releases and state.releases.has((slab, failure.file, lead.piece)))
  })

  if unreleased.is_empty() { return }
  piece = state.piece(lead.piece)
  failures = that_matter(unreleased, piece.placement.on_slab())
  if failures.is_empty() { return }
  if piece.status is :processed(children) {
    step = state.piece(children[0]).made_by else panic("a new piece has no step")
    process = state.processes.get(step.process) else panic("a step's process is missing")
    valid = failures.filter(failure => not process.invalidates.has(failure.kind))
    share_out(state, children, valid, edit leads)
  } else if status_name(piece.status) == status {
    held.add(lead.piece)
  }
}

// Adds a lead for each of these pieces that a failure may be on. They lie side by side, from head
// to tail, so halving them finds the few that a short failure is on without reading the rest.
// allow(deep-input): each call halves the pieces.
fn share_out(state: State, pieces: [Name], failures: [Frozen<Failure>], edit leads: List<Lead>) {
  claim terminates

  if failures.is_empty() { return }
  if pieces is [piece] { return leads.push(Lead { piece, failures: copy failures }) }

  (first, last) = (state.piece(pieces[0]), state.piece(pieces[pieces.size - 1]))
  steel = Span.between(first.placement.head, last.placement.tail)
  near = that_matter(failures, steel)
  if near.is_empty() { return }
  if near.all(failure => failure.on_slab.contains(steel)) {
    for piece in pieces { leads.push(Lead { piece, failures: near }) }
  } else {
    share_out(state, pieces[..pieces.size / 2], near, edit leads)
    share_out(state, pieces[pieces.size / 2..], near, edit leads)
  }
}

// Keeps the failures that are on this steel. One that's on all of it and has no release stands for
// the others of its kind, or each of a coil's sheets would be given all of the coil's failures.
fn that_matter(failures: [Frozen<Failure>], steel: Span) -> List<Frozen<Failure>> {
  var kept = List<Frozen<Failure>>(), settled = Set<Text>()
  for failure in failures {
    if settled.has(failure.kind) or failure.has_releases { continue }
    if failure.on_slab.contains(steel) {
      settled.add(failure.kind)
      kept.push(failure)
    }
  }

  kept + failures.filter(failure => {
    not settled.has(failure.kind) and failure.on_slab.clipped_to(steel) is not none
  })
}
