// The rules that every change to the stored data has to pass, table by table. Routes give their own
// refusals, so these are for the day that one of them has a bug.
//
// A `guard_rule` is tested before each change is saved. A `keeps_rule` is too, and is also proved
// for every route. Those under `skips_proof` are about all the rows, and would be too slow to test,
// so they're only proved.
part of state

pub State is saved_state.Stored {
  keeps_members = true
  keeps_files = true

  // This needs a `proved require` of its own, to pass those of its helpers on to the routes.
  fn rules(before: State, after: State, edit tx: Tx) {
    guard_roles(before, after, edit tx)
    guard_declarations(before, after, edit tx)

    guard_pieces(before, after, edit tx)
    if not tx.skips_proof {
      proved require if stocktake.adds_up(before.pieces) { stocktake.adds_up(after.pieces) }
      proved require after.delivers_nothing_held(before)
    }

    guard_reports(before, after, edit tx)
    if not tx.skips_proof {
      proved require if before.files_by_slab() { after.files_by_slab() }
      proved require after.has_no_new_duplicate(before)
    }

    guard_releases(before, after, edit tx)
  }
}

fn guard_roles(before: State, after: State, edit tx: Tx) {
  by_admin = after.roles.all_changes(before.roles, (_, _, _) => tx.role >= admin_rank)
  kept_by_admin = tx.keeps_rule("only an admin gives roles", by_admin)
  proved require kept_by_admin
}

fn guard_declarations(before: State, after: State, edit tx: Tx) {
  State { kinds, processes, .. } = after
  role = before.roles.get(tx.user_id)

  by_metallurgist = kinds.all_changes(before.kinds, (_, _, _) => role == :metallurgist)
    and processes.all_changes(before.processes, (_, _, _) => role == :metallurgist)
  kept_by_metallurgist =
    tx.keeps_rule("only a metallurgist declares kinds and processes", by_metallurgist)
  proved require kept_by_metallurgist

  still_declared = kinds.all_changes(before.kinds, (_, _, kind) => kind is not none)
    and processes.all_changes(before.processes, (_, _, process) => process is not none)
  kept_still_declared = tx.keeps_rule("a kind or a process is never removed", still_declared)
  proved require kept_still_declared
}

// `guard_reports` and `guard_releases` also stop a piece from being removed while it has either.
fn guard_pieces(before: State, after: State, edit tx: Tx) {
  State { pieces, last_serial, .. } = after
  role = before.roles.get(tx.user_id)

  by_operator = pieces.all_changes(before.pieces, (_, _, _) => role == :operator)
  kept_by_operator = tx.keeps_rule("only an operator changes pieces", by_operator)
  proved require kept_by_operator

  same_steel = pieces.all_changes(before.pieces, (_, old_row, new_row) => match (old_row, new_row) {
    (some(was), some(now)) => now == Piece { ..was, status: now.status }
    else => true
  })

  kept_same_steel = tx.keeps_rule("only a piece's status changes", same_steel)
  proved require kept_same_steel

  serials_are_new = before.last_serial <= last_serial
    and pieces.all_changes(before.pieces, (_, old_row, new_row) => match (old_row, new_row) {
      (none, some(made)) => before.last_serial < made.serial <= last_serial
      else => true
    })

  kept_serials_are_new =
    tx.keeps_rule("a new piece's serial is higher than any earlier one's", serials_are_new)
  proved require kept_serials_are_new

  used_once = pieces.all_changes(before.pieces, (id, old_row, new_row) => {
    after.links_agree(id, old_row, new_row)
  })

  tx.guard_rule("a processed piece lists just the pieces that came from it", used_once)
}

// Says that each piece that has gone to a customer came from stock, and wasn't held.
spec fn State.delivers_nothing_held(self, before: State) -> Bool {
  every id: Text {
    if @pieces.row(id)?.status is some(:delivered(customer))
        and before.pieces.row(id)?.status != :delivered(customer) {
      before.pieces.row(id)?.status == :in_stock and not holds.is_held(before, id)
    }
  }
}

// Tests the links between one changed piece, its parent and its children.
fn State.links_agree(self, id: Str, old_row: Piece?, new_row: Piece?) -> Bool {
  step = (new_row else old_row)?.made_by
  is_listed =
    step is some(made_by) and children_of(@pieces.get(made_by.parent)).any(child => child == id)
  if step is not none and is_listed != (new_row is not none) { return false }

  children = children_of(new_row)
  (children_of(old_row) + children).all(child => {
    children.has(child) == (@pieces.get(child)?.made_by?.parent == id)
  })
}

fn children_of(row: Piece?) -> List<Name> {
  if row?.status is some(:processed(children)) { children } else { [] }
}

// `guard_releases` also stops a report from being removed while it has a release.
fn guard_reports(before: State, after: State, edit tx: Tx) {
  State { pieces, reports, .. } = after
  role = before.roles.get(tx.user_id)

  by_lab = reports.all_changes(before.reports, (_, _, _) => role == :lab)
  kept_by_lab = tx.keeps_rule("only the lab adds, renames or withdraws a report", by_lab)
  proved require kept_by_lab

  same_evidence = reports.all_changes(
    before.reports,
    (_, old_row, new_row) => match (old_row, new_row) {
      (some(was), some(now)) => now == Report { ..was, corrected_name: now.corrected_name }
      (none, some(added)) => added.corrected_name is none
      else => true
    },
  )
  kept_same_evidence = tx.keeps_rule(
    "a report is added as it was uploaded, and only its name is corrected",
    same_evidence,
  )
  proved require kept_same_evidence

  on_its_piece = reports.all_changes(before.reports, ((slab, _), old_row, row) => {
    sample = row?.sample else return true
    if old_row?.sample == sample { return true }  // It was tested when it was put there.
    pieces.get(sample.piece) is some(piece)
      and piece.slab == slab
      and sample.on_slab.clipped_to(piece.placement.on_slab()) == sample.on_slab
  })

  piece_is_kept = pieces.all_changes(before.pieces, (id, _, piece) => {
    piece is not none or reports.count_by(it => it.piece, id) == 0
  })

  kept_on_its_piece =
    tx.keeps_rule("a report lies on the piece that it names", on_its_piece and piece_is_kept)
  proved require kept_on_its_piece
}

// Says that each report's key has the slab of the piece that it was uploaded against.
pub spec fn State.files_by_slab(self) -> Bool {
  every key: (Text, Text) {
    if @reports.row(key) is some(report) { @pieces.row(report.sample.piece)?.slab == key.0 }
  }
}

pub proof fn a_new_mill_files_by_slab() { claim State {}.files_by_slab() }

// Says that no report that was added or renamed duplicates another. Older ones may.
spec fn State.has_no_new_duplicate(self, before: State) -> Bool {
  every key: (Text, Text), other: (Text, Text) {
    if @reports.row(key) is some(report)
        and before.reports.row(key)?.name() != report.name()
        and @reports.row(other) is some(stored)
        and report.duplicates(stored) {
      other == key
    }
  }
}

fn guard_releases(before: State, after: State, edit tx: Tx) {
  State { pieces, reports, releases, .. } = after
  role = before.roles.get(tx.user_id)

  by_metallurgist = releases.all_changes(before.releases, ((slab, file, piece), _, row) => {
    role == :metallurgist or (row is none and not (reports.has((slab, file)) and pieces.has(piece)))
  })

  kept_by_metallurgist = tx.keeps_rule(
    "only a metallurgist makes a release, or ends one whose file and piece remain",
    by_metallurgist,
  )
  proved require kept_by_metallurgist

  has_file_and_piece = releases.all_changes(before.releases, ((slab, file, piece), _, row) => {
    row is none or (reports.get((slab, file))?.verdict == :fail and pieces.has(piece))
  })

  ends_with_file = reports.all_changes(before.reports, (key, _, report) => {
    report is not none or releases.count_under(key) == 0
  })

  ends_with_piece = pieces.all_changes(before.pieces, (id, _, piece) => {
    piece is not none or releases.count_by(it => it.piece, id) == 0
  })

  kept_file_and_piece = tx.keeps_rule(
    "a release lasts no longer than its failed file and its piece",
    has_file_and_piece and ends_with_file and ends_with_piece,
  )
  proved require kept_file_and_piece
}
