// Works a random shift at the mill, on the server and in the model, and compares the two.
import json
import random
import server/scenarios { Reply, TestClient, close }
import ./mill {
  Mill, add_account, files_of, open_mill, pages_of, refusal, restart_after_power_loss, spans_in,
}
import ./mill_model { Model, ModelPiece, ModelUpload, Origin, Shape, Unfinished, Unit }
import ./upload { UnderWay, Upload }

const kinds: List<Text> = ["chemistry", "impact", "tensile"]
const processes: List<Text> = ["anneal", "recoil", "shear", "skin-pass"]

pub type Shift {
  mill: Mill,
  customers: Map<Text, TestClient>,
  model: Model,
  rng: random.Rng,
  under_way: Map<Text, UnderWay> = Map(),  // by connection
  drawn: List<ModelUpload> = [],
  released: List<(Text, Text)> = [],  // pieces and files
}

pub fn Shift.new(seed: u64) -> Shift {
  mill = open_mill()
  var model = Model { required: Set.of(["chemistry", "tensile"]) }
  for process in processes { model.invalidates[process] = [] }
  model.invalidates["anneal"] = ["tensile", "impact"]
  names: List<Text> = ["acme", "acme2"]
  customers = Map.of(names, name => (copy name, add_account(mill.admin, name, "customer")))
  Shift { mill, customers, model, rng: random.new(seed) }
}

fn Shift.pick(edit self, choices: [Text]) -> Text { choices[@rng.below(choices.size)] }

// This is usually a piece that suits, but now and then any at all.
fn Shift.some_piece(edit self, suits: fn(ModelPiece) -> Bool) -> Text {
  ids = @model.ids_where(suits)
  @pick(if ids.is_empty() or @rng.below(8) == 0 { @model.pieces.keys() } else { ids })
}

fn Shift.some_stock(edit self) -> Text { @some_piece(piece => piece.fate is :in_stock) }

// An id is used again as soon as it's free, many begin alike, and now and then one is taken.
fn Shift.new_ids(edit self, count: Int) -> List<Text> {
  var ids = List<Text>(), number = 1
  while ids.size < count {
    if not @model.pieces.has("P{number}") { ids.push("P{number}") }
    number += 1
  }

  if @rng.below(15) == 0 and not @model.pieces.is_empty() {
    ids[count - 1] = @some_piece(_ => true)
  }

  ids
}

fn expect_outcome(reply: Reply, is_allowed: Bool, status: Int) {
  expect reply.status() == if is_allowed { status } else { 409 }
}

pub fn Shift.act(edit self) {
  if @model.pieces.is_empty() { return @add_slab() }
  match @rng.below(48) {
    0 | 1 => @add_slab()
    2..=5 => @roll()
    6..=8 => @keep_length("rewind", :rewound)
    9 => @keep_length("treat", :unmoved)
    10..=14 => @cut()
    15..=17 => @deliver()
    18 => @scrap()
    19..=22 => @undo(@some_piece(piece => piece.fate is not :in_stock))
    23 => @remove_slab(@some_piece(piece => piece.origin is none))
    24..=33 => @upload(@some_upload())
    34 | 35 => @withdraw()
    36 | 37 => @declare_process()
    38 => @declare_kind()
    39..=41 => @release()
    42 => @take_back_release()
    43..=46 => @rename()
    else => @restart()
  }

  if not @model.pieces.is_empty() { @check_piece(@some_piece(piece => piece.origin is not none)) }
}

// This has pieces come and go while uploads are under way.
pub fn Shift.act_during_uploads(edit self) {
  if @model.pieces.is_empty() { return @add_slab() }
  match @rng.below(56) {
    0..=2 => @add_slab()
    3 | 4 => @roll()
    5 | 6 => @keep_length("rewind", :rewound)
    7 | 8 => @keep_length("treat", :unmoved)
    9..=11 => @cut()
    12 => @deliver()
    13 => @scrap()
    14..=17 => @undo(@some_piece(piece => piece.fate is not :in_stock))
    18..=27 => @take_away_an_uploads_piece()
    28..=42 => @begin_or_finish_upload()
    43..=48 => @withdraw()
    49..=54 => @rename()
    else => @restart()
  }
}

// This has tests fail often, on a few slabs that are much worked.
pub fn Shift.act_on_failures(edit self) {
  if @model.pieces.is_empty() { return @add_slab() }
  match @rng.below(53) {
    0 => @add_slab()
    1 | 2 => @roll()
    3..=5 => @keep_length("rewind", :rewound)
    6 | 7 => @keep_length("treat", :unmoved)
    8..=14 => @cut()
    15..=20 => @deliver()
    21 => @scrap()
    22..=26 => @undo(@some_piece(piece => piece.fate is not :in_stock))
    27..=32 => @upload(ModelUpload { ..@some_upload(), verdict: "fail" })
    33..=35 => @withdraw()
    36..=43 => @release()
    44 | 45 => @take_back_release()
    46..=48 => @declare_process()
    49..=51 => @rename()
    else => @restart()
  }

  if not @model.pieces.is_empty() { @check_piece(@some_piece(_ => true)) }
  @check_holds()
}

fn Shift.take_away_an_uploads_piece(edit self) {
  if @model.unfinished.is_empty() { return }
  id = @pick(@model.unfinished.map((_, begun) => copy begun.upload.piece))
  piece = @model.pieces.get(id) else return
  if piece.origin is some(origin) { @undo(origin.parent) } else { @remove_slab(id) }
}

fn Shift.restart(edit self) {
  restart_after_power_loss()
  for connection, _ in @under_way { close(connection) }
  @under_way.clear()
  @model.unfinished.clear()
}

fn Shift.add_slab(edit self) {
  id = @new_ids(1)[0]
  unit = Unit { top: 1 + @rng.below(9), bottom: 1 + @rng.below(9) }
  slab = ModelPiece { origin: none, cells: 4 + @rng.below(6), unit }
  body = json.object().put("id", id).put("length", unit.times(slab.cells))
  expect_outcome(@mill.operator.post("/slabs", body.finish()), @model.add([(id, slab)]), 201)
}

fn Shift.roll(edit self) {
  (id, into, process) = (@some_stock(), @new_ids(1)[0], @pick(processes))
  piece = copy @model.pieces[id]

  // The model's Ints would overflow.
  if max(piece.unit.top, piece.unit.bottom) > 1 << 40 { return }

  // The piece grows by (share + 1) / share, and each of its cells becomes `factor` cells.
  (share, factor) = (1 + @rng.below(6), if piece.cells < 20 { 1 + @rng.below(3) } else { 1 })
  unit = Unit { top: piece.unit.top * (share + 1), bottom: piece.unit.bottom * share * factor }
  origin = Origin { parent: id, process, shape: :stretched(factor) }
  made = ModelPiece { origin, cells: piece.cells * factor, unit }
  body =
    json.object().put("process", process).put("into", into).put("length", unit.times(made.cells))
  reply = @mill.operator.post("/pieces/{id}/roll", body.finish())
  expect_outcome(reply, @model.process(id, [(into, made)]), 201)
}

fn Shift.keep_length(edit self, route: Str, shape: Shape) {
  (id, into, process) = (@some_stock(), @new_ids(1)[0], @pick(processes))
  made = ModelPiece { ..@model.pieces[id], origin: Origin { parent: id, process, shape } }
  body = json.object().put("process", process).put("into", into)
  reply = @mill.operator.post("/pieces/{id}/{route}", body.finish())
  expect_outcome(reply, @model.process(id, [(into, made)]), 201)
}

fn Shift.cut(edit self) {
  id = @some_stock()
  piece = copy @model.pieces[id]
  if piece.cells < 2 { return }
  var ends: List<Int> = [0, piece.cells]
  for _ in 0..=@rng.below(3) { _ = ends.push_unique(1 + @rng.below(piece.cells - 1)) }
  ends.sort()

  ids = @new_ids(ends.size - 1)
  made = List.filled_by(ids.size, i => {
    origin = Origin { parent: id, process: "shear", shape: :part(ends[i], ends[i + 1]) }
    (copy ids[i], ModelPiece { origin, cells: ends[i + 1] - ends[i], unit: piece.unit })
  })

  lengths = made.map(((_, part)) => piece.unit.times(part.cells))
  reply = @mill.try_cut(id, List.filled_by(ids.size, i => (ids[i][..], lengths[i][..])))
  expect_outcome(reply, @model.process(id, made), 201)
}

fn Shift.deliver(edit self) {
  (id, customer) = (@some_stock(), @pick(@customers.keys()))
  reply = @mill.try_deliver(id, customer)
  if @model.pieces[id].fate is :in_stock and @model.is_held(id) {
    expect refusal(reply) == "409 on_hold"
  } else {
    expect_outcome(reply, @model.take_out(id, :delivered(customer)), 204)
  }
}

fn Shift.scrap(edit self) {
  id = @some_stock()
  expect_outcome(@mill.operator.post("/pieces/{id}/scrap", ""), @model.take_out(id, :scrapped), 204)
}

fn Shift.undo(edit self, id: Str) {
  expect_outcome(@mill.operator.post("/pieces/{id}/undo", ""), @model.undo(id), 204)
  @check_customers(id)
}

fn Shift.remove_slab(edit self, id: Str) {
  reply = @mill.operator.delete("/slabs/{id}")
  if @model.pieces[id].origin is none {
    expect_outcome(reply, @model.remove([id]), 204)
  } else {
    expect reply.status() == 404
  }
}

fn Shift.new_upload(edit self) -> ModelUpload {
  piece = @some_piece(_ => true)
  cells = @model.pieces[piece].cells
  (one, other) = (@rng.below(cells + 1), @rng.below(cells + 1))
  (from, to) = (min(one, other), max(one, other))
  name = "{@drawn.size}"
  verdict: Text? = match @rng.below(4) {
    0 => "fail"
    1 => "pass"
    else => none
  }

  ModelUpload { piece, name, kind: @pick(kinds), from, to, contents: "results of {name}", verdict }
}

// This is often one of the last few again, as it was or with one thing changed.
fn Shift.some_upload(edit self) -> ModelUpload {
  fresh = @new_upload()
  recent = @drawn.last_items(4)
  earlier = copy if recent.is_empty() { fresh } else { recent[@rng.below(recent.size)] }
  again = match @rng.below(20) {
    0 => ModelUpload { ..earlier, piece: fresh.piece }
    1 => ModelUpload { ..earlier, name: fresh.name }
    2 => ModelUpload { ..earlier, kind: fresh.kind }
    3 => ModelUpload { ..earlier, from: fresh.from }
    4 => ModelUpload { ..earlier, to: fresh.to }
    5 => ModelUpload { ..earlier, contents: fresh.contents }
    6 | 7 => ModelUpload { ..earlier, verdict: fresh.verdict }
    8..=10 => earlier
    else => fresh
  }

  fits = @model.pieces.get(again.piece) is some(piece) and again.from <= again.to <= piece.cells
  upload = if fits { again } else { fresh }
  @drawn.push(upload)
  upload
}

// A position isn't always written in its lowest terms, or the same way twice.
fn Shift.request_for(edit self, upload: ModelUpload) -> Upload {
  ModelUpload { piece, name, kind, from, to, contents, verdict } = upload
  (unit, factor) = (@model.pieces[piece].unit, 1 + @rng.below(3))
  Upload {
    piece,
    name,
    kind,
    from: "{unit.top * from * factor}/{unit.bottom * factor}",
    to: "{unit.top * to * factor}/{unit.bottom * factor}",
    contents,
    verdict,
  }
}

fn Shift.upload(edit self, upload: ModelUpload) {
  @end_upload(Unfinished { upload }, @request_for(upload).send(@mill.lab))
}

fn Shift.begin_or_finish_upload(edit self) {
  connection = "upload-{@rng.below(4)}"
  if @under_way.swap_remove(connection) is some(under_way) {
    ending = @model.unfinished.swap_remove(connection) else panic("the model has every upload")
    return @end_upload(ending, under_way.finish())
  }

  upload = @some_upload()
  @under_way[connection] = @request_for(upload).begin(@mill.lab, connection)
  @model.unfinished[connection] = Unfinished { upload }
}

fn Shift.end_upload(edit self, ending: Unfinished, reply: Reply) {
  match @model.outcome(ending) {
    :stored => @model.store(reply.text_at("id"), ending.upload)
    :no_piece => expect reply.status() == 404
    :piece_changed => expect refusal(reply) == "409 piece_changed"
    :duplicate_of(id) => {
      expect refusal(reply) == "409 duplicate_file" and reply.text_at("message").contains(id)
    }
    :differs_from(file) => {
      expect refusal(reply) == "409 verdict_differs"
      message = reply.text_at("message")
      expect message.contains(file.id) and message.contains(file.upload.verdict else "none")
    }
  }

  if @model.pieces.has(ending.upload.piece) { @check_piece(ending.upload.piece) }
}

// A file can be withdrawn through any piece that it applies to.
fn Shift.withdraw(edit self) {
  if @model.files.is_empty() { return }
  at = @rng.below(@model.files.size)
  file = copy @model.files[at]
  id = if @rng.below(2) == 0 { file.upload.piece } else { @some_piece(_ => true) }
  applies = @model.applying(id).has(file)
  expect @mill.lab.delete("/pieces/{id}/files/{file.id}").status()
    == if applies { 204 } else { 404 }
  if applies { @model.withdraw(at) }
}

// This often stores a file again under another name, and then asks for a name that one of them has.
fn Shift.rename(edit self) {
  if @model.files.is_empty() { return }
  at = @rng.below(@model.files.size)
  file = copy @model.files[at]
  if @rng.below(3) == 0 {
    @upload(ModelUpload { ..file.upload, name: @pick([copy file.mark.name, "twin"]) })
  }

  alike = @model.files.filter(other => other.upload.contents == file.upload.contents)
  name = @pick(alike.flat_map(other => [other.upload.name, other.mark.name]) + ["x", "y"])
  id = if @rng.below(2) == 0 { file.upload.piece } else { @some_piece(_ => true) }
  reply = @mill.try_rename(id, file.id, name)
  renamed = ModelUpload { ..file.upload, name }
  twin = alike.first_where(other => other.id != file.id and other.is_copy_of(renamed))
  if not @model.applying(id).has(file) {
    expect reply.status() == 404
  } else if twin is some(other) and name != file.mark.name {
    expect refusal(reply) == "409 duplicate_file" and reply.text_at("message").contains(other.id)
  } else {
    expect reply.status() == 200 and reply.text_at("name") == name
    expect @mill.lab.get("/pieces/{id}/files?limit=200").body.contains(reply.body)
    @model.files[at].mark.name = name
  }

  @check_piece(id)
  @check_customers(id)
}

// This is usually of a file that applies, but now and then of any that was ever stored.
fn Shift.release(edit self) {
  id = @some_piece(_ => true)
  applying = @model.applying(id)
  files = if @rng.below(8) == 0 { @model.files + @model.withdrawn } else { copy applying }
  if files.is_empty() { return }
  (file, reason) = (files[@rng.below(files.size)], "reason {@rng.below(100)}")
  reply = @mill.try_release(id, file.id, reason)
  if not applying.has(file) {
    expect reply.status() == 404
  } else if file.upload.verdict != "fail" {
    expect refusal(reply) == "409 not_failed"
  } else {
    expect reply.status() == 204
    @model.releases[(copy id, copy file.id)] = reason
    @released.push((copy id, copy file.id))
  }

  @check_piece(id)
  @check_customers(id)
}

// The release may have ended already, and now and then it's looked for on another piece.
fn Shift.take_back_release(edit self) {
  if @released.is_empty() { return }
  (made_on, file) = copy @released[@rng.below(@released.size)]
  id = if @rng.below(4) == 0 { @some_piece(_ => true) } else { made_on }
  was_made = @model.releases.swap_remove((copy id, copy file)) is not none
  expect @mill.try_take_back(id, file).status() == if was_made { 204 } else { 404 }
}

fn Shift.declare_process(edit self) {
  process = @pick(processes)
  var invalidates = List<Text>()
  for kind in kinds {
    if @rng.below(4) == 0 { invalidates.push(kind) }
  }

  body = json.object().put("invalidates", invalidates).finish()
  expect @mill.metallurgist.put("/processes/{process}", body).status() == 200
  @model.invalidates[process] = invalidates
}

fn Shift.declare_kind(edit self) {
  kind = @pick(kinds)
  if @model.required.has(kind) {
    _ = @model.required.swap_remove(kind)
  } else {
    @model.required.add(kind)
  }

  body = json.object().put("required", @model.required.has(kind)).finish()
  expect @mill.metallurgist.put("/kinds/{kind}", body).status() == 200
}

fn Shift.check_piece(self, id: Str) {
  expect files_of(@mill.lab, id) == @model.files_of(id)
  expect @mill.untested(id) == @model.untested(id)
  expect @mill.failures(id) == @model.failures(id) and @mill.is_held(id) == @model.is_held(id)
}

// Only a piece's own customer gets its list, which they read in small pages.
fn Shift.check_customers(self, id: Str) {
  for name, customer in @customers {
    if @model.pieces[id].fate == :delivered(name) {
      pages = pages_of(customer, "/pieces/{id}/files?limit=2")
      expect pages.flat_map(page => spans_in(page, "files", "name")) == @model.files_of(id)
      expect pages.size == max(@model.files_of(id).size.ceil_div(2), 1)
    } else {
      expect customer.get("/pieces/{id}/files").status() == 404
    }
  }
}

pub fn Shift.check_everything(self) {
  for id, _ in @model.pieces {
    @check_piece(id)
    @check_customers(id)
  }

  pages = pages_of(@mill.operator, "/pieces?limit=7")
  expect pages.flat_map(page => ids_in(page)) == @model.ids_where(_ => true)
  @check_worklist("in_stock", @model.ids_where(piece => piece.fate is :in_stock))
  @check_worklist("delivered", @model.ids_where(piece => piece.fate is :delivered(_)))
  @check_holds()
  for name, customer in @customers {
    own = @model.ids_where(piece => piece.fate == :delivered(name))
    expect pages_of(customer, "/me/pieces?limit=1").flat_map(page => ids_in(page)) == own
    for id in own { @check_downloads(customer, id) }
  }
}

fn Shift.check_holds(self) {
  held = @model.ids_where(_ => true).filter(id => @model.is_held(id))
  expect @mill.held_stock() == held.filter(id => @model.pieces[id].fate is :in_stock)
  expect @mill.recalls() == held.filter_map(id => {
    if @model.pieces[id].fate is :delivered(name) { "{id} {name}" } else { none }
  })
}

fn ids_in(page: Reply) -> List<Text> {
  List.filled_by(page.int_at("pieces.size"), i => page.text_at("pieces.{i}.id"))
}

fn Shift.check_worklist(self, status: Str, ids: [Text]) {
  listed = pages_of(@mill.metallurgist, "/untested?status={status}&limit=3").flat_map(page => {
    page_ids = ids_in(page)
    List.filled_by(
      page_ids.size,
      i => (copy page_ids[i], spans_in(page, "pieces.{i}.untested", "kind")),
    )
  })

  expect listed
    == ids.map(id => (copy id, @model.untested(id))).filter(((_, gaps)) => not gaps.is_empty())
}

fn Shift.check_downloads(self, customer: TestClient, id: Str) {
  applying = @model.applying(id)
  for file in @model.files + @model.withdrawn {
    reply = customer.get("/pieces/{id}/files/{file.id}")
    if applying.has(file) {
      expect reply.status() == 200 and reply.body == file.upload.contents
      expect reply.header("content-disposition").contains("filename=\"{file.mark.name}\"")
    } else {
      expect reply.status() == 404
    }
  }
}
