// One of each write that the mill's staff can make, for the tests of faults and retries.
import server/scenarios { Reply }
import ./mill { Mill, add_account, files_of, open_mill }
import ./upload { Upload }

// `result` is the `summary` that the write leaves.
pub table Write | status: Int | result: Str {
  add_slab      | 201         | "C 10 in_stock 4..8, S 10 processed 2..6, T 1 in_stock, U 2 in_stock"
  roll          | 201         | "C 10 processed 4..8, D 20 in_stock 8..16, S 10 processed 2..6, T 1 in_stock"
  rewind        | 201         | "C 10 processed 4..8, D 10 in_stock 2..6, S 10 processed 2..6, T 1 in_stock"
  treat         | 201         | "C 10 processed 4..8, D 10 in_stock, S 10 processed 2..6, T 1 in_stock"
  cut           | 201         | "C 10 processed 4..8, D 4 in_stock, E 6 in_stock 0..4, S 10 processed 2..6, T 1 in_stock"
  deliver       | 204         | "C 10 delivered 4..8, S 10 processed 2..6, T 1 in_stock"
  scrap         | 204         | "C 10 scrapped 4..8, S 10 processed 2..6, T 1 in_stock"
  undo          | 204         | "S 10 in_stock 2..6, T 1 in_stock"
  remove_slab   | 204         | "C 10 in_stock 4..8, S 10 processed 2..6"
  upload        | 201         | "C 10 in_stock 4..8 0..1, S 10 processed 2..6, T 1 in_stock"
  rename        | 200         | "C 10 in_stock 4..8 bend, S 10 processed 2..6 bend, T 1 in_stock"
  withdraw      | 204         | "C 10 in_stock, S 10 processed, T 1 in_stock"
  declare       | 200         | "C 10 in_stock, S 10 processed 2..6, T 1 in_stock"
  release       | 204         | "C 10 in_stock 4..8 released, S 10 processed 2..6, T 1 in_stock"
  end_release   | 204         | "C 10 in_stock 4..8 held, S 10 processed 2..6 held, T 1 in_stock"
}

pub const summary_at_first = "C 10 in_stock 4..8, S 10 processed 2..6, T 1 in_stock"

// A mill in which each of those writes can be made, and the id of its one file.
pub data ReadyMill { mill: Mill, file: Text }

pub fn ReadyMill.new() -> ReadyMill {
  mill = open_mill()
  _ = add_account(mill.admin, "acme", "customer")
  mill.add_slab("S", "10")
  mill.add_slab("T", "1")
  file = fail_and_release(mill)
  mill.rewind("S", "C")
  ReadyMill { mill, file }
}

fn fail_and_release(mill: Mill) -> Text {
  file = mill.fail_test("S", "pull", "2", "6")
  mill.release("S", file)
  file
}

// Gives each piece's id, length and status, and where its files are. It downloads those too. It
// also gives a file's name if it isn't "pull", and says if the piece is held, or has a release
// besides the one on S.
pub fn ReadyMill.summary(self) -> Text {
  pieces = @mill.lab.get("/pieces")
  List
    .filled_by(pieces.int_at("pieces.size"), i => {
      id = pieces.text_at("pieces.{i}.id")
      var line = "{id} {pieces.text_at("pieces.{i}.length")} {pieces.text_at("pieces.{i}.status")}"
      listed = @mill.lab.get("/pieces/{id}/files")
      for at in 0..listed.int_at("files.size") {
        file = listed.text_at("files.{at}.id")
        expect @mill.lab.get("/pieces/{id}/files/{file}").body == "410 MPa"
        line.add(" {listed.text_at("files.{at}.from")}..{listed.text_at("files.{at}.to")}")
        name = listed.text_at("files.{at}.name")
        if name != "pull" { line.add(" {name}") }
      }

      failures = @mill.lab.get("/pieces/{id}/failures")
      if failures.json_at("held") == "true" { line.add(" held") }
      if failures.contains("second choice") { line.add(" released") }
      line
    })
    .join(", ")
}

// This always uses the same idempotency key, so a second call is a retry.
pub fn ReadyMill.send(self, write: Write) -> Reply {
  keyed = @mill.with_key("once")
  match write {
    :add_slab => keyed.operator.post("/slabs", `{"id":"U","length":2}`)
    :roll => keyed.operator.post("/pieces/C/roll", `{"process":"shear","into":"D","length":20}`)
    :rewind => keyed.operator.post("/pieces/C/rewind", `{"process":"recoil","into":"D"}`)
    :treat => keyed.operator.post("/pieces/C/treat", `{"process":"anneal","into":"D"}`)
    :cut => keyed.try_cut("C", [("D", "4"), ("E", "6")])
    :deliver => keyed.try_deliver("C", "acme")
    :scrap => keyed.operator.post("/pieces/C/scrap", "")
    :undo => keyed.operator.post("/pieces/S/undo", "")
    :remove_slab => keyed.operator.delete("/slabs/T")
    :upload => Upload { piece: "C", name: "pull", to: "1" }.send(keyed.lab)
    :rename => keyed.try_rename("C", @file, "bend")
    :withdraw => keyed.lab.delete("/pieces/S/files/{@file}")
    :declare => keyed.metallurgist.put("/processes/recoil", `{"invalidates":["tensile"]}`)
    :release => keyed.try_release("C", @file, "second choice")
    :end_release => keyed.try_take_back("S", @file)
  }
}

// Puts things back as they were before the write, which got this reply.
pub fn ReadyMill.take_back(self, write: Write, reply: Reply) {
  match write {
    :add_slab => expect @mill.operator.delete("/slabs/U").status() == 204
    :roll | :rewind | :treat | :cut | :deliver | :scrap => {
      expect @mill.operator.post("/pieces/C/undo", "").status() == 204
    }
    :undo => @mill.rewind("S", "C")
    :remove_slab => @mill.add_slab("T", "1")
    :upload => expect @mill.lab.delete("/pieces/C/files/{reply.text_at("id")}").status() == 204
    :rename => @mill.rename("S", @file, "pull")
    :withdraw => _ = fail_and_release(@mill)
    :declare =>
      expect @mill.metallurgist.put("/processes/recoil", `{"invalidates":[]}`).status() == 200
    :release => expect @mill.try_take_back("C", @file).status() == 204
    :end_release => @mill.release("S", @file)
  }
}
