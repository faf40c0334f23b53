// Who may do what, and what a customer can learn of other people's steel.
import json
import server/access_test { Customer }
import server/request_search
import server/scenarios { Reply, anonymous }
import server/two_worlds
import ./main { with_server }
import ./testing/mill {
  Mill, add_account, files_of, log_in, open_mill, refusal, with_customers, with_mill,
}
import ./testing/upload { Upload, acme_pull }

with scenarios

test "nobody but an operator records what happens to steel" {
  role = each("lab", "metallurgist", "customer")
  with_mill(mill => {
    other = add_account(mill.admin, "other", role)
    mill.add_slab("S", "10")
    steps = [
      ("roll", `{"process":"shear","into":"A","length":20}`),
      ("rewind", `{"process":"shear","into":"A"}`),
      ("treat", `{"process":"shear","into":"A"}`),
      ("cut", `{"process":"shear","into":[{"id":"A","length":4},{"id":"B","length":6}]}`),
      ("deliver", `{"customer":"other"}`),
      ("scrap", ""),
      ("undo", ""),
    ]
    for (step, body) in steps {
      expect refusal(other.post("/pieces/S/{step}", body)) == "403 not_allowed"
      expect refusal(mill.admin.post("/pieces/S/{step}", body)) == "403 not_allowed"
    }
  })
}

test "nobody but a metallurgist releases a file, and nobody but staff sees holds" {
  with_customers((mill, ann, _) => {
    file = mill.fail_test("S", "F", "0", "4")
    mill.cut("S", [("A", "4"), ("B", "6")])
    mill.deliver("B", "ann")
    for other in [mill.operator, mill.lab, mill.admin, ann] {
      expect other.put("/pieces/A/releases/{file}", `{"reason":"mine"}`).status() == 403
      expect other.delete("/pieces/A/releases/{file}").status() == 403
    }

    for path in ["/holds", "/pieces/B/failures"] {
      expect ann.get(path).status() == 403 and mill.admin.get(path).status() == 403
    }

    expect mill.is_held("A")
  })
}

test "nobody but the lab renames a file" {
  with_customers((mill, ann, bob) => {
    file = mill.upload(acme_pull)
    mill.deliver("S", "ann")
    path = "/pieces/S/files/{file}/name"
    for other in [mill.operator, mill.metallurgist, mill.admin, ann, bob] {
      for body in [`{"name":"pull.txt"}`, `{}`] { expect other.put(path, body).status() == 403 }
    }

    expect files_of(ann, "S") == ["acme-pull.txt 0..10"]
  })
}

test "a file's entry doesn't tell a customer where it was uploaded, or by whom" {
  with_mill(mill => {
    acme = add_account(mill.admin, "acme", "customer")
    mill.add_slab("S", "9")
    upload = Upload { name: "heat", kind: "chemistry", from: "1", to: "8" }.send(mill.lab)
    mill.cut("S", [("A", "3"), ("B", "4"), ("C", "2")])
    mill.deliver("B", "acme")
    entry = json.object()
      .put("id", upload.text_at("id"))
      .put("name", "heat")
      .put("kind", "chemistry")
      .put("from", "0")
      .put("to", "4")
      .put("size", "410 MPa".size)
      .put("sha256", upload.text_at("sha256"))
      .put("uploaded_at", upload.text_at("uploaded_at"))
    expect acme.get("/pieces/B/files").body == "\{\"files\":[{entry.finish()}]}"
  })
}

// Things that happen to or beside acme's pieces, A and C, and that acme has no right to know of.
type Secret =
  | file_on_other_piece
  | last_file_on_the_slab
  | file_that_touches_both_ends
  | spot_just_past_the_end
  | invalidated_file
  | rename
  | withdrawal
  | delivery
  | cut_and_delivery
  | release

fn make_secret(mill: Mill, secret: Secret, bolts_file: Str, heat: Str) -> Reply {
  file = Upload { name: "secret", kind: "chemistry", contents: "results of secret" }
  match secret {
    :file_on_other_piece | :last_file_on_the_slab =>
      Upload { ..file, piece: "B", to: "3" }.send(mill.lab)
    :file_that_touches_both_ends => Upload { ..file, from: "3", to: "6" }.send(mill.lab)
    :spot_just_past_the_end =>
      Upload { ..file, piece: "T", from: "3.001", to: "3.001" }.send(mill.lab)
    :invalidated_file => Upload { ..file, kind: "tensile", to: "12" }.send(mill.lab)
    :rename => mill.try_rename("B", bolts_file, "secret")
    :withdrawal => mill.lab.delete("/pieces/B/files/{bolts_file}")
    :delivery => mill.try_deliver("D", "bolt")
    :cut_and_delivery => {
      mill.cut("D", [("A2", "1"), ("C2", "2")])
      mill.deliver("A2", "bolt")
      mill.try_deliver("C2", "bolt")
    }
    :release => {
      mill.release("A", heat)
      mill.try_release("S", heat)
    }
  }
}

test "a customer's replies are the same whatever happens to other steel, or is released" {
  set_time_limit(5m)
  secret = each(Secret.all)
  two_worlds.run(with_server, worlds => {
    mill = open_mill()
    acme = add_account(mill.admin, "acme", "customer")
    _ = add_account(mill.admin, "bolt", "customer")
    mill.add_slab("S", "12")
    mill.anneal("S", "T")
    mill.cut("T", [("A", "3"), ("B", "3"), ("C", "3"), ("D", "3")])
    for (id, customer) in [("A", "acme"), ("B", "bolt"), ("C", "acme")] {
      mill.deliver(id, customer)
    }

    bolts_file = mill.upload(Upload { piece: "B", name: "pull", to: "3", contents: "395 MPa" })
    verdict = if secret is :release { "fail" } else { "pass" }
    heat = Upload { name: "heat", kind: "chemistry", to: "12", verdict }
    first = mill.upload(heat)
    _ = worlds.secretly(
      owner: mill.lab,
      outsiders: [acme, anonymous()],
      () => make_secret(mill, secret, bolts_file, first),
    )

    // This puts a secret file between two of A's. Without it, only the secret follows a full page.
    if secret is not :last_file_on_the_slab {
      _ = mill.upload(Upload { piece: "A", name: "bend", to: "1", contents: "no cracks" })
    }

    for id in ["A", "C"] {
      pages = ["limit=1", "limit=2", "limit=1&cursor={first}", "limit=1&cursor={bolts_file}"]
      worlds.also_get(pages.map(page => "/pieces/{id}/files?{page}"))
    }

    cursor = acme.get("/me/pieces?limit=1").text_at("next")
    worlds.also_get(["/me/pieces?limit=2", "/me/pieces?limit=1&cursor={cursor}"])
  })
}

fn with_open_mill(scene: fn()) { with_mill(_ => scene()) }

// The next two tests find each route by themselves, and copy the requests that are sent here.
fn set_up_customer(name: Str) -> Customer {
  mill = Mill.signed_in()
  (customer, spare) = (add_account(mill.admin, name, "customer"), log_in(name))
  mill.add_slab("{name}-slab", "10")
  failed = mill.fail_test("{name}-slab", "{name}-melt", "5", "7", kind: "chemistry")
  mill.release("{name}-slab", failed, "{name} agreed")
  mill.add_slab("{name}-typo", "1")
  expect mill.operator.delete("/slabs/{name}-typo").status() == 204
  mill.roll("{name}-slab", "{name}-strip", "100")
  mill.rewind("{name}-strip", "{name}-coil")
  mill.anneal("{name}-coil", "{name}-soft")
  mill.cut("{name}-soft", [("{name}-sent", "40"), ("{name}-kept", "60")])
  heat = Upload { piece: "{name}-sent", name: "{name}-heat", kind: "chemistry" }
  file = mill.upload(Upload { ..heat, contents: "results of {name}-heat" })
  mill.deliver("{name}-sent", name)
  mill.rename("{name}-sent", file, "{name}-analysis")
  expect customer.get("/pieces/{name}-sent/files/{file}").status() == 200

  Customer {
    people: [customer],
    leavers: [(spare, spare.new_request("POST", "/logout", ""))],
    staff: [mill.admin, mill.operator, mill.lab, mill.metallurgist],
    staff_only: [
      "/accounts/*",
      "/catalog",
      "/holds",
      "/kinds/*",
      "/processes/*",
      "/slabs/*",
      "/untested",
      "GET /pieces",
      "GET /pieces/:id",
      "GET /pieces/:id/failures",
      "GET /pieces/:id/untested",
      "POST PUT DELETE /pieces/*",
    ],
    refused: [
      (mill.operator, "PUT /kinds/*"),
      (mill.lab, "PUT /processes/*"),
      (mill.lab, "POST /pieces/* except /pieces/:id/files"),
      (mill.operator, "/pieces/:id/releases/*"),
      (mill.lab, "/pieces/:id/releases/*"),
      (mill.operator, "PUT /pieces/:id/files/*"),
      (mill.metallurgist, "PUT /pieces/:id/files/*"),
      (mill.metallurgist, "POST DELETE /pieces/* except /pieces/:id/releases/*"),
      (mill.metallurgist, "/slabs/*"),
      (mill.metallurgist, "/accounts/*"),
    ],
  }
}

test "each route keeps customers apart" {
  set_time_limit(5m)
  access_test.run(with_open_mill, set_up_customer)
}

test "no sequence of requests breaks a rule" (seed: request_search.Seed) {
  set_time_limit(5m)
  request_search.run(with_open_mill, seed, set_up_customer)
}
