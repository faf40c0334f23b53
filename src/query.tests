// Names in a query that an upload or a list doesn't take.
import server/scenarios { Reply, anonymous, served_routes }
import ./testing/mill { files_of, refusal, with_customers }
import ./testing/upload { Upload, acme_pull }

with scenarios

fn expect_bad_name(reply: Reply, name: Str) {
  expect refusal(reply) == "400 bad_request" and reply.text_at("message").contains(name)
}

test "an upload with a misspelled verdict is refused, and not stored without one" {
  with_customers((mill, _, _) => {
    for (extra, name) in [
      ("Verdict=fail", "Verdict"),
      ("verdit=fail", "verdit"),
      ("verdict=fail&note=x", "note"),
    ] {
      path = "{acme_pull.path()}&{extra}"
      expect_bad_name(mill.lab.post(path, "410 MPa", :text), name)
      expect mill.operator.post(path, "410 MPa", :text).status() == 403
    }

    expect files_of(mill.lab, "S").is_empty()
    expect Upload { ..acme_pull, verdict: "fail" }.send(mill.lab).status() == 201
    expect refusal(mill.try_deliver("S", "ann")) == "409 on_hold"
  })
}

test "a list with a misspelled query is refused, and not taken for another list" {
  with_customers((mill, ann, bob) => {
    mill.deliver("S", "ann")
    _ = mill.fail_test("S", "F", "0", "10")
    (misspelled, right) = ("/holds?stat=delivered", "/holds?status=delivered&limit=1")
    expect_bad_name(mill.metallurgist.get(misspelled), "stat")
    expect mill.metallurgist.get(right).text_at("pieces.0.id") == "S"
    expect ann.get(misspelled).status() == 403 and ann.get(right).status() == 403

    expect_bad_name(ann.get("/pieces/S/files?kind=tensile"), "kind")
    expect ann.get("/pieces/S/files").status() == 200
    hidden = bob.get("/pieces/S/files?kind=tensile")
    missing = bob.get("/pieces/nothing/files?kind=tensile")
    expect hidden.status() == missing.status() and hidden.body == missing.body
  })
}

test "other routes ignore their query, and a list's 400 comes before a 404" {
  with_customers((mill, ann, _) => {
    file = mill.upload(acme_pull)
    for path in ["/pieces/S/files/{file}", "/pieces/S"] {
      expect mill.lab.get("{path}?note=x").status() == 200
    }

    expect mill.operator.post("/pieces/S/scrap?note=x", "").status() == 204
    expect mill.lab.get("/pieces/none/failures").status() == 404
    expect mill.lab.get("/pieces/none/failures?note=x").status() == 400

    // A 403 comes before an unknown name's 400, but after a bad value's.
    expect ann.get("/holds?note=x").status() == 403 and ann.get("/holds?limit=0").status() == 400
  })
}

// A query with every name that the route takes, or none if it's neither an upload nor a list. A GET
// counts as a list unless it's named here, so a new one can't be forgotten.
table full_query(method: Str, pattern: Str) -> Str? {
  "POST" | "/pieces/:id/files"          => "name=a&kind=tensile&from=0&to=1&verdict=fail"
  "GET"  | "/catalog"                   => ""
  "GET"  | "/holds"                     => "cursor=&limit=1&status=delivered"
  "GET"  | "/untested"                  => "cursor=&limit=1&status=delivered&kind=tensile"
  "GET"  | "/pieces/:id/untested"       => "kind=tensile"
  "GET"  | "/healthz" or "/pieces/:id"  => none
  "GET"  | "/pieces/:id/files/:file_id" => none
  "GET"  | _                            => "cursor=&limit=1"
  _      | _                            => none
}

test "no upload or list ignores a name in its query, or lets one hide a 401 or a 403" {
  set_time_limit(2m)
  any_route_takes = ["name", "kind", "from", "to", "verdict", "cursor", "limit", "status"]
  with_customers((mill, ann, _) => {
    mill.deliver("S", "ann")
    for (method, pattern) in served_routes() {
      query = full_query(method, pattern) else continue
      path = "{pattern.replace(":id", "S")}?"
      body = if method == "POST" { "410 MPa" } else { "" }
      for name in any_route_takes[..] + ["note", "verdict[]", "limit ", "prüfung"] {
        if query.contains("{name}=") {
          // It's spelled wrongly, in place of the right name, even one that's needed.
          misspelled = query.replace("{name}=", "{name.upper_ascii()}=")
          expect_bad_name(mill.lab.call(method, path + misspelled, body), name.upper_ascii())
          continue
        }

        for extra in ["{name.percent_encode()}=1", name.percent_encode()] {
          expect_bad_name(mill.lab.call(method, "{path}{extra}&{query}", body), name)
        }
      }

      several = mill.lab.call(method, "{path}{query}&first=1&limit=0&second=2", body)
      for name in ["first", "second"] { expect_bad_name(several, name) }
      if method == "POST" { expect files_of(mill.lab, "S").is_empty() }

      for caller in [anonymous(), ann, mill.admin, mill.operator, mill.lab] {
        usual = caller.call(method, path + query, body).status()
        expect usual != 400
        expect caller.call(method, "{path}{query}&note=x", body).status()
          == if usual is 401 | 403 { usual } else { 400 }
      }
    }
  })
}
