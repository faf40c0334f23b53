// Renaming a file. duplicates.tests has the renames that would make a copy.
import tasks
import server/scenarios { wait }
import ./testing/mill { files_of, refusal, restart_after_power_loss, with_customers, with_slab }
import ./testing/upload { Upload, acme_pull }

with scenarios

test "a renamed file has only its new name, through every piece that it applies to" {
  with_customers((mill, ann, bob) => {
    file = mill.upload(Upload { ..acme_pull, from: "2", to: "6" })
    mill.cut("S", [("A", "4"), ("B", "6")])
    mill.deliver("A", "ann")
    mill.deliver("B", "bob")
    owners = [(ann, "A"), (bob, "B")]
    lists = owners.map(((owner, id)) => owner.get("/pieces/{id}/files").body)

    wait(1h)
    reply = mill.try_rename("B", file, "pull.txt")
    expect reply.status() == 200 and reply.text_at("id") == file
    expect reply.body == bob.get("/pieces/B/files").json_at("files.0")
    expect files_of(ann, "A") == ["pull.txt 2..4"] and files_of(bob, "B") == ["pull.txt 0..2"]
    for at, (owner, id) in owners {
      (list, download) = (owner.get("/pieces/{id}/files"), owner.get("/pieces/{id}/files/{file}"))
      expect list.body == lists[at].replace("acme-pull.txt", "pull.txt")
      expect download.body == "410 MPa" and download.header("content-type") == "text/plain"
      expect download.header("content-disposition").contains(`filename="pull.txt"`)
      expect download.header("cache-control").contains("no-store")
      expect not list.contains("acme") and not download.contains("acme")
    }
  })
}

test "a renamed failure keeps its releases, and holds the same steel" {
  with_customers((mill, _, _) => {
    file = mill.upload(Upload { ..acme_pull, verdict: "fail" })
    mill.cut("S", [("A", "4"), ("B", "6")])
    mill.release("A", file)
    paths: List<Text> = ["/pieces/A/failures", "/pieces/B/failures"]
    failures = paths.map(path => mill.lab.get(path).body)

    mill.rename("S", file, "pull.txt")
    expect paths.map(path => mill.lab.get(path).body) == failures
    expect mill.held_stock() == ["B"]
    mill.deliver("A", "ann")
    expect refusal(mill.try_deliver("B", "bob")) == "409 on_hold"
  })
}

test "a file keeps its place and what it covers, however often it's renamed" {
  with_slab(mill => {
    file = mill.upload(Upload { ..acme_pull, to: "4" })
    _ = mill.upload(Upload { name: "b.txt", from: "4", to: "8" })
    for _ in 0..2 { mill.rename("S", file, "z.txt") }
    expect files_of(mill.lab, "S") == ["z.txt 0..4", "b.txt 4..8"]
    expect mill.untested("S") == ["tensile 8..10"]

    mill.rename("S", file, "Prüfung 1.txt")
    restart_after_power_loss()
    expect files_of(mill.lab, "S") == ["Prüfung 1.txt 0..4", "b.txt 4..8"]
    download = mill.lab.get("/pieces/S/files/{file}")
    expect download.body == "410 MPa"
    expect download.header("content-disposition").contains("Pr%C3%BCfung%201.txt")

    mill.rename("S", file, "acme-pull.txt")
    expect files_of(mill.lab, "S") == ["acme-pull.txt 0..4", "b.txt 4..8"]
  })
}

test "a file is renamed only through a piece that it applies to" {
  with_slab(mill => {
    file = mill.upload(Upload { ..acme_pull, to: "4" })
    mill.cut("S", [("A", "4"), ("B", "6")])
    mill.anneal("A", "T")
    for id in ["B", "T", "nothing"] { expect mill.try_rename(id, file, "pull.txt").status() == 404 }
    expect files_of(mill.lab, "A") == ["acme-pull.txt 0..4"]

    mill.rename("A", file, "pull.txt")
    mill.withdraw("A", file)
    expect mill.try_rename("A", file, "pull.txt").status() == 404
  })
}

test "a rename takes just a name, of 1 to 255 bytes" {
  with_customers((mill, ann, _) => {
    file = mill.upload(acme_pull)
    mill.deliver("S", "ann")
    path = "/pieces/S/files/{file}/name"
    for body in ["", `{}`, `{"name":null}`, `{"name":7}`, `{"name":"a","verdict":"pass"}`] {
      expect mill.lab.put(path, body).status() == 400
    }

    for name in ["", "é".repeat(128)] { expect mill.try_rename("S", file, name).status() == 400 }
    expect files_of(ann, "S") == ["acme-pull.txt 0..10"]
    mill.rename("S", file, "x".repeat(255))
  })
}

test "a name can be whatever an upload's can, and is downloaded alike" {
  name = each("a\r\nx-forged: 1", `"; filename="b`, "../a\\b", " ", "\u{0}", "%41.txt")
  with_slab(mill => {
    uploaded = mill.upload(Upload { name: name.percent_encode(), to: "4" })
    renamed = mill.upload(acme_pull)
    mill.rename("S", renamed, name)
    expect mill.lab.get("/pieces/S/files/{renamed}").header("content-disposition")
      == mill.lab.get("/pieces/S/files/{uploaded}").header("content-disposition")
  })
}

test "a rename that races with a withdrawal doesn't bring the file back" {
  with_slab(mill => {
    file = mill.upload(acme_pull)
    statuses = simulate(only: [], () => tasks.map_index(2, i => {
      if i == 0 { return mill.try_rename("S", file, "pull.txt").status() }
      mill.lab.delete("/pieces/S/files/{file}").status()
    }))

    expect statuses == [200, 204] or statuses == [404, 204]
    expect files_of(mill.lab, "S").is_empty()
  })
}

test "once any of several renames is accepted, a customer never sees the old name" {
  with_customers((mill, ann, _) => {
    file = mill.upload(acme_pull)
    mill.deliver("S", "ann")
    _ = simulate(only: [], () => tasks.map_index(2, i => {
      mill.rename("S", file, "{i}.txt")
      for path in ["/pieces/S/files", "/pieces/S/files/{file}"] {
        reply = ann.get(path)
        expect reply.status() == 200 and not reply.contains("acme")
      }
    }))

    expect files_of(ann, "S") == ["0.txt 0..10"] or files_of(ann, "S") == ["1.txt 0..10"]
  })
}
