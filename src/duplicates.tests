// Uploads and renames that would make a copy of a stored file.
import error
import tasks
import server/attachments
import server/scenarios
import ./fraction { Fraction }
import ./renames
import ./state { Label }
import ./testing/fake_state { between, report_on, tx_by }
import ./testing/mill {
  add_account, files_of, refusal, restart_after_power_loss, with_customers, with_slab,
}
import ./testing/upload { Upload, acme_pull }
import ./uploads { NewFile }

with scenarios

test "a report that's sent again isn't stored again, so one withdrawal takes it from its customer" {
  with_slab(mill => {
    ann = add_account(mill.admin, "ann", "customer")
    other_lab = add_account(mill.admin, "other-lab", "lab")
    report = Upload { to: "2.5" }
    file = mill.upload(report)
    restart_after_power_loss()
    again = other_lab.post(Upload { to: "5/2" }.path(), report.contents, :form)
    expect refusal(again) == "409 duplicate_file" and again.text_at("message").contains(file)

    mill.deliver("S", "ann")
    expect files_of(ann, "S") == ["pull.txt 0..5/2"]
    expect ann.get("/pieces/S/files").text_at("files.0.id") == file
    expect mill.lab.delete("/pieces/S/files/{file}").status() == 204
    expect files_of(ann, "S").is_empty()
    afresh = report.send(mill.lab)
    expect afresh.status() == 201 and afresh.text_at("id") != file
  })
}

test "an upload that differs from a stored file in any one way is a new file" {
  with_slab(mill => {
    expect Upload {}.send(mill.lab).status() == 201
    mill.treat("S", "T", "shear")
    others = [
      Upload { name: "pull2.txt" },
      Upload { contents: "411 MPa" },
      Upload { kind: "chemistry" },
      Upload { to: "9" },
      Upload { piece: "T" },
    ]
    for other in others { expect other.send(mill.lab).status() == 201 }
    expect files_of(mill.lab, "T").size == 6
    expect Upload { from: "1" }.send(mill.lab).status() == 201
  })
}

test "any other reason to refuse an upload comes before its being a duplicate" {
  with_slab(mill => {
    under_way = Upload {}.begin(mill.lab)
    expect mill.operator.delete("/slabs/S").status() == 204
    mill.add_slab("S", "10")
    expect Upload {}.send(mill.lab).status() == 201
    expect refusal(under_way.finish()) == "409 piece_changed"
    expect refusal(Upload {}.send(mill.operator)) == "403 not_allowed"

    keyed = mill.with_key("k1").lab
    expect Upload { name: "pull2.txt" }.send(keyed).status() == 201
    expect refusal(Upload {}.send(keyed)) == "409 key_reused"
  })
}

test "when the same upload is under way twice, only one is stored" {
  with_slab(mill => {
    twins = [Upload {}.begin(mill.lab, "one"), Upload {}.begin(mill.lab, "other")]
    replies = simulate(only: [], () => tasks.map_index(2, i => twins[i].finish()))
    in_order = replies.sorted_by(reply => reply.status())
    expect in_order[0].status() == 201 and refusal(in_order[1]) == "409 duplicate_file"
    expect files_of(mill.lab, "S").size == 1
  })
}

test "a file that's sent again with another verdict is refused, until the first is withdrawn" {
  stored = each<Text?>(none, "pass")
  with_slab(mill => {
    first = Upload { ..acme_pull, verdict: stored }.send(mill.lab)
    verdicts: List<Text?> = [none, "pass", "fail"]
    for verdict in verdicts {
      reply = Upload { ..acme_pull, verdict }.send(mill.lab)
      if verdict == stored {
        expect refusal(reply) == "409 duplicate_file"
        continue
      }

      expect refusal(reply) == "409 verdict_differs"
      for words in [first.text_at("id"), stored else "none", "withdraw it first"] {
        expect reply.text_at("message").contains(words)
      }
    }

    expect mill.lab.get("/pieces/S/files").json_at("files") == "[{first.body}]"
    expect not mill.is_held("S")
    expect refusal(mill.try_release("S", first.text_at("id"))) == "409 not_failed"

    mill.withdraw("S", first.text_at("id"))
    failure = Upload { ..acme_pull, verdict: "fail" }.send(mill.lab)
    expect failure.text_at("verdict") == "fail"
    expect mill.is_held("S") and mill.untested("S").is_empty()

    // The same goes for either name of a renamed file.
    mill.rename("S", failure.text_at("id"), "pull.txt")
    for name in ["acme-pull.txt", "pull.txt"] {
      expect refusal(Upload { name, verdict: "fail" }.send(mill.lab)) == "409 duplicate_file"
      expect refusal(Upload { name }.send(mill.lab)) == "409 verdict_differs"
    }
  })
}

test "when a failure races with a copy that has no verdict, it's stored or the lab is told why not" {
  with_slab(mill => {
    twins = [Upload { verdict: "fail" }.begin(mill.lab, "one"), Upload {}.begin(mill.lab, "other")]
    replies = simulate(only: [], () => tasks.map_index(2, i => twins[i].finish()))
    in_order = replies.sorted_by(reply => reply.status())
    expect in_order[0].status() == 201 and refusal(in_order[1]) == "409 verdict_differs"
    expect mill.is_held("S") == (replies[0].status() == 201)
  })
}

test "an upload that's sent again after its file was renamed doesn't bring the old name back" {
  with_customers((mill, ann, _) => {
    under_way = acme_pull.begin(mill.lab)
    file = mill.upload(acme_pull)
    mill.deliver("S", "ann")
    for name in ["one.txt", "two.txt"] { mill.rename("S", file, name) }
    expect refusal(under_way.finish()) == "409 duplicate_file"
    restart_after_power_loss()
    again = acme_pull.send(mill.lab)
    expect refusal(again) == "409 duplicate_file" and again.text_at("message").contains(file)
    expect files_of(ann, "S") == ["two.txt 0..10"]

    mill.withdraw("S", file)
    expect files_of(ann, "S").is_empty()
    expect acme_pull.send(mill.lab).status() == 201
  })
}

test "an upload under a renamed file's name is a duplicate, for as long as it has that name" {
  with_slab(mill => {
    file = mill.upload(acme_pull)
    mill.rename("S", file, "pull.txt")
    again = Upload { name: "pull.txt" }.send(mill.lab)
    expect refusal(again) == "409 duplicate_file" and again.text_at("message").contains(file)

    mill.rename("S", file, "other.txt")
    expect Upload { name: "pull.txt" }.send(mill.lab).status() == 201
  })
}

test "a rename can't make a file a copy of another, which one withdrawal would leave behind" {
  verdict = each<Text?>(none, "pass", "fail")
  with_slab(mill => {
    file = mill.upload(acme_pull)
    twin = mill.upload(Upload { name: "one.txt", verdict })
    mill.rename("S", twin, "two.txt")
    for name in ["one.txt", "two.txt"] {
      reply = mill.try_rename("S", file, name)
      expect refusal(reply) == "409 duplicate_file" and reply.text_at("message").contains(twin)
    }

    expect files_of(mill.lab, "S") == ["acme-pull.txt 0..10", "two.txt 0..10"]
    mill.withdraw("S", twin)
    mill.rename("S", file, "two.txt")
  })
}

test "files that differ in any other way may be given the same name" {
  with_slab(mill => {
    expect Upload {}.send(mill.lab).status() == 201
    mill.treat("S", "T", "shear")
    others = [
      Upload { ..acme_pull, contents: "411 MPa" },
      Upload { ..acme_pull, kind: "chemistry" },
      Upload { ..acme_pull, from: "1" },
      Upload { ..acme_pull, to: "9" },
      Upload { ..acme_pull, piece: "T" },
    ]
    for other in others { mill.rename("T", mill.upload(other), "pull.txt") }
  })
}

test "when a rename races with an upload or a rename of a copy, only one gets the name" {
  is_upload = each(true, false)
  with_slab(mill => {
    file = mill.upload(acme_pull)
    twin = mill.upload(Upload { name: "twin.txt" })
    statuses = simulate(only: [], () => tasks.map_index(2, i => {
      if i == 0 { return mill.try_rename("S", file, "pull.txt").status() }
      if is_upload { return Upload { name: "pull.txt" }.send(mill.lab).status() }
      mill.try_rename("S", twin, "pull.txt").status()
    }))

    expect statuses == [200, 409] or statuses == [409, if is_upload { 201 } else { 200 }]
    expect files_of(mill.lab, "S").count(line => line == "pull.txt 0..10") == 1
  })
}

// The rest start from reports that the routes would take too long to store, or now refuse to.

fn scan_at(position: Int) -> NewFile {
  NewFile { name: "scan", kind: "tensile", from: Fraction(position), to: Fraction(position + 1) }
}

// The slab S has the same scan at each of these positions. Each file's id is its place in the list.
fn scanned_at(positions: [Int]) -> State {
  var state = fake_state.with_slab(100_000)
  for number, position in positions {
    state.reports.insert(("S", "{number}"), report_on("S", between(position, position + 1)))
  }

  state
}

fn add_scan(edit state: State, position: Int) {
  var tx = tx_by(:lab)
  (serial, file) = (state.piece("S").serial, attachments.fake_file("410 MPa"))
  _ = uploads.add_report(edit state, edit tx, "S", serial, scan_at(position), "text/plain", file)
}

test "duplicates that are already stored may stay, and each bars the upload until it's withdrawn" {
  var state = scanned_at([7, 7, 7])
  for id in ["0", "1", "2"] {
    key = ("S", copy id)
    expect state.reports.get(key) is some(report) and not state.reports.has_conflict(key, report)
    expect add_scan(edit state, 7) fails CopyRefusal.duplicate_file(stored) and stored.id == id
    state.reports.remove(key)
  }

  add_scan(edit state, 7)
}

fn rename_scan(edit state: State, id: Str, name: Label) {
  _ = renames.rename_report(edit state, tx_by(:lab), "S", id, name)
}

test "duplicates that are already stored may keep their name, or be renamed apart" {
  var state = scanned_at([7, 7])
  before = copy state
  rename_scan(edit state, "1", "scan")
  expect state.reports.get(("S", "1")) == before.reports.get(("S", "1"))

  rename_scan(edit state, "1", "copy")
  for (id, name, twin) in [("0", "copy", "1"), ("1", "scan", "0")] {
    expect rename_scan(edit state, id, name) fails CopyRefusal.duplicate_file(stored)
      and stored.id == twin
  }
}

test "a duplicate is found without a search, and refused only if its slab has room" {
  set_time_limit(2m)
  var state = scanned_at(List.filled_by(99_999, position => position))
  last = state.reports.get(("S", "99998")) else panic("it was just stored")

  // A test counts CPU time in steps, so this doesn't depend on the machine.
  tasks.isolated(limits: tasks.Limits { cpu: :total(1ms) }, () => {
    expect find(state, last)?.id == "99998"
    expect find(state, Report { ..last, uploaded_name: "another" }) is none
  })

  expect add_scan(edit state, 7) fails CopyRefusal.duplicate_file(stored) and stored.id == "7"
  add_scan(edit state, 99_999)
  expect add_scan(edit state, 7) fails error.Error { status: 507, .. }
}
