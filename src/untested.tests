// Which lengths still need a test.
import random
import tasks
import server/scenarios
import ./testing/fake_state { between, cut_evenly, record, report_on }
import ./testing/mill { add_account, refusal, with_mill, with_slab }
import ./testing/upload { Upload }

with scenarios

test "a metallurgist sees which lengths still need a test" {
  with_mill(mill => {
    mill.add_slab("S", "9")
    _ = mill.upload(Upload { name: "heat", kind: "chemistry", to: "9" })
    _ = mill.upload(Upload { name: "pull", from: "1", to: "3" })
    _ = mill.upload(Upload { name: "spot", from: "5", to: "5" })
    mill.roll("S", "H", "90")
    mill.rewind("H", "C")
    expect mill.untested("C") == ["tensile 0..60", "tensile 80..90"]

    mill.anneal("C", "D")
    expect mill.untested("D") == ["tensile 0..90"]
    _ = mill.upload(Upload { piece: "D", name: "again", to: "90" })
    expect mill.untested("D").is_empty()
    expect mill.metallurgist.get("/pieces/D/untested?kind=micro").json_at("untested")
      == `[{"kind":"micro","from":"0","to":"90"}]`
    expect refusal(mill.metallurgist.get("/pieces/D/untested?kind=x")) == "422 unknown_kind"
  })
}

test "the worklist leaves out pieces that are tested, used up or scrapped" {
  with_mill(mill => {
    acme = add_account(mill.admin, "acme", "customer")
    mill.add_slab("S", "10")
    _ = mill.upload(Upload { name: "heat", kind: "chemistry" })
    _ = mill.upload(Upload { name: "pull", to: "4" })
    mill.cut("S", [("tested", "3"), ("partly", "3"), ("sent", "3"), ("crop", "1")])
    mill.deliver("sent", "acme")
    expect mill.operator.post("/pieces/crop/scrap", "").status() == 204

    expect mill.metallurgist.get("/untested").json_at("pieces")
      == `[{"id":"partly","untested":[{"kind":"tensile","from":"1","to":"3"}]}]`
    expect mill.metallurgist.get("/untested?status=delivered").json_at("pieces")
      == `[{"id":"sent","untested":[{"kind":"tensile","from":"0","to":"3"}]}]`
    expect acme.get("/untested").status() == 403
      and acme.get("/pieces/sent/untested").status() == 403
  })
}

test "a page of the worklist may be empty and still have a next" {
  with_slab(mill => {
    _ = mill.upload(Upload { to: "4" })
    mill.cut("S", [("A", "4"), ("B", "6")])
    first = mill.metallurgist.get("/untested?limit=1")
    expect first.int_at("pieces.size") == 0
    expect mill.metallurgist.get("/untested?limit=1&cursor={first.text_at("next")}").body
      == `{"pieces":[{"id":"B","untested":[{"kind":"tensile","from":"0","to":"6"}]}]}`
  })
}

// The last test starts from steel that the routes would take too long to store.

const kinds: List<Text> = ["chemistry", "tensile"]
const file_count = 2_000
const sheet_count = 200

// How the files lie on a slab.
type Layout = side_by_side | apart | overlapping | whole_length | spots

fn Layout.span(self, number: Int, count: Int, edit rng: random.Rng) -> Span {
  (from, to) = match self {
    :side_by_side => (2 * number, 2 * number + 2)
    :apart => (2 * number, 2 * number + 1)
    :overlapping => (rng.below(2 * count + 1), rng.below(2 * count + 1))
    :whole_length => (0, 2 * count)
    :spots => (2 * number, 2 * number)
  }

  between(from, to)
}

// The slab is wound, cut into coils and then into sheets, some of which are wound again. Its files
// are against any of the pieces that were as long as it.
fn add_steel(edit state: State, edit rng: random.Rng, slab: Name, layout: Layout, share: Int) {
  (files, sheets, coils) = (file_count / share, sheet_count / share, [1, 2, 5][rng.below(3)])
  fake_state.add_slab(edit state, slab, 2 * files)
  record(edit state, slab, "cold", :rewind, ["{slab}-wound"])
  tested: List<Text> = [slab, "{slab}-wound"]
  for number in 0..files {
    on_slab = layout.span(number, files, edit rng)
    report = report_on(tested[rng.below(2)], on_slab, kinds[rng.below(2)])
    state.reports.insert((slab, "{rng.below(1_000)}-{number}"), report)
  }

  coil_ids = List.filled_by<Name>(coils, coil => "{slab}-coil-{coil}")
  cut_evenly(edit state, tested[1], coil_ids, 2 * files / coils)
  for coil in coil_ids {
    // These ids mix the slabs together on a page.
    ids = List.filled_by<Name>(sheets / coils, sheet => "{sheet}-{coil}")
    cut_evenly(edit state, coil, ids, 2 * files / sheets)
    for id in ids {
      if rng.below(2) == 0 { record(edit state, id, "cold", :rewind, ["{id}-wound"]) }
    }
  }
}

test "a page's work grows with its files and its pieces, and not with their product" (seed: u64) {
  set_time_limit(2m)
  layout = each(Layout.all)
  var rng = random.new(seed), state = fake_state.opened()
  slabs = [1, 2, 4][rng.below(3)]
  for slab in 0..slabs { add_steel(edit state, edit rng, "S{slab}", layout, slabs) }

  // A test counts CPU time in steps, so this doesn't depend on the machine. One pass over the files
  // takes under a quarter of it.
  page = tasks.isolated(limits: tasks.Limits { cpu: :total(100ms) }, () => {
    worklist(state, :in_stock, kinds, Paging { limit: sheet_count })
  })

  expect page.next is none
}
