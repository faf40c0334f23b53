// Listing and downloading a piece's files.
import random
import server/scenarios { Reply, TestClient }
import ./testing/mill { add_account, files_of, with_customers, with_mill, with_slab }
import ./testing/upload { Upload, acme_pull }

with scenarios

test "files follow the steel to each customer, who can download no others" {
  with_mill(mill => {
    acme = add_account(mill.admin, "acme", "customer")
    bolt = add_account(mill.admin, "bolt", "customer")
    mill.add_slab("S", "9")
    heat = mill.upload(Upload { name: "heat", kind: "chemistry", to: "9", contents: "C 0.08%" })
    as_cast = mill.upload(Upload { name: "as-cast", to: "9", contents: "350 MPa" })
    mill.roll("S", "H", "1000", process: "anneal")
    mill.rewind("H", "C")
    mill.cut("C", [("A", "400"), ("B", "600")])
    mill.deliver("A", "acme")
    mill.deliver("B", "bolt")

    // These come in after the pieces that they were taken from are gone.
    head = mill.upload(Upload { name: "head", kind: "chemistry", to: "3", contents: "C 0.11%" })
    _ = mill.upload(Upload { piece: "H", name: "pull", from: "550", to: "650" })
    _ = mill.upload(Upload { piece: "H", name: "grain", kind: "micro", from: "990.5", to: "990.5" })

    expect files_of(acme, "A") == ["heat 0..400", "pull 350..400", "grain 19/2..19/2"]
    expect files_of(bolt, "B") == ["heat 0..600", "head 800/3..600", "pull 0..50"]
    expect bolt.get("/pieces/B/files/{head}").body == "C 0.11%"
    expect mill.metallurgist.get("/pieces/S/files/{as_cast}").body == "350 MPa"

    mill.add_slab("T", "9")
    other_slab = mill.upload(Upload { piece: "T", name: "other", kind: "chemistry", to: "9" })
    missing = acme.get("/pieces/nothing/files")
    hidden = [
      "A/files/{head}",
      "A/files/{as_cast}",
      "A/files/{other_slab}",
      "B/files",
      "B/files/{heat}",
      "S/files/{heat}",
    ]
    for path in hidden {
      reply = acme.get("/pieces/{path}")
      expect reply.status() == 404 and reply.body == missing.body
    }
  })
}

test "a piece's files come in pages" {
  with_mill(mill => {
    mill.add_slab("S", "9")
    for i, at in ["1", "8", "2", "8", "3", "8"] {
      _ = mill.upload(Upload { name: "{i}", kind: "micro", from: at, to: at })
    }

    mill.cut("S", [("A", "5"), ("B", "4")])
    first = mill.lab.get("/pieces/A/files?limit=2")
    expect first.text_at("files.0.name") == "0" and first.text_at("files.1.name") == "2"
    second = mill.lab.get("/pieces/A/files?limit=1&cursor={first.text_at("next")}")
    expect second.text_at("files.0.name") == "4" and not second.contains("next")
  })
}

test "a file with no media type is downloaded as bytes, and HTML as plain text" {
  with_slab(mill => {
    untyped = Upload {}.begin(mill.lab).finish().text_at("id")
    expect mill.lab.get("/pieces/S/files/{untyped}").header("content-type")
      == "application/octet-stream"

    page = Upload { name: "pull.html", contents: "<p>410 MPa</p>" }
    file = page.send_as(mill.lab, "text/html; charset=utf-8").text_at("id")
    download = mill.lab.get("/pieces/S/files/{file}")
    expect download.header("content-type") == "text/plain; charset=utf-8"
    expect download.body == page.contents
  })
}

// Downloads a file whole, by HEAD, and from where an earlier download stopped.
fn each_download(customer: TestClient, path: Str) -> List<Reply> {
  whole = customer.get(path)
  resuming = customer.with_header("range", "bytes=4-").with_header("if-range", whole.header("etag"))
  (head, rest) = (customer.call("HEAD", path, ""), resuming.get(path))
  expect whole.body == "410 MPa" and head.status() == 200
  expect rest.status() == 206 and rest.body == "MPa"
  [whole, head, rest]
}

test "a download doesn't show an old name that was in its upload's media type" {
  (sent, shown) = each(
    (`text/plain; charset=iso-8859-1; name="acme-pull.txt"`, "text/plain; charset=iso-8859-1"),
    (`text/plain; filename="acme-pull.txt"`, "text/plain"),
  )

  with_customers((mill, _, bob) => {
    file = acme_pull.send_as(mill.lab, sent).text_at("id")
    mill.deliver("S", "bob")
    mill.rename("S", file, "pull.txt")
    for reply in each_download(bob, "/pieces/S/files/{file}") {
      expect reply.header("content-type") == shown and not reply.contains("acme")
    }
  })
}

// Ways in which a client may put a name in a media type, some of which look like a charset.
const naming_parameters: List<Text> = [
  "name=acme.txt",
  `FileName="acme pull.txt"`,
  "name*=UTF-8''acme.txt",
  "x-charset=acme",
  "charset-of=acme",
  `name="a; charset=acme"`,
  `name="a\"; charset=acme; \\"`,
  `name=5"-acme.txt`,
  "acme.txt",
  "",
]

test "whatever a file was uploaded as, it's downloaded with just its media type and charset" {
  var rng = random.new(u64(each(0..5)))
  with_customers((mill, ann, _) => {
    mill.deliver("S", "ann")
    for number in 0..30 {
      media_type = ["text/plain", "application/pdf", "image/svg+xml"][rng.below(3)]
      var parameters = List.filled_by(rng.below(4), _ => {
        copy naming_parameters[rng.below(naming_parameters.size)]
      })

      var shown = copy media_type
      if rng.below(3) > 0 {
        charset = ["charset=utf-8", `charset="Shift_JIS"`, "CHARSET=ISO-8859-1"][rng.below(3)]
        shown.add("; {charset}")
        tail = ["", " ", " (acme.txt)", ", name=acme.txt", "; charset=acme"][rng.below(5)]
        parameters.insert(rng.below(parameters.size + 1), "{charset}{tail}")
      }

      sent = ([copy media_type] + parameters).join([";", "; ", " ;\t"][rng.below(3)])
      file = Upload { name: "acme-{number}.txt" }.send_as(mill.lab, sent).text_at("id")
      mill.rename("S", file, "{number}.txt")
      for reply in each_download(ann, "/pieces/S/files/{file}") {
        expect reply.header("content-type") == shown and not reply.contains("acme")
      }
    }
  })
}
