// Crashes, disk faults, and requests that are sent again under an idempotency key.
import tasks
import server/scenarios { Reply, wait }
import ./main { with_server }
import ./testing/mill { Mill, files_of, refusal, restart_after_power_loss, with_mill, with_slab }
import ./testing/upload { Upload, acme_pull }
import ./testing/writes { ReadyMill, Write, summary_at_first }

with scenarios

test "only a retry with the same key, within a day, gets a stored file's first reply" {
  with_slab(mill => {
    keyed = mill.with_key("k1").lab
    (first, retry) = (Upload {}.send(keyed), Upload {}.send(keyed))
    expect first.status() == 201 and retry.status() == 201 and retry.body == first.body
    expect refusal(Upload {}.send(mill.with_key("k2").lab)) == "409 duplicate_file"

    wait(48h, jumps: 2)
    later = Mill.signed_in()
    expect refusal(Upload {}.send(later.with_key("k1").lab)) == "409 duplicate_file"
    expect files_of(later.lab, "S").size == 1
    expect later.lab.get("/pieces/S/files").text_at("files.0.id") == first.text_at("id")
  })
}

test "a refusal isn't remembered under its key" {
  with_slab(mill => {
    file = mill.upload(Upload {})
    keyed = mill.with_key("k1").lab
    expect refusal(Upload {}.send(keyed)) == "409 duplicate_file"
    expect mill.lab.delete("/pieces/S/files/{file}").status() == 204
    expect Upload {}.send(keyed).status() == 201
  })
}

test "a retry of an upload gets its first reply, even once its piece is gone or replaced" {
  with_slab(mill => {
    keyed = mill.with_key("k1").lab
    first = Upload {}.send(keyed)
    expect mill.lab.delete("/pieces/S/files/{first.text_at("id")}").status() == 204
    slow_retry = Upload {}.begin(keyed)
    expect mill.operator.delete("/slabs/S").status() == 204
    expect Upload {}.send(keyed).body == first.body
    mill.add_slab("S", "10")
    expect slow_retry.finish().body == first.body
    expect files_of(mill.lab, "S").is_empty()
  })
}

test "a retry of a rename gets its first reply, and doesn't undo a later one" {
  with_slab(mill => {
    file = mill.upload(acme_pull)
    keyed = mill.with_key("k1")
    keyed.rename("S", file, "one.txt")
    mill.rename("S", file, "two.txt")
    restart_after_power_loss()
    keyed.rename("S", file, "one.txt")
    expect files_of(mill.lab, "S") == ["two.txt 0..10"]
  })
}

// Most repeats would be refused anyway, since the piece has left stock. These wouldn't.
test "a late retry doesn't repeat a write that has since been taken back" {
  write = each(Write.all)
  with_server(() => {
    ready = ReadyMill()
    reply = ready.send(write)
    expect ready.summary() == write.result
    ready.take_back(write, reply)
    restart_after_power_loss()
    wait(23h, jumps: 2)

    retry = ready.send(write)
    expect retry.status() == write.status and retry.body == reply.body
    expect ready.summary() == summary_at_first
  })
}

test "a retry that races with its first try doesn't repeat the write" {
  set_time_limit(5m)
  write = each(Write.all)
  with_server(() => {
    ready = ReadyMill()
    replies = simulate(only: [], () => tasks.map_index(2, _ => ready.send(write)))
    expect replies.all(reply => reply.status() == write.status and reply.body == replies[0].body)
    expect ready.summary() == write.result
  })
}

fn upload_or_cut(mill: Mill, number: Int) -> Reply {
  if number == 0 {
    Upload { name: "pull", from: "2", to: "6" }.send(mill.with_key("upload").lab)
  } else {
    mill.with_key("cut").try_cut("S", [("A", "4"), ("B", "6")])
  }
}

// Each run has a different fault: a crash, a power loss, a full disk or a failed sync.
test "whatever fails, what was accepted is kept and a retry doesn't record it twice" {
  set_time_limit(5m)
  with_mill(mill => {
    mill.add_slab("S", "10")
    replies = simulate(() => tasks.map_index(2, i => upload_or_cut(mill, i)))
    if replies[0].end is :status(201) { expect files_of(mill.lab, "S") == ["pull 2..6"] }
    if replies[1].end is :status(201) { expect mill.lab.get("/pieces").int_at("pieces.size") == 3 }

    retries = tasks.map_index(2, i => upload_or_cut(mill, i))
    expect retries.all(reply => reply.status() == 201)
    expect files_of(mill.lab, "A") == ["pull 2..4"] and files_of(mill.lab, "B") == ["pull 0..2"]
    expect mill.lab.get("/pieces/B/files/{retries[0].text_at("id")}").body == "410 MPa"
  })
}

test "whatever fails, each kind of write is made whole or not at all, and once after a retry" {
  set_time_limit(10m)
  write = each(Write.all)
  with_server(() => {
    ready = ReadyMill()
    reply = simulate(() => ready.send(write))
    if reply.end == :status(write.status) {
      expect ready.summary() == write.result
    } else {
      summary = ready.summary()
      expect summary == summary_at_first or summary == write.result
    }

    retry = ready.send(write)
    expect retry.status() == write.status
    if reply.end == :status(write.status) { expect retry.body == reply.body }
    restart_after_power_loss()
    expect ready.summary() == write.result
  })
}
