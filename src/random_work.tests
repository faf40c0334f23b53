// Random work is done on the server and in a slow model, and the two have to agree.
import random
import server/scenarios
import ./main { with_server }
import ./testing/mill { Mill, files_of, with_mill }
import ./testing/model { Mark, Strip }
import ./testing/shift { Shift }
import ./testing/upload { Upload }

with scenarios

// Does one random thing to a piece, on the server and in the model, and returns what it became.
fn random_step(mill: Mill, edit rng: random.Rng, strip: Strip, id: Str) -> List<Strip> {
  length = strip.length()
  match rng.below(7) {
    0 | 1 if length < 200 => {
      factor = 2 + rng.below(6)
      mill.roll(strip.id, id, "{length * factor}")
      [strip.stretched(id, factor)]
    }
    2 | 3 if length > 1 => {
      at = 1 + rng.below(length - 1)
      mill.cut(strip.id, [("{id}a", "{at}"), ("{id}b", "{length - at}")])
      [strip.part("{id}a", 0, at), strip.part("{id}b", at, length)]
    }
    4 => {
      mill.anneal(strip.id, id)
      [strip.annealed(id)]
    }
    else => {
      mill.rewind(strip.id, id)
      [strip.rewound(id)]
    }
  }
}

fn whole(cells: Int) -> Text { "{cells}" }

test "files and untested lengths match a model that paints them on the steel" {
  var rng = random.new(u64(each(0..30)))
  rounds = 25
  with_mill(mill => {
    mill.add_slab("S", "7")
    var stock: List<Strip> = [Strip("S", 7)]
    for number in 0..rounds {
      var strip = stock.remove(rng.below(stock.size))
      kind = ["chemistry", "tensile"][rng.below(2)]
      from = rng.below(strip.length() + 1)
      to = from + rng.below(strip.length() + 1 - from)
      name = "{number}"
      _ = mill.upload(Upload { piece: strip.id, name, kind, from: "{from}", to: "{to}" })
      strip.paint(Mark { number, name, kind }, from, to)

      for made in random_step(mill, edit rng, strip, "P{number}") {
        expect files_of(mill.lab, made.id) == made.files(rounds, whole)
        expect mill.untested(made.id)
          == made.untested("chemistry", whole) + made.untested("tensile", whole)
        stock.push(made)
      }
    }
  })
}

test "a random shift at the mill leaves everyone seeing what the model does" (seed: u64) {
  set_time_limit(5m)
  with_server(() => {
    var shift = Shift(seed)
    for _ in 0..2 {
      for _ in 0..40 { shift.act() }
      shift.check_everything()
    }
  })
}

test "whatever happens during uploads, each is stored just when the model stores it" (seed: u64) {
  set_time_limit(5m)
  with_server(() => {
    var shift = Shift(seed)
    for _ in 0..150 { shift.act_during_uploads() }
    shift.check_everything()
  })
}

test "whatever fails its test or is released, the same pieces are held as in the model" (
  seed: u64,
) {
  set_time_limit(5m)
  with_server(() => {
    var shift = Shift(seed)
    for _ in 0..80 { shift.act_on_failures() }
    shift.check_everything()
  })
}
