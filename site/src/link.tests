import ./atlas { levels }
import ./cards { Action, Sign }
import ./design { Placing, blank }
import ./helpers { loop_of, plain_loop, solution, spot_at }
import ./railway { Seventh }
import ./track { Shape }

const plain = Parcel { design: blank, cards: loop_of(plain_loop) }

test "a copy of each of the twelve comes back from its link" {
  level = levels[each(0..levels.size)]
  parcel = Parcel { design: Design.of(level), cards: loop_of(solution(level.id)) }
  expect unpack(pack(parcel)) == parcel
}

test "the longest link leaves 500 characters for the site's address" {
  name = "🚂".repeat(30)
  corner = Placing { spot: spot_at(21, 15), heading: 5 }
  var design = Design {
    ..blank,
    title: name,
    station_name: name,
    rear: corner,
    seventh: :loose(corner),
  }

  for row in 1..=15 {
    for column in 1..=21 { design.paint(spot_at(column, row), :house) }
  }

  for card in helpers.every_card() {
    expect pack(Parcel { design, cards: List.filled(14, card) }).size < 1500
  }
}

test "a link that's cut short, run on or changed in any one place is damaged" {
  whole = pack(plain)
  expect unpack(whole + "A") is none and unpack(whole + "%") is none
  for at in 0..whole.size {
    other = if whole[at] == 'A' { "B" } else { "A" }
    expect unpack(whole[..at]) is none and unpack(whole[..at] + other + whole[at + 1..]) is none
  }
}

// This has a design's fields, but none of its rules.
data Forgery {
  title: Text = "A",
  station_name: Text = "B",
  chart: List<ForgedPaint> = List.filled(315, ForgedPaint.grass),
  station: ForgedSpot = ForgedSpot { column: 19, row: 7 },
  rear: ForgedPlacing = ForgedPlacing {},
  shapes: List<Shape> = blank.shapes,
  engine_at: Int = 3,
  seventh: Seventh<Placing> = :in_line,
  actions: List<Action> = Action.all,
  signs: List<Sign> = [],
}

table ForgedPaint | code: Int {
  grass           | 0
  water           | 1
  station         | 5
}

ForgedPaint is Bytes {
  fn written_as(self) -> Int { @code }
}

data ForgedSpot { column: Int = 1, row: Int = 7 }
data ForgedPlacing { spot: ForgedSpot = ForgedSpot {}, heading: Int = 0 }
data ForgedParcel { design: Forgery, cards: List<Card> = [] }
ForgedParcel is Bytes

fn is_read(design: Forgery) -> Bool {
  var sealed = bytes.encode(ForgedParcel { design })
  sealed.put_be32(crc.crc32(0, sealed))
  unpack(codec.base64_url(sealed)) is not none
}

test "a link with a good checksum is still refused if the workshop couldn't have made it" {
  expect is_read(Forgery {})
  for forgery in [
    Forgery { title: "" },
    Forgery { station_name: "W".repeat(31) },
    Forgery { chart: List.filled(314, ForgedPaint.grass) },
    Forgery { chart: [ForgedPaint.station] + List.filled(314, ForgedPaint.grass) },
    Forgery { chart: List.filled(315, ForgedPaint.water) },
    Forgery { station: ForgedSpot { column: 21 } },
    Forgery { station: ForgedSpot { row: Int.max_value() } },
    Forgery { rear: ForgedPlacing { spot: ForgedSpot { column: -1 } } },
    Forgery { rear: ForgedPlacing { heading: 6 } },
    Forgery { shapes: blank.shapes + [:left] },
    Forgery { engine_at: 6 },
    Forgery { engine_at: -1 },
    Forgery { actions: [] },
    Forgery { actions: [:lift, :lift] },
    Forgery { signs: [:dead_end, :straight] },
  ] {
    expect not is_read(forgery)
  }
}
