// All that the maker of a landscape chooses. It's what is saved, and what a link holds.
import bytes { Bytes }
import json { Json }
import ./cards { Action, Card, Sign }
import ./grid { Heading, Tile }
import ./journey { set_out, travel }
import ./land { Ground, Land }
import ./level { Level, columns, rows }
import ./program { can_be_written }
import ./railway { Railway, Seventh, piece_count }
import ./survey { is_sound }
import ./track { Joint, Shape }

pub type Name = Text where 1 <= it.char_count() <= 30

pub table Paint | ground: Ground | code: Int {
  grass         | :grass         | 0
  water         | :water         | 1
  bridge        | :bridge        | 2
  tree          | :tree          | 3
  house         | :house         | 4
}

// A chart has hundreds of these, and has to fit in a link.
pub Paint is Json, Bytes {
  fn written_as(self) -> Int { @code }
}

// A tile that's on the map. These count from 0, though the page counts from 1.
pub data Spot { column: Int, row: Int } where 0 <= column < columns and 0 <= row < rows

pub fn Spot.at(column: Int, row: Int) -> Spot? {
  if 0 <= column < columns and 0 <= row < rows { Spot { column, row } } else { none }
}

pub fn Spot.of(tile: Tile) -> Spot? { Spot.at(tile.column(), tile.r) }

pub fn Spot.tile(self) -> Tile { Tile.at(@column, @row) }

fn Spot.index(self) -> Int { @row * columns + @column }

// Row by row, as a chart is read.
const spots: List<Spot> =
  List.filled_by(columns * rows, i => Spot { column: i % columns, row: i / columns })

pub data Placing { spot: Spot, heading: Heading }

fn Placing.joint(self) -> Joint { Joint { tile: @spot.tile(), heading: @heading } }

fn Placing.of(joint: Joint) -> Placing {
  Placing { spot: Spot.of(joint.tile) else panic("it's off the map"), heading: joint.heading }
}

pub type Chart = List<Paint> where it.size == columns * rows
pub type Shapes = List<Shape> where it.size == piece_count
pub type EnginePlace = Int where 0 <= it < piece_count - 1

// A landscape can be written in only one way, so two designs are equal exactly when they're the
// same landscape. That's why there's grass under the station, and the offers are in order.
pub data Design {
  title: Name,
  station_name: Name,
  chart: Chart,
  station: Spot,
  rear: Placing,
  shapes: Shapes,
  engine_at: EnginePlace,
  seventh: Seventh<Placing>,
  actions: List<Action>,
  signs: List<Sign>,
}
  where chart[station.index()] == :grass
    and not actions.is_empty()
    and actions == Action.all.filter(action => actions.has(action))
    and signs == Sign.all.filter(sign => signs.has(sign))

pub const blank = Design {
  title: "New landscape",
  station_name: "New Halt",
  chart: List.filled(columns * rows, Paint.grass),
  station: Spot { column: 19, row: 7 },
  rear: Placing { spot: Spot { column: 1, row: 7 }, heading: 0 },
  shapes: List.filled(piece_count, Shape.straight),
  engine_at: 3,
  seventh: :in_line,
  actions: Action.all,
  signs: Sign.all,
}

// A copy of one of the twelve.
pub fn Design.of(level: Level) -> Design {
  start = level.start
  var shapes = start.on_ground().map(laid => laid.piece.shape)
  if start.deck is some(piece) { shapes.push(piece.shape) }
  Design {
    title: level.title,
    station_name: level.station_name,
    chart: spots.map(spot => {
      Paint.all.first_where(paint => paint.ground == level.land.at(spot.tile())) else :grass
    }),
    station: Spot.of(level.land.tiles_of(:station)[0]) else panic("it's off the map"),
    rear: Placing.of(start.line[0].entry),
    shapes,
    engine_at: start.engine_at,
    seventh: if start.loose is some(loose) {
      :loose(Placing.of(loose.entry))
    } else if start.deck is none {
      :in_line
    } else {
      :aboard
    },
    actions: level.actions,
    signs: level.signs,
  }
}

pub fn Design.ground_at(self, spot: Spot) -> Ground {
  if spot == @station { :station } else { @chart[spot.index()].ground }
}

pub fn Design.land(self) -> Land {
  Land.of(Map.of(spots, spot => (spot.tile(), @ground_at(spot))))
}

pub fn Design.start(self) -> Railway {
  seventh: Seventh<Joint> = match @seventh {
    :in_line => :in_line
    :aboard => :aboard
    :loose(placing) => :loose(placing.joint())
  }

  Railway(@rear.joint(), @shapes, @engine_at, seventh: seventh)
}

pub fn Design.level(self, id: Str, par: Int?) -> Level {
  // What's played is what was designed.
  claim result.start == @start() and result.land == @land() and result.par == par
  claim every cards: List<Card> { result.is_crossed_by(cards) == counts(cards, self) }

  Level {
    id,
    title: @title,
    station_name: @station_name,
    brief: "",
    hint: "",
    par,
    actions: @actions,
    signs: @signs,
    first_actions: [],
    sign_side: :clearest,
    start: @start(),
    land: @land(),
  }
}

pub fn Design.offers(self, card: Card) -> Bool { card.is_offered(@actions, @signs) }

// The landscape is sound, and this is a loop that a player could write there, which crosses it.
pub spec fn counts(cards: [Card], design: Design) -> Bool {
  is_sound(design.start(), design.land())
    and cards.size <= 14
    and travel(design.start(), cards, design.land()).ending == :arrived
    and every card in cards {
      design.actions.has(card.action)
        and if card.condition is :when(sign) | :unless(sign) { design.signs.has(sign) }
    }
}

// This is Level.is_crossed_by, without the cost of making a level.
pub fn Design.is_crossed_by(self, cards: [Card]) -> Bool {
  claim result == counts(cards, self)

  can_be_written(cards, @actions, @signs) and set_out(@start(), cards, @land()).ending == :arrived
}

pub fn Design.paint(edit self, spot: Spot, paint: Paint) {
  claim identical(self, Design { ..old self, chart: @chart })
  claim every other: Spot {
    @ground_at(other)
      == if other == spot and spot != @station { paint.ground } else { old @ground_at(other) }
  }

  if spot != @station { @chart[spot.index()] = paint }
}

pub fn Design.move_station(edit self, spot: Spot) {
  claim identical(self, Design { ..old self, chart: @chart, station: spot })
  claim every other: Spot {
    other == spot
      or @ground_at(other) == if other == old @station { :grass } else { old @ground_at(other) }
  }

  @paint(spot, :grass)
  @station = spot
}

// The last card can't be withdrawn.
pub fn Design.offer_action(edit self, action: Action, is_offered: Bool) {
  chosen = Action.all.filter(it => if it == action { is_offered } else { @actions.has(it) })

  // allow(slow-guard): There are only eight cards.
  if not chosen.is_empty() { @actions = chosen }
}

// allow(slow-guard): There are only seven conditions.
pub fn Design.offer_sign(edit self, sign: Sign, is_offered: Bool) {
  @signs = Sign.all.filter(it => if it == sign { is_offered } else { @signs.has(it) })
}
