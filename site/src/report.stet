// Says what's happening, and where each of the seven pieces is.
import ./game
import ./stock { Rails }
import ./track { Piece }
import ./trail { explain }

pub view Report() {
  live has_failed = game.is_over and game.trip.ending != :arrived

  <div class="report">
    <div class="news" class.failed={@has_failed}>
      // Only the ending is announced, since a screen reader couldn't keep up with each step.
      <div role="status">
        if game.is_over { <Verdict/> }
      </div>
      if not game.is_over { <Commentary/> }
    </div>
    <Roster/>
  </div>
}

view Commentary() {
  if game.current_step is some(step) {
    if step.card is some(position) {
      card = game.loop_cards[position]
      <h3>"Lap {step.lap}, card {position + 1}"</h3>
      <p>
        if step.is_skipped { "Skipped: {card.label()}" } else { {card.label()} }
      </p>
    } else {
      <h3>"The line is open"</h3>
      <p>"Full steam for {game.level.station}!"</p>
    }
  } else {
    <h3>"Ready to leave"</h3>
    <p>"Run plays your cards from top to bottom, over and over."</p>
  }
}

view Verdict() {
  step = game.current_step else return

  <h3>
    match game.trip.ending {
      :arrived => "Arrived at {game.level.station}"
      :stranded(_) => "Stranded on lap {step.lap}"
      :going_in_circles => "Getting nowhere"
      :out_of_coal => "Out of coal"
    }
    if game.record.stop is some(stop) { ", card {stop.position + 1}" }
  </h3>
  <p>{explain(game.trip.ending)}</p>
}

// The line comes first, in the order in which its pieces will come free.
view Roster() {
  <ol class="roster" aria-label="The seven pieces">
    for position, laid in game.railway.line key laid.piece.number {
      note = if position == game.railway.engine_at {
        "engine"
      } else if position == 0 {
        "next"
      } else {
        ""
      }
      <Entry piece={laid.piece} note={note}/>
    }
    if game.railway.hook is some(piece) { <Entry piece={piece} note="hook" is_apart/> }
    if game.railway.deck is some(piece) { <Entry piece={piece} note="aboard" is_apart/> }
    if game.railway.stray is some(laid) { <Entry piece={laid.piece} note="loose" is_apart/> }
  </ol>
}

view Entry(piece: Piece, note: Str, is_apart: Bool = false) {
  <li class.apart={is_apart}>
    <b>"{piece.number}"</b>
    <svg viewBox="-30 -36 60 72" role="img" aria-label={piece.shape.label}>
      <g transform="rotate(-90)"><Rails piece={piece}/></g>
    </svg>
    <small>{note}</small>
  </li>
}
