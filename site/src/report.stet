// Says what's happening, and where each of the seven pieces is.
import ./atlas { levels }
import ./game
import ./guide { Stars, is_long }
import ./journey { Ending }
import ./level { stars_for }
import ./progress
import ./puzzle
import ./ride
import ./stock { Rails }
import ./track { Piece }
import ./trail { explain }

pub view Report() {
  live has_failed = ride.ending is not none and not ride.has_arrived

  <div class="report">
    <div class="news" class.failed={@has_failed} class.won={ride.has_arrived}>
      // Only the ending is announced, since a screen reader couldn't keep up with each step.
      <div role="status">
        if ride.has_arrived {
          <Welcome/>
        } else if ride.ending is some(ending) {
          <Setback ending={ending}/>
        }
      </div>
      if ride.ending is none { <div><Commentary/></div> }
      if ride.has_arrived and puzzle.source is :atlas(index) { <Onward from={index}/> }
    </div>
    <Roster/>
  </div>
}

view Commentary() {
  if ride.current_step is some(step) {
    if step.card is some(position) {
      card = puzzle.loop_cards[position]
      <h3>"Lap {step.lap}, card {position + 1}"</h3>
      <p>
        if step.is_skipped { "Skipped: {card.label()}" } else { {card.label()} }
      </p>
    } else {
      <h3>"The line is open"</h3>
      <p>"Full steam for {puzzle.level.station_name}!"</p>
    }
  } else {
    <h3>"Ready to leave"</h3>
    <p>"Run plays your cards from top to bottom, over and over."</p>
  }
}

view Setback(ending: Ending) {
  if ending is :unsound(_) {
    <h3>"This landscape can’t be run"</h3>
  } else if ride.trail.stop is some(stop) {
    <h3>"Stranded on lap {stop.lap}, card {stop.position + 1}"</h3>
  } else {
    <h3>"Getting nowhere"</h3>
  }
  <p>{explain(ending)}</p>
}

view Welcome() {
  live count = puzzle.loop_cards.size

  <h3 class.long={is_long(puzzle.level.station_name)}>
    "Arrived at {puzzle.level.station_name} " <Stars count={stars_for(@count, puzzle.level.par)}/>
  </h3>
  <p>
    "{ride.trail.route.size - 1} tiles on seven rails, with {@count} cards. "
    if puzzle.level.par is some(par) {
      if @count < par {
        "That beats par!"
      } else if @count == par {
        "That’s par."
      } else {
        "It can be done with {par}."
      }
    }
  </p>
}

// Leads to the next landscape that hasn't been crossed, going round to any that were passed over.
view Onward(from: Int) {
  live others = List.filled_by(levels.size - 1, i => (from + 1 + i) % levels.size)

  if @others.first_where(index => progress.book.stars(levels[index]) == 0) is some(index) {
    <button class="onward" on.click={game.open_level(index)}>"Next landscape"</button>
  } else {
    <strong>"You’ve crossed them all!"</strong>
  }
}

// The line comes first, in the order in which its pieces will come free.
view Roster() {
  <ol class="roster" aria-label="The seven pieces">
    for position, laid in ride.railway.line key laid.piece.number {
      note = if position == ride.railway.engine_at {
        "engine"
      } else if position == 0 {
        "next"
      } else {
        ""
      }
      <Entry piece={laid.piece} note={note}/>
    }
    if ride.railway.hook is some(piece) { <Entry piece={piece} note="hook" is_apart/> }
    if ride.railway.deck is some(piece) { <Entry piece={piece} note="aboard" is_apart/> }
    if ride.railway.loose is some(laid) { <Entry piece={laid.piece} note="loose" is_apart/> }
  </ol>
}

view Entry(piece: Piece, note: Str, is_apart: Bool = false) {
  <li class.apart={is_apart}>
    <b>"{piece.number}"</b>
    <svg viewBox="-30 -36 60 72" role="img" aria-label={piece.shape.label}>
      <g transform="rotate(-90)"><Rails piece={piece}/></g>
    </svg>
    <small>{note}</small>
  </li>
}
