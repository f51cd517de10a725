// The loop of cards, and the tray that they're taken from.
import icons { Icon }
import extra/sortable { Sortable }
import ./cards { Action, Condition, conditions }
import ./controls { IconButton }
import ./level { par_label }
import ./loop_desk
import ./program { Line, max_cards }
import ./puzzle
import ./ride

pub table icon_for(action: Action) -> icons.Drawing {
  :lift        => icons.arrow_up_from_line
  :swing_left  => icons.corner_up_left
  :swing_right => icons.corner_up_right
  :flip        => icons.flip_vertical_2
  :swap        => icons.arrow_left_right
  :lay         => icons.arrow_down_to_line
  :unlay       => icons.arrow_big_up_dash
  :drive       => icons.train_front
}

// This is the width at which app.css changes the layout.
const one_column = "(max-width: 940px)"

pub view Editor() {
  // The list is left alone during a run, so that it can be read.
  task show_current_card {
    run while ride.mode != :running
    restart on ride.mode, ride.steps_begun, ride.steps_done

    position = ride.current_step?.card else return

    // In one column the list has no scrollbar of its own, so the whole window would move.
    if Window.matches_media(one_column) { return }
    await next_draw()
    Window.scroll_into_view("card-{position + 1}")
  }

  <section class="editor" aria-label="Editor" tabindex="-1">
    <header>
      <h3>"Your loop"</h3>
      <p class="tally">
        "{puzzle.loop_cards.size.with_noun("card", "cards")} · {par_label(puzzle.level.par)}"
      </p>
      <IconButton
        label="Undo"
        icon={icons.undo_2}
        disabled={not loop_desk.can_undo}
        on.click={loop_desk.undo()}
      />
      <IconButton
        label="Redo"
        icon={icons.redo_2}
        disabled={not loop_desk.can_redo}
        on.click={loop_desk.redo()}
      />
      <IconButton
        label="Clear the loop"
        icon={icons.trash_2}
        disabled={puzzle.loop_cards.is_empty()}
        on.click={loop_desk.clear_cards()}
      />
    </header>
    <div class="rack" id="rack">
      if puzzle.loop_cards.is_empty() {
        <p class="blank">"The loop is empty. Pick a card below to start it."</p>
      } else {
        <div class="loop">
          <Sortable
            items={puzzle.written.lines}
            id={line => line.id}
            name={line => line.card.label()}
            label="Cards in the loop"
            on.move={loop_desk.move_card(value)}
          >
            view row(line) { <CardInLoop line={line}/> }
          </Sortable>
        </div>
      }
    </div>
    if puzzle.best_loop is some(best) and best != puzzle.loop_cards {
      <button class="ghost small recall" on.click={loop_desk.bring_back(best)}>
        <Icon name={icons.trophy}/>
        "Bring back your best loop ({best.size.with_noun("card", "cards")})"
      </button>
    }
    <Tray/>
  </section>
}

view CardInLoop(line: Line) {
  live position = puzzle.written.position_of(line.id)
  live is_current = ride.current_step?.card == @position

  number = (@position else return) + 1

  <div
    id="card-{number}"
    class="ticket does-{line.card.action.name}"
    class.skipped={@is_current and ride.current_step?.is_skipped == true}
    class.culprit={ride.trail.stop?.position == @position}
    aria-current={if @is_current { "step" } else { "false" }}
  >
    <span class="position">"{number}"</span>
    <Icon name={icon_for(line.card.action)}/>
    <b>{line.card.action.label}</b>
    if not puzzle.level.signs.is_empty() {
      <ConditionPicker
        label="When to play card {number}"
        chosen={line.card.condition}
        on.pick={loop_desk.set_condition(line.id, value)}
      />
    }
    <button
      class="plain discard"
      aria-label="Remove card {number}"
      on.click={loop_desk.remove_card(line.id)}
    >
      <Icon name={icons.x}/>
    </button>
  </div>
}

view ConditionPicker(label: Str, chosen: Condition, on.pick: Condition) {
  live choices = conditions(puzzle.level.signs)

  <select
    aria-label={label}
    class.set={chosen != :always}
    value={chosen.label()}
    on.change={on.pick(@choices.first_where(choice => choice.label() == value) else return)}
  >
    for choice in @choices key choice.label() {
      <option value={choice.label()}>{choice.label()}</option>
    }
  </select>
}

view Tray() {
  action add(kind: Action) {
    overlap if running

    loop_desk.add_card(kind)

    // The new card is at the bottom, which may be out of sight in a long loop.
    await next_draw()
    Window.scroll("rack", 0, 100_000)
  }

  <p class="advice">
    if puzzle.written.is_full() {
      "A loop holds {max_cards} cards at most."
    } else {
      "Pick a card to add it, then drag it into place."
    }
  </p>
  <div class="tray">
    for kind in puzzle.level.actions {
      <button
        class="plain does-{kind.name}"
        aria-label="Add {kind.label}"
        data-tip={kind.help}
        disabled={puzzle.written.is_full()}
        on.click={add(kind)}
      >
        <Icon name={icon_for(kind)}/>
        <span>{kind.label}</span>
      </button>
    }
  </div>
}
