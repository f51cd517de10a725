// The desk at which a landscape is built.
import icons
import page
import ./build_desk
import ./cards { Action, Sign }
import ./controls { IconButton }
import ./design { Design, Name, Placing }
import ./easel { Tools, loosen_seventh }
import ./grid { Heading }
import ./puzzle
import ./railway { Seventh, piece_count }
import ./track { Shape }

pub view Workbench() {
  :shelf(_, design) = puzzle.source else return

  <section class="workbench" aria-label="Workbench">
    <header>
      <h3>"Your landscape"</h3>
      <IconButton
        label="Undo"
        icon={icons.undo_2}
        disabled={not build_desk.can_undo}
        on.click={build_desk.undo()}
      />
      <IconButton
        label="Redo"
        icon={icons.redo_2}
        disabled={not build_desk.can_redo}
        on.click={build_desk.redo()}
      />
    </header>
    <Tools design={design}/>
    <div class="settings">
      <div class="names">
        <NameField label="Title" name={design.title} is_title/>
        <NameField label="Station’s name" name={design.station_name}/>
      </div>
      <Track design={design}/>
      <Offers design={design}/>
    </div>
  </section>
}

// Each keystroke is saved, so long as it leaves a name. A visit to the field is one step to undo.
view NameField(label: Str, name: Text, is_title: Bool = false) {
  var misfit: Text? = none
  var visit = ""

  fn rename(typed: Str) {
    @misfit = if Name.of(typed) is none { Text(typed) } else { none }
    fitting = Name.of(typed) else return
    build_desk.redesign(
      it => if is_title { it.title = copy fitting } else { it.station_name = copy fitting },
      gesture: @visit,
    )
  }

  <div>
    <label>
      {label}
      <input
        autocomplete="off"
        aria-invalid={@misfit is not none}
        value={@misfit else name}
        on.focus={@visit = page.uuid()}
        on.input={rename(value)}
        on.blur={@misfit = none}
      />
    </label>
    if @misfit is not none { <small role="alert">"Use 1 to 30 characters."</small> }
  </div>
}

// A select needs cases that hold nothing, so this is Seventh without the loose piece's position.
table SeventhChoice | label: Str {
  in_line           | "in the line"
  aboard            | "aboard"
  loose             | "loose"
}

table choice_for(seventh: Seventh<Placing>) -> SeventhChoice {
  :in_line  => :in_line
  :aboard   => :aboard
  :loose(_) => :loose
}

fn start_seventh(choice: SeventhChoice) {
  match choice {
    :in_line => build_desk.redesign(it => it.seventh = :in_line)
    :aboard => build_desk.redesign(it => it.seventh = :aboard)
    :loose => loosen_seventh()
  }
}

view Track(design: Design) {
  <fieldset class="track">
    <legend>"Track"</legend>
    for i, shape in design.shapes key i {
      <label>
        "Piece {i + 1}’s shape"
        <select value={shape} on.change={build_desk.redesign(it => it.shapes[i] = value)}>
          for choice in Shape.all { <option value={choice.name}>{choice.label}</option> }
        </select>
      </label>
    }
    <HeadingField
      label="Piece 1 heads"
      heading={design.rear.heading}
      on.pick={build_desk.redesign(it => it.rear.heading = value)}
    />
    <label>
      "Engine on"
      <select
        value={Int(design.engine_at)}
        on.change={build_desk.redesign(it => it.engine_at = value)}
      >
        for i in 0..piece_count - 1 { <option value="{i}">"piece {i + 1}"</option> }
      </select>
    </label>
    <label>
      "Piece 7 starts"
      <select value={choice_for(design.seventh)} on.change={start_seventh(value)}>
        for choice in SeventhChoice.all { <option value={choice.name}>{choice.label}</option> }
      </select>
    </label>
    if design.seventh is :loose(placing) {
      <HeadingField
        label="Piece 7 heads"
        heading={placing.heading}
        on.pick={build_desk.redesign(it => it.seventh =
          :loose(Placing { ..placing, heading: value }))}
      />
    }
  </fieldset>
}

const compass = ["east", "southeast", "southwest", "west", "northwest", "northeast"]

view HeadingField(label: Str, heading: Int, on.pick: Heading) {
  <label>
    {label}
    <select value={heading} on.change={on.pick(value)}>
      for i, word in compass key i { <option value="{i}">{word}</option> }
    </select>
  </label>
}

view Offers(design: Design) {
  <fieldset class="offers">
    <legend>"Cards on offer"</legend>
    for kind in Action.all {
      <label>
        <input
          type="checkbox"
          checked={design.actions.has(kind)}
          disabled={design.actions == [kind]}
          on.change={build_desk.redesign(it => it.offer_action(kind, checked))}
        />
        {kind.label}
      </label>
    }
  </fieldset>
  <fieldset class="offers">
    <legend>"Conditions on offer"</legend>
    for sign in Sign.all {
      <label>
        <input
          type="checkbox"
          checked={design.signs.has(sign)}
          on.change={build_desk.redesign(it => it.offer_sign(sign, checked))}
        />
        {sign.label}
      </label>
    }
  </fieldset>
}
