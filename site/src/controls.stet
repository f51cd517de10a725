// The buttons and the slider that play a journey.
import icons { Icon }
import ./game
import ./playback { Speed }

pub view Controls() {
  live is_blank = game.trip.steps.is_empty()
  live is_at_start = game.steps_begun == 0

  <div class="controls">
    <button class="run" disabled={@is_blank} on.click={game.run_or_pause()}>
      if game.mode == :running {
        <Icon name={icons.pause}/>"Pause"
      } else {
        <Icon name={icons.play}/>"Run"
      }
    </button>
    <div class="winding">
      <IconButton
        label="Rewind"
        icon={icons.rotate_ccw}
        disabled={@is_at_start}
        on.click={game.wind_to(0)}
      />
      <IconButton
        label="Step back"
        icon={icons.step_back}
        disabled={@is_at_start}
        on.click={game.step_back()}
      />
      <IconButton
        label="Step"
        icon={icons.step_forward}
        disabled={@is_blank or game.is_over}
        on.click={game.step()}
      />
    </div>
    <input
      type="range"
      aria-label="Journey"
      min="0"
      max={game.trip.steps.size}
      disabled={@is_blank}
      value={game.steps_done}
      on.input={game.wind_to(value)}
    />
    <div class="speeds" role="group" aria-label="Speed">
      for speed in Speed.all {
        <button
          class="ghost small"
          aria-pressed={speed == game.speed}
          on.click={game.set_speed(speed)}
        >
          {speed.label}
        </button>
      }
    </div>
  </div>
}

pub view IconButton(label: Str, icon: icons.Drawing, ...button) {
  <button class="ghost icon" aria-label={label} data-tip={label} ...><Icon name={icon}/></button>
}
