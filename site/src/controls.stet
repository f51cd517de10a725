// The buttons and the slider that play a journey.
import icons { Icon }
import ./playback { Speed }
import ./ride

pub view Controls() {
  live is_blank = ride.journey.steps.is_empty()
  live is_at_start = ride.steps_begun == 0

  <div class="controls">
    <button class="run" disabled={@is_blank} on.click={ride.run_or_pause()}>
      if ride.mode == :running {
        <Icon name={icons.pause}/>"Pause"
      } else {
        <Icon name={icons.play}/>"Run"
      }
    </button>
    <div class="winding">
      <IconButton
        label="Rewind"
        icon={icons.rotate_ccw}
        disabled={@is_at_start}
        on.click={ride.wind_to(0)}
      />
      <IconButton
        label="Step back"
        icon={icons.step_back}
        disabled={@is_at_start}
        on.click={ride.step_back()}
      />
      <IconButton
        label="Step"
        icon={icons.step_forward}
        disabled={@is_blank or ride.is_over}
        on.click={ride.step()}
      />
    </div>
    <input
      type="range"
      aria-label="Journey"
      min="0"
      max={ride.journey.steps.size}
      disabled={@is_blank}
      value={ride.steps_done}
      on.input={ride.wind_to(value)}
    />
    <div class="speeds" role="group" aria-label="Speed">
      for speed in Speed.all {
        <button
          class="ghost small"
          aria-pressed={speed == ride.speed}
          on.click={ride.set_speed(speed)}
        >
          {speed.label}
        </button>
      }
    </div>
  </div>
}

pub view IconButton(label: Str, icon: icons.Drawing, ...button) {
  <button class="ghost icon" aria-label={label} data-tip={label} ...><Icon name={icon}/></button>
}
