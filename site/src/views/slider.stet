// The controls under the house at dawn.
import icons { Icon }
import ../night
import ../replay

pub view Slider(edit shows_marks: Bool) {
  <div class="slider">
    <button class="primary" autofocus on.click={replay.play()}>
      <Icon name={icons.fast_forward}/>"The night in a second"
    </button>
    <input
      type="range"
      aria-label="Time of night"
      aria-valuetext={night.clock_text(replay.time)}
      min="0"
      max={night.length}
      step="1000"
      value={replay.time}
      on.input={replay.scrub(value)}
    />
    <span class="hour">{night.clock_text(replay.time)}</span>
    <label><input type="checkbox" role="switch" checked={edit @shows_marks}/>"Marks"</label>
  </div>
}
