// The test bench, on which the circuit runs.
import icons { Icon }
import ../preview { Speed }
import ../work
import ./actuator { Actuator }
import ./caption { Caption }
import ./piping { SupplyLines }
import ./valve { Valve }

const left_margin = 24
const station_width = 280

pub view Machine() {
  <section class="panel dark bench" aria-label="Machine">
    <header>
      <h2>"Machine"</h2>
      <Controls/>
    </header>
    <Drawing/>
    <Caption/>
  </section>
}

view Drawing() {
  count = work.sequence.cylinders.size
  width = left_margin + max(count, 3) * station_width

  <svg viewBox="0 16 {width} {piping.bench_height - 16}" role="img" aria-label="The circuit">
    <SupplyLines width={width}/>
    for cylinder in 0..count {
      <g
        class="cylinder-{cylinder}"
        transform="translate({left_margin + cylinder * station_width} 0)"
      >
        <Valve cylinder={cylinder}/>
        <Actuator cylinder={cylinder}/>
      </g>
    }
  </svg>
}

view Controls() {
  <div class="row controls">
    <button
      class="primary run"
      on.click={if preview.is_moving { preview.pause() } else { preview.play() }}
    >
      if preview.is_moving {
        <Icon name={icons.pause}/>
        "Pause"
      } else {
        <Icon name={icons.play}/>
        if preview.is_stalled { "Rerun" } else { "Run" }
      }
    </button>
    <button disabled={preview.is_stalled} on.click={preview.step()}>
      <Icon name={icons.step_forward}/>
      "Step"
    </button>
    <button on.click={preview.reset()}><Icon name={icons.rotate_ccw}/>"Reset"</button>
    <select aria-label="Speed" value={preview.speed} on.change={preview.set_speed(value)}>
      for speed in Speed.all {
        <option value={speed.name}>{speed.label}</option>
      }
    </select>
  </div>
}
