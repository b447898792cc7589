// The test bench, on which the circuit runs.
import icons { Icon }
import ../preview { Speed }
import ../work { Wiring }
import ./actuator { Actuator }
import ./caption { Caption }
import ./piping { SupplyLines }
import ./selector { Selector, selector_width }
import ./valve { Valve }

const left_margin = 24
const station_width = 280
const least_width = 860

pub view Machine() {
  <section class="panel dark bench" aria-label="Machine">
    <header>
      <h2>"Machine"</h2>
      <Controls/>
      <div class="segmented wiring" role="group" aria-label="Wiring">
        for wiring in Wiring.all {
          <button aria-pressed={wiring == work.wiring} on.click={work.rewire(wiring)}>
            {wiring.label}
          </button>
        }
      </div>
    </header>
    <Drawing/>
    <Caption/>
  </section>
}

view Drawing() {
  count = work.sequence.cylinders.size
  selector_x = left_margin + count * station_width
  width = selector_x + selector_width(work.circuit.line_count())

  // A small machine is centered, and not blown up to fill the bench.
  padding = max(least_width - width, 0) / 2

  <svg
    viewBox="{-padding} 16 {width + 2 * padding} {piping.bench_height - 16}"
    role="img"
    aria-label="The circuit"
  >
    <SupplyLines width={width}/>
    for cylinder in 0..count {
      <g
        class="cylinder-{cylinder}"
        transform="translate({left_margin + cylinder * station_width} 0)"
      >
        <Valve cylinder={cylinder}/>
        <Actuator cylinder={cylinder}/>
      </g>
    }
    <g transform="translate({selector_x} 0)"><Selector/></g>
  </svg>
}

view Controls() {
  <div class="row controls">
    <button
      class="primary run"
      on.click={if preview.is_moving { preview.pause() } else { preview.play() }}
    >
      if preview.is_moving {
        <Icon name={icons.pause}/>
        "Pause"
      } else {
        <Icon name={icons.play}/>
        if preview.is_stalled { "Rerun" } else { "Run" }
      }
    </button>
    <button disabled={preview.is_stalled} on.click={preview.step()}>
      <Icon name={icons.step_forward}/>
      "Step"
    </button>
    <button on.click={preview.reset()}><Icon name={icons.rotate_ccw}/>"Reset"</button>
    <select aria-label="Speed" value={preview.speed} on.change={preview.set_speed(value)}>
      for speed in Speed.all {
        <option value={speed.name}>{speed.label}</option>
      }
    </select>
  </div>
}
