// The test bench, on which the circuit runs.
import icons { Icon }
import ../preview { Speed }
import ../sheet/build_sheet
import ../wiring { Wiring }
import ../work
import ./actuator { Actuator }
import ./caption { Caption }
import ./chain { Chain }
import ./piping { SupplyLines }
import ./valve { Valve }

const left_margin = 24
const station_width = 280

// Below this scale the labels can't be read, so on a narrow screen the drawing scrolls instead.
const least_scale = 0.62
const greatest_scale = 1.25

task keep_watched_rod_in_view {
  restart on preview.due_step, preview.watched

  left = least_scale * F64(preview.watched * station_width - station_width / 3)
  Window.scroll("bench-window", left.to_int_clamped(0, 9999), 0)
}

pub view Machine() {
  <section class="panel dark bench" id="bench" aria-label="Machine">
    <header>
      <h2>"Machine"</h2>
      <Controls/>
      <div class="segmented wiring" role="group" aria-label="Wiring">
        for choice in Wiring.all {
          <button aria-pressed={choice == wiring.shown} on.click={wiring.choose(choice)}>
            {choice.label}
          </button>
        }
      </div>
      <button on.click={build_sheet.show(true)}>
        <span class="wide-only"><Icon name={icons.clipboard_list}/></span>
        "Build sheet"
      </button>
    </header>
    // The caption can slide up within this, and so never covers the controls.
    <div>
      <div id="bench-window" tabindex="0" role="group" aria-label="The circuit"><Schematic/></div>
      <Caption/>
    </div>
  </section>
}

view Schematic() {
  count = work.sequence.cylinders.size
  chain_x = left_margin + count * station_width
  width = chain_x + chain.chain_width
  height = piping.bench_height - 16

  <svg
    viewBox="0 16 {width} {height}"
    role="img"
    aria-label="Cylinders, valves and piping"
    style.min-width="{least_scale * F64(width)}px"
    style.max-width="{greatest_scale * F64(width)}px"
    style.min-height="{least_scale * F64(height)}px"
  >
    <SupplyLines width={width}/>
    for cylinder in 0..count {
      <g
        class="cylinder-{cylinder}"
        transform="translate({left_margin + cylinder * station_width} 0)"
      >
        <Valve cylinder={cylinder}/>
        <Actuator cylinder={cylinder}/>
      </g>
    }
    <g transform="translate({chain_x} 0)"><Chain/></g>
  </svg>
}

view Controls() {
  <div class="row controls">
    <button id="run" class="primary" on.click={preview.play_or_pause()}>
      if preview.is_moving {
        <Icon name={icons.pause}/>
        "Pause"
      } else {
        <Icon name={icons.play}/>
        if preview.is_stalled { "Rerun" } else { "Run" }
      }
    </button>
    <button disabled={preview.is_stalled} on.click={preview.step()}>
      <Icon name={icons.step_forward}/>
      "Step"
    </button>
    <button on.click={preview.reset()}><Icon name={icons.rotate_ccw}/>"Reset"</button>
    <select aria-label="Speed" value={preview.speed} on.change={preview.set_speed(value)}>
      for speed in Speed.all {
        <option value={speed.name}>{speed.label}</option>
      }
    </select>
  </div>
}
