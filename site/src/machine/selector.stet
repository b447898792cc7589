// The cascade's reversing valves, drawn as one box with a cell for each group. The last switch of a
// group is piped into the next group's cell, and only the latest cell to get air supplies its line.
import ../preview
import ../rules/grouping { numeral }
import ../work
import ./piping { Feed, line_y }

const cell_width = 68

pub fn selector_width(line_count: Size) -> Int {
  if line_count == 1 { 0 } else { line_count * cell_width + 12 }
}

pub view Selector() {
  if work.circuit.line_count() == 1 { return }

  <text class="title" x="6" y="136">"Group selector"</text>
  for step, line in work.circuit.lines key step {
    if not work.circuit.opens_group(step) { continue }
    x = 6 + line * cell_width
    is_live = line == preview.instant.live_line

    <g class="cell" id="cell-{line}" class.live={is_live}>
      <path class="pipe" class.live={is_live} d="M{x + 59} 182 V{line_y(line)}"/>
      <circle cx={x + 59} cy={line_y(line)} r="4"/>
      <Feed x={x + 26} trigger={work.circuit.trigger(step)} outlet="V182"/>
      <rect x={x} y="146" width={cell_width} height="36"/>
      <text x={x + cell_width / 2} y="164">{numeral(line)}</text>
    </g>
  }
}
