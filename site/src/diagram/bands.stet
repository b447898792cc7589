// Shades the steps of each group, when the sequence is wired as a cascade.
import ../rules/circuit { Circuit }
import ../rules/grouping { numeral }
import ./layout { percent_at, percent_wide }

pub view Bands(circuit: Circuit) {
  if circuit.line_count() == 1 { return }

  for step, line in circuit.lines key step {
    // A group that runs over the end of the cycle is drawn in two pieces.
    if step > 0 and not circuit.opens_group(step) { continue }
    length =
      circuit.lines[step..].find_where(other => other != line) else (circuit.lines.size - step)

    <div
      class="band"
      class.odd={line % 2 == 1}
      style.left="{percent_at(circuit.sequence, F64(step))}%"
      style.width="{percent_wide(circuit.sequence, F64(length))}%"
    >
      <b><span class="wide-only">"Group "</span>{numeral(line)}</b>
    </div>
  }
}
