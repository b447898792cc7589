// A sequence in the form that is saved in the browser.
import json { Json }
import ./notation
import ./sequence { Sequence }
import ./tools { Tool }

pub data Written { strokes: Text = "", tools: List<Tool> = [] }
pub Written is Json

pub fn Written.of(sequence: Sequence) -> Written {
  Written { strokes: notation.write(sequence), tools: sequence.tools() }
}

// Gives none if the text has been damaged, since it comes from outside the page.
pub fn Written.sequence(self) -> Sequence? {
  notation.read(@strokes, @tools) catch _ { return none }
}
