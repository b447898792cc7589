// A drawing in the form that is saved in the browser.
import json { Json, RawJson }
import ./drawing { Drawing }
import ./notation
import ./sequence { Sequence }
import ./tools { Tool }

// `cuts` is a list of step numbers, which old saves don't have. It is read apart from the rest, so
// that damaged cuts don't cost the sequence.
pub data Written { strokes: Text = "", tools: List<Tool> = [], cuts: RawJson? = none }
pub Written is Json

pub fn Written.of(drawing: Drawing) -> Written {
  Written {
    strokes: notation.write(drawing.sequence),
    tools: drawing.sequence.tools(),
    cuts: json.encode_raw(drawing.cut_numbers()),
  }
}

// Gives none if the text has been damaged, since it comes from outside the page.
pub fn Written.drawing(self) -> Drawing? {
  sequence = notation.read(@strokes, @tools) catch _ { return none }
  cuts = @cuts_in(sequence) else return Drawing(sequence)
  Drawing.with_cuts(sequence, cuts)
}

// Gives none unless each of the cuts is the number of a step.
fn Written.cuts_in(self, sequence: Sequence) -> Set<Size>? {
  numbers = try json.try_decode<List<Int>>((try @cuts).text())
  if not numbers.all(number => 1 <= number <= sequence.step_count) { return none }
  Set.of(numbers.map(number => Size(number - 1)))
}
