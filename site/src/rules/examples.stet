// Sequences to start from, each of which shows something new.
import ./notation
import ./sequence { Sequence }
import ./tools { Tool }

pub table Example | title: Str              | lesson: Str                     | strokes: Str                        | tools: List<Tool> {
  no_overlap      | "Feed and stamp"        | "Runs as it is"                 | "A+ B+ A- B-"                       | [:feeder, :stamp]
  classic         | "Clamp and drill"       | "The textbook jam"              | "A+ B+ B- A-"                       | [:clamp, :drill]
  station         | "Feed, clamp and drill" | "Starts well, then stalls"      | "A+ B+ C+ A- C- B-"                 | [:feeder, :clamp, :drill]
  three_groups    | "Drill, then stamp"     | "Needs three groups"            | "A+ B+ B- C+ C- A-"                 | [:clamp, :drill, :stamp]
  false_start     | "Stamp and eject"       | "A stroke jumps its turn"       | "A+ A- B+ B-"                       | [:stamp, :ejector]
  pecking         | "Peck drilling"         | "One cylinder goes twice"       | "A+ B+ B- B+ B- A-"                 | [:clamp, :drill]
  whole_cell      | "The whole cell"        | "Five cylinders, some together" | "A+ B+ (A- C+) C- D+ (B- D-) E+ E-" | [:feeder, :clamp, :drill, :stamp, :ejector]
}

pub fn Example.sequence(self) -> Sequence {
  notation.read(@strokes, @tools) catch _ { panic("an example can't be read") }
}
