// What a cylinder carries. The tool changes the drawing and the words, and never the circuit.
pub table Tool | label: Str | going_out: Str        | coming_back: Str {
  feeder       | "Feeder"   | "feeds a part"        | "draws back"
  clamp        | "Clamp"    | "grips the part"      | "releases the part"
  drill        | "Drill"    | "goes in"             | "backs out"
  stamp        | "Stamp"    | "marks the part"      | "lifts off"
  ejector      | "Ejector"  | "pushes the part off" | "draws back"
}
