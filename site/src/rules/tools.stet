// What a cylinder carries. The tool changes the drawing and the words, and never the circuit.
pub table Tool | label: Str | going_out: Str        | coming_back: Str {
  clamp        | "Clamp"    | "grips the part"      | "releases the part"
  drill        | "Drill"    | "goes in"             | "backs out"
  feeder       | "Feeder"   | "feeds a part"        | "draws back"
  stamp        | "Stamp"    | "marks the part"      | "lifts off"
  ejector      | "Ejector"  | "pushes the part off" | "draws back"
}

// The tool for a new cylinder, which is one that the machine doesn't have yet if there is one.
pub fn Tool.first_unused(used: [Tool]) -> Tool {
  Tool.all.first_where(tool => not used.has(tool)) else :clamp
}

// Each name's tool, in the same place. An unknown name gets a tool that no other has, while they
// last.
pub fn tools_named(names: [Str]) -> List<Tool> {
  var used = names.filter_map(name => Tool.from_name(name)), tools = List<Tool>()
  for name in names {
    tool = Tool.from_name(name) else Tool.first_unused(used)
    used.push(tool)
    tools.push(tool)
  }

  tools
}
