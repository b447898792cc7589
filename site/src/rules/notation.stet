// The textbook way to write a sequence: "A+ B+ (A− B−)", where brackets hold strokes made together.
import ./sequence { End, Sequence, Stroke, Track, letter, max_cylinders, max_strokes }
import ./tools { Tool }

pub type Mistake =
  | empty
  | unexpected(found: Char)
  | no_sign(cylinder: Size)
  | unmatched_bracket
  | twice_at_once(cylinder: Size)
  | repeated(stroke: Stroke)
  | not_home(cylinder: Size, home: End)
  | skipped(cylinder: Size)
  | too_many_strokes(cylinder: Size)

pub fn Mistake.message(self) -> Text {
  match self {
    :empty => "Write some strokes, such as A+ B+ B− A−."
    :unexpected(found) =>
      "“{found}” doesn’t belong here. A stroke is a letter from A to E, then + or −."
    :no_sign(cylinder) => "{letter(cylinder)} needs a + or a − after it."
    :unmatched_bracket => "Brackets go in pairs round strokes that are made together: (A− B−)."
    :twice_at_once(cylinder) => "{letter(cylinder)} can’t make two strokes in one step."
    :repeated(stroke) => "{stroke.name()} comes twice with no {stroke.opposite_name()} between."
    :not_home(cylinder, home) => {
      "{letter(cylinder)} has to end where it began, so add {letter(cylinder)}{home.sign}."
    }
    :skipped(cylinder) => "There’s no {letter(cylinder)}. Use the letters in order."
    :too_many_strokes(cylinder) => "{letter(cylinder)} can go out and back twice at most."
  }
}

pub fn write(sequence: Sequence) -> Text {
  List.filled_by(sequence.step_count, step => write_step(sequence, step)).join(" ")
}

pub fn write_step(sequence: Sequence, step: Size) -> Text {
  names = sequence.strokes_in(step).map(stroke => stroke.name())
  if names.size == 1 { names[0] } else { "({names.join(" ")})" }
}

// The notation doesn't name the tools, so each cylinder gets the one at its place in `tools`. Those
// beyond the list get tools that aren't in use yet.
pub fn read(text: Str, tools: [Tool] = []) -> Sequence {
  strokes = read_strokes(text)
  last_cylinder = strokes.map(stroke => stroke.cylinder).max() else fail Mistake.empty

  var tracks = List<Track>()
  for cylinder in 0..=last_cylinder {
    tool = tools.get(cylinder) else Tool.first_unused(tracks.map(track => track.tool))
    tracks.push(track_of(cylinder, tool, strokes.filter(stroke => stroke.cylinder == cylinder)))
  }

  Sequence.of(tracks) else panic("each track has been checked")
}

fn read_strokes(text: Str) -> List<Stroke> {
  var strokes = List<Stroke>()
  var step: Size = 0, is_bracketed = false
  var unsigned: Size? = none
  for char in text.chars {
    if char.is_space() or char is ',' | '/' | '|' { continue }

    if unsigned.take() is some(cylinder) {
      to = end_signed(char) else fail Mistake.no_sign(cylinder)
      strokes.push(Stroke { step, cylinder, to })
      if not is_bracketed { step += 1 }
    } else if char is '(' | ')' {
      if is_bracketed == (char == '(') { fail Mistake.unmatched_bracket }
      is_bracketed = not is_bracketed
      step += 1
    } else {
      unsigned = cylinder_lettered(char) else fail Mistake.unexpected(char)
    }
  }

  if unsigned is some(cylinder) { fail Mistake.no_sign(cylinder) }
  if is_bracketed { fail Mistake.unmatched_bracket }
  strokes
}

// A keyboard types a hyphen for the minus sign, and a word processor may turn that into a dash.
table end_signed(char: Char) -> End? {
  '+'               => :extended
  '-' or '−' or '–' => :retracted
  else              => none
}

fn cylinder_lettered(char: Char) -> Size? { "ABCDE".find_bytes("{char}".upper_ascii()) }

fn track_of(cylinder: Size, tool: Tool, strokes: [Stroke]) -> Track {
  first = strokes.first() else fail Mistake.skipped(cylinder)
  home = first.to.opposite()
  for at in 1..strokes.size {
    if strokes[at].step == strokes[at - 1].step { fail Mistake.twice_at_once(cylinder) }
    if strokes[at].to == strokes[at - 1].to { fail Mistake.repeated(strokes[at]) }
  }

  if strokes.size > max_strokes { fail Mistake.too_many_strokes(cylinder) }
  if strokes.size % 2 == 1 { fail Mistake.not_home(cylinder, home) }
  Track { tool, home, times: strokes.map(stroke => Int(stroke.step)) }
}
