import ./notation
import ./samples { Row, cuts_from, every_sequence, sequence_from }
import ./sequence { letter }

// Such as "|A+ B+|B− A−", with a bar for each cut.
fn written(grouping: Grouping) -> Text {
  sequence = grouping.sequence
  steps = List.filled_by(sequence.step_count, step => {
    is_cut = grouping.line_of(step) != grouping.line_of(sequence.previous_step(step))
    "{if is_cut { "|" } else { " " }}{notation.write_step(sequence, step)}"
  })

  steps.join("").trim()
}

// `cuts` counts from 1, and `position` is how many steps along the timeline the stroke is dropped.
fn dropped(strokes: Str, cuts: [Int], name: Str, position: F64) -> Text {
  sequence = notation.read(strokes) catch _ { panic("unreadable") }
  before = Grouping.with_cuts(sequence, Set.of(cuts.map(number => Size(number - 1))))
  stroke = sequence.strokes().first_where(it => it.name() == name) else panic("no such stroke")
  nth = sequence.strokes_of(stroke.cylinder).find(stroke) else panic("no such stroke")
  slot = (2.0 * position).to_int() else panic("no such slot")
  after = regroup(before, Handle { cylinder: stroke.cylinder, nth }, slot)
  added = after.added.map(cut => ", added {cut.step + 1}").join("")
  "{written(after.grouping)}{if after.has_lost_group { ", lost one" } else { "" }}{added}"
}

const nested = "A+ B+ C+ C- B- A-"

test "a stroke joins the group that it lands in, or on a cut the one on its own side" {
  expect dropped(nested, [1, 4, 6], "B+", 0.5) == "|(A+ B+) C+|C− B−|A−"
  expect dropped(nested, [1, 3, 4], "A+", 3.0) == "|B+|C+ A+|C− B− A−"
  expect dropped(nested, [1, 3, 4], "A−", 3.0) == "|A+ B+|C+|A− C− B−"
  expect dropped(nested, [1, 3, 4], "B+", 2.0) == "|A+ B+|C+|C− B− A−"
}

test "the two ends of the timeline are one cut, or else one group" {
  expect dropped(nested, [1, 2, 4], "B+", 0.0) == "|B+ A+|C+|C− B− A−"
  expect dropped(nested, [1, 4, 6], "B−", 6.0) == "|A+ B+ C+|C−|A− B−"
  expect dropped("A+ B+ C+ A- B- C-", [2, 4, 6], "A+", 1.5) == "|(A+ B+) C+|A− B−|C−"
  expect dropped("A+ B+ C+ A- B- C-", [2, 4, 6], "B+", 0.0) == "B+ A+|C+|A− B−|C−"
}

test "a group that is left empty goes, wherever it is" {
  expect dropped(nested, [1, 2, 3, 4], "B+", 0.5) == "|(A+ B+)|C+|C− B− A−, lost one"
  expect dropped(nested, [1, 2, 4], "A+", 1.5) == "|(A+ B+) C+|C− B− A−, lost one"
  expect dropped(nested, [1, 4, 6], "A−", 4.0) == "|A+ B+ C+|C− A− B−, lost one"
}

test "a stroke that lands in a group with its opposite is cut off from it" {
  expect dropped(nested, [1, 4], "B+", 3.5) == "|A+ C+|(B+ C−)|B− A−, added 4"
  expect dropped(nested, [1, 4], "A−", 2.5) == "|A+|B+ (A− C+)|C− B−, added 2"
  expect dropped("A+ A- B+ B-", [2, 4], "A−", 4.0) == "|A+|B+|B− A−, added 1"
  expect dropped("A+ B+ A- B-", [1, 2, 3], "B+", 2.5) == "|A+|(A− B+)|B−, lost one, added 3"
}

// The model does README.md's rules for moving a stroke to a row of cards: one for each step, and
// one for each cut. A cut before step 1 is the first card. It shares nothing with `regroup` or
// `editing.move`.
type Card = cut | step(List<Handle>)

fn cards_of(grouping: Grouping) -> List<Card> {
  sequence = grouping.sequence
  var cards = List<Card>(), made = List.filled(sequence.cylinders.size, Size(0))
  for step in 0..sequence.step_count {
    if grouping.line_of(step) != grouping.line_of(sequence.previous_step(step)) { cards.push(:cut) }
    var handles = List<Handle>()
    for stroke in sequence.strokes_in(step) {
      handles.push(Handle { cylinder: stroke.cylinder, nth: made[stroke.cylinder] })
      made[stroke.cylinder] += 1
    }

    cards.push(:step(handles))
  }

  cards
}

fn place_of(cards: [Card], handle: Handle) -> Size {
  cards.find_where(card => card is :step(handles) and handles.has(handle)) else panic("no card")
}

// Puts the stroke in its slot, and leaves the card that it was on, even if that is now blank.
fn carry(take cards: List<Card>, handle: Handle, slot: Slot) -> List<Card> {
  steps = List.filled_by(cards.size, at => at).filter(at => cards[at] is :step(_))
  from = place_of(cards, handle)
  if edit cards[from] is :step(handles) { handles.retain(other => other != handle) }
  if slot % 2 == 1 {
    if edit cards[steps[slot / 2]] is :step(handles) {
      handles.push(handle)
      handles.sort_by(it => it.cylinder)
    }
  } else if slot > 0 and steps[slot / 2 - 1] >= from {
    cards.insert(steps[slot / 2 - 1] + 1, :step([handle]))
  } else {
    cards.insert(steps[slot / 2], :step([handle]))
  }

  cards
}

// Looks each way from the stroke, as far as a cut, for another stroke of its cylinder.
fn part_from_its_own(edit cards: List<Card>, handle: Handle) -> Int {
  for direction in [1, -1] {
    var at: Int = place_of(cards, handle)
    loop {
      at = (at + direction).floor_mod(cards.size)
      :step(handles) = cards[at] else break
      if handles.any(other => other.cylinder == handle.cylinder) {
        cards.insert(if direction == 1 { at } else { at + 1 }, :cut)
        return 1
      }
    }
  }

  0
}

// Blank cards go, a cut at the end is one at the start, and two cuts side by side are one.
fn tidied(cards: [Card]) -> List<Card> {
  left = cards.filter(card => card != :step([]))
  var tidy: List<Card> = if left.last() == some(Card.cut) { [:cut] } else { [] }
  for card in left {
    if card != :cut or tidy.last() != some(Card.cut) { tidy.push(card) }
  }

  if tidy.last() == some(Card.cut) { _ = tidy.pop() }
  tidy
}

fn compare_with_model(before: Grouping, handle: Handle, slot: Slot) {
  var cards = carry(cards_of(before), handle, slot)
  kept = tidied(cards).count(card => card == :cut)
  added = part_from_its_own(edit cards, handle)
  after = regroup(before, handle, slot)
  expect cards_of(after.grouping) == tidied(cards)
  expect after.has_lost_group == (kept < before.count()) and after.added.size == added
  expect after.grouping.line_of(0) == 0
}

fn try_every_move(before: Grouping) {
  for cylinder in 0..before.sequence.cylinders.size {
    for nth in 0..before.sequence.strokes_of(cylinder).size {
      handle = Handle { cylinder, nth }
      (first, last) = editing.reach(before.sequence, handle)
      for slot in first..=last { compare_with_model(before, handle, slot) }
      expect regroup(before, handle, first - 3) == regroup(before, handle, first)
      expect regroup(before, handle, last + 3) == regroup(before, handle, last)
    }
  }
}

test "every move of a small sequence agrees with the model, however it was cut" {
  set_time_limit(2m)
  worlds: List<List<Size>> = [[2], [4], [2, 2], [2, 4], [2, 2, 2]]
  for sequence in every_sequence(worlds[each(0..worlds.size)]) {
    for gaps in 0..(1 << sequence.step_count) {
      if mark(sequence, cuts_from(sequence, gaps)) is :sound(before) { try_every_move(before) }
    }
  }
}

test "so does every move of a generated one" (first: Row, others: List<Row>, gaps: u32) {
  sequence = sequence_from(first, others)
  try_every_move(Grouping.with_cuts(sequence, cuts_from(sequence, gaps)))
  try_every_move(Grouping.propose(sequence))
}

test "so does every move of twenty groups" {
  strokes = List.filled_by(5, rod => "{letter(rod)}+ {letter(rod)}- ".repeat(2)).join("")
  sequence = notation.read(strokes) catch _ { panic("unreadable") }
  before = Grouping.with_cuts(sequence, cuts_from(sequence, 0))
  expect before.count() == 20
  try_every_move(before)
}
