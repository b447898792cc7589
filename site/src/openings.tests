// Opening an example, a link or an entry of Recent.
import random
import test_tabs { BrowserTab, css, open_tab, wait }
import ./rules/examples { Example }
import ./rules/notation
import ./visits { enter, first_sequence, open_example, pick, recent_in }

with test_tabs

test "an example opens wired directly, is saved with its tools, and can be undone" {
  tab = open_tab("/")
  tab.click("Cascade")
  open_example(tab, "Stamp and eject")
  expect tab.texts(css("#verdict")) == ["2 jams when wired directly"]
  expect open_tab("/").texts(css(".name .tool")) == ["Stamp", "Ejector"]
  tab.click("Undo")
  expect tab.value("Sequence") == first_sequence
}

test "opening the example that is on show wires it directly, and adds no step" {
  tab = open_tab("/")
  open_example(tab, "Clamp and drill")
  tab.click("Cascade")
  open_example(tab, "Clamp and drill")
  expect tab.texts(css("#verdict")) == ["2 jams when wired directly"]
  tab.click("Undo")
  expect tab.value("Sequence") == first_sequence and tab.is_disabled("Undo")
  expect recent_in(tab).is_empty()
}

test "a half-typed sequence is dropped when another is opened" {
  tab = open_tab("/")
  tab.type("Sequence", "A+ B")
  tab.click("Examples")
  expect tab.texts(css("#complaint")) == ["B needs a + or a − after it."]
  tab.click("Clamp and drill")
  expect tab.value("Sequence") == "A+ B+ B− A−" and not tab.has_text(css("form"), "needs")
}

test "a spoiled example is put right by opening it again" {
  tab = open_tab("/")
  tab.type("Sequence", "A+ B+ C+ A- C-")
  open_example(tab, "Feed, clamp and drill")
  expect tab.value("Sequence") == first_sequence
}

test "the field shows the example that was opened, whatever was drawn or typed before" {
  example = Example.all[each(0..Example.all.size)]
  tab = open_tab("/")
  for typed in ["A+ B", "", "A- A+"] {
    tab.type("Sequence", typed)
    open_example(tab, example.title)
    expect tab.value("Sequence") == notation.write(example.sequence())
    expect tab.attribute("Sequence", "aria-invalid") != "true"
  }
}

// In the rest, two tabs open and edit things by turns, beside a plain model of the save and of
// Recent.

// A drawing is written here as Recent lists it, with its strokes and then its tools.
const classic = "A+ B+ B− A− Clamp, Drill"
const linked = "(A+ B+) A− B− Clamp, Drill"
const link = "/?strokes=(A%2BB%2B)A-B-"

fn drawing_in(tab: BrowserTab) -> Text {
  "{tab.value("Sequence")} {tab.texts(css(".name .tool")).join(", ")}"
}

data Model { saved: Text, recent: List<Text> }

fn Model.put_on_top(edit self, entry: Text) {
  if entry == classic { return }
  @recent.retain(other => other != entry)
  @recent.insert(0, entry)
  @recent.truncate(10)
}

fn Model.replace_with(edit self, drawing: Text) {
  if @saved != drawing { @put_on_top(@saved) }
  @saved = drawing
}

const sequences: List<Text> = [
  "A+ B− A− B+", "A− B+ A+ B−", "A− B− A+ B+", "B+ A+ B− A−", "B− A+ B+ A−", "B+ A− B− A+",
  "B− A− B+ A+", "A+ B− B+ A−", "A− B+ B− A+", "A− B− B+ A+", "B+ A+ A− B−", "B− A+ A− B+",
  "B+ A− A+ B−", "B− A− A+ B+", "A+ A−", "A− A+",
]

type Deed = type_in | open_link | undo_link | open_example | pick_any | pick_oldest

test "each tab has its link or the saved work, and Recent has the ten newest entries" {
  set_time_limit(4m)
  var rng = random.new(each(1, 2, 3))
  var deeds = List.filled(3, Deed.all[..] + [:open_link, :type_in]).flat_map(all => all)
  rng.shuffle(edit deeds)

  tabs = [open_tab("/"), open_tab("/")]
  open_example(tabs[0], "Clamp and drill")
  entries = sequences[..10].map(text => `{"strokes":"` + text + `","tools":["clamp","drill"]}`)
  for tab in tabs { tab.store(:local, "recent", "[{entries.join(",")}]") }
  var model = Model { saved: classic, recent: sequences[..10].map(text => "{text} Clamp, Drill") }
  var is_looking = [false, false]
  for deed in deeds {
    at = rng.below(2)
    tab = tabs[at]
    match deed {
      :type_in => {
        enter(tab, sequences[rng.between(8, 15)])
        if is_looking[at] { model.put_on_top(model.saved) }
        model.saved = drawing_in(tab)
      }
      :open_link => tab.visit(link)
      :undo_link => if is_looking[at] { tab.click("Undo") }
      :open_example => {
        open_example(tab, "Clamp and drill")
        model.replace_with(classic)
      }
      :pick_any | :pick_oldest => {
        place = if deed == :pick_oldest { 10 } else { rng.between(1, 10) }
        picked = model.recent[place - 1]
        pick(tab, place)
        model.put_on_top(picked)
        model.replace_with(picked)
      }
    }

    is_looking[at] = deed == :open_link
    wait(100ms)
    for place, seen in tabs {
      expected = if is_looking[place] { (link, linked) } else { ("/", model.saved) }
      expect (seen.address(), drawing_in(seen)) == expected
      expect recent_in(seen, with_details: true) == model.recent
    }
  }
}
