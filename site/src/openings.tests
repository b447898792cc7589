// Two tabs open and edit things by turns, beside a plain model of the save and of Recent.
import random
import test_tabs { BrowserTab, css, open_tab, wait }
import ./visits { enter, open_example, pick, recent_in }

with test_tabs

// A drawing is written here as Recent lists it, with its strokes and then its tools.
const example = "A+ B+ B− A− Clamp, Drill"
const linked = "(A+ B+) A− B− Clamp, Drill"
const link = "/?strokes=(A%2BB%2B)A-B-"

fn drawing_in(tab: BrowserTab) -> Text {
  "{tab.value("Sequence")} {tab.texts(css(".name .tool")).join(", ")}"
}

data Model { saved: Text, recent: List<Text> }

fn Model.put_on_top(edit self, entry: Text) {
  if entry == example { return }
  @recent.retain(other => other != entry)
  @recent.insert(0, entry)
  @recent.truncate(10)
}

fn Model.replace_with(edit self, drawing: Text) {
  if @saved != drawing { @put_on_top(@saved) }
  @saved = drawing
}

const sequences: List<Text> = [
  "A+ B− A− B+", "A− B+ A+ B−", "A− B− A+ B+", "B+ A+ B− A−", "B− A+ B+ A−", "B+ A− B− A+",
  "B− A− B+ A+", "A+ B− B+ A−", "A− B+ B− A+", "A− B− B+ A+", "B+ A+ A− B−", "B− A+ A− B+",
  "B+ A− A+ B−", "B− A− A+ B+", "A+ A−", "A− A+",
]

type Deed = type_in | open_link | undo_link | open_example | pick_any | pick_oldest

test "each tab has its link or the saved work, and Recent has the ten newest entries" {
  set_time_limit(4m)
  var rng = random.new(each(1, 2, 3))
  var deeds = List.filled(3, Deed.all[..] + [:open_link, :type_in]).flat_map(all => all)
  rng.shuffle(edit deeds)

  tabs = [open_tab("/"), open_tab("/")]
  open_example(tabs[0], "Clamp and drill")
  entries = sequences[..10].map(text => `{"strokes":"` + text + `","tools":["clamp","drill"]}`)
  for tab in tabs { tab.store(:local, "recent", "[{entries.join(",")}]") }
  var model = Model { saved: example, recent: sequences[..10].map(text => "{text} Clamp, Drill") }
  var is_looking = [false, false]
  for deed in deeds {
    at = rng.below(2)
    tab = tabs[at]
    match deed {
      :type_in => {
        enter(tab, sequences[rng.between(8, 15)])
        if is_looking[at] { model.put_on_top(model.saved) }
        model.saved = drawing_in(tab)
      }
      :open_link => tab.visit(link)
      :undo_link => if is_looking[at] { tab.click("Undo") }
      :open_example => {
        open_example(tab, "Clamp and drill")
        model.replace_with(example)
      }
      :pick_any | :pick_oldest => {
        place = if deed == :pick_oldest { 10 } else { rng.between(1, 10) }
        picked = model.recent[place - 1]
        pick(tab, place)
        model.put_on_top(picked)
        model.replace_with(picked)
      }
    }

    is_looking[at] = deed == :open_link
    wait(100ms)
    for place, seen in tabs {
      expected = if is_looking[place] { (link, linked) } else { ("/", model.saved) }
      expect (seen.address(), drawing_in(seen)) == expected
      expect recent_in(seen, with_details: true) == model.recent
    }
  }
}
