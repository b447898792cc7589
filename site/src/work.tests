import test_tabs { css, open_tab, wait }
import ./rules/notation
import ./visits { enter, groups, open_with }

with test_tabs

const first_sequence = "A+ B+ C+ A− C− B−"

test "edits are undone and redone, and one that changes nothing isn't a step" {
  tab = open_tab("/")
  enter(tab, "a+b+c+a-c-b-")
  tab.press_in("A+ in step 1", "left")
  expect tab.is_disabled("Undo") and tab.is_disabled("Redo")
  enter(tab, "A+ A-")
  tab.click("Add a cylinder")
  tab.click("Undo")
  expect tab.value("Sequence") == "A+ A−"
  tab.click("Undo")
  expect tab.value("Sequence") == first_sequence
  tab.click("Redo")
  tab.reload()
  expect tab.value("Sequence") == "A+ A−"
}

test "an example opens wired directly, is saved with its tools, and can be undone" {
  tab = open_tab("/")
  tab.click("Cascade")
  tab.click("Examples")
  tab.click("Stamp and eject")
  expect tab.texts(css("#verdict")) == ["2 jams when wired directly"]
  expect open_tab("/").texts(css(".name .tool")) == ["Stamp", "Ejector"]
  tab.click("Undo")
  expect tab.value("Sequence") == first_sequence
}

test "a half-typed sequence is dropped when another is opened" {
  tab = open_tab("/")
  tab.type("Sequence", "A+ B")
  tab.click("Examples")
  expect tab.texts(css("#complaint")) == ["B needs a + or a − after it."]
  tab.click("Clamp and drill")
  expect tab.value("Sequence") == "A+ B+ B− A−" and not tab.has_text(css("form"), "needs")
}

test "a spoiled example is put right by opening it again" {
  tab = open_tab("/")
  tab.type("Sequence", "A+ B+ C+ A- C-")
  tab.click("Examples")
  tab.click("Feed, clamp and drill")
  expect tab.value("Sequence") == first_sequence
}

test "the field shows the example that was opened, whatever was drawn or typed before" {
  example = Example.all[each(0..Example.all.size)]
  tab = open_tab("/")
  for typed in ["A+ B", "", "A- A+"] {
    tab.type("Sequence", typed)
    tab.click("Examples")
    tab.click(example.title)
    expect tab.value("Sequence") == notation.write(example.sequence())
    expect tab.attribute("Sequence", "aria-invalid") != "true"
  }
}

test "two tabs show the same work, and Undo in one can't erase the other's" {
  one = open_with("A+ A-")
  other = open_with("A+ B+ A- B-")
  wait(1s)
  expect one.value("Sequence") == "A+ B+ A− B−" and one.is_disabled("Undo")
  expect not other.is_disabled("Undo")
}

test "a damaged save gives the first example" {
  tab = open_with("A+ A-")
  tab.store(:local, "sequence", `{"strokes":"A+ A+","tools":[]}`)
  tab.reload()
  expect tab.value("Sequence") == first_sequence
}

test "a save whose cuts are missing, unreadable or clashing opens with the page's groups" {
  tab = open_tab("/")
  for (cuts, count) in [
    (`,"cuts":[1,3,4]`, 3),
    ("", 2),
    (`,"cuts":[2,4]`, 2),
    (`,"cuts":[1,3,4,9]`, 2),
    (`,"cuts":[1,3,4,-9223372036854775808]`, 2),
    (`,"cuts":[1,3,4,"x"]`, 2),
    (`,"cuts":"1 3 4"`, 2),
    (`,"cuts":null`, 2),
  ] {
    tab.store(:local, "sequence", `{"strokes":"A+ B+ B- A-","tools":["stamp"]` + cuts + `}`)
    tab.reload()
    expect groups(tab) == if count == 3 { "A+ B+ / B− / A−" } else { "A+ B+ / B− A−" }
    expect tab.texts(css(".name .tool")) == ["Stamp", "Clamp"]
  }
}

test "editing goes on when nothing can be saved" {
  tab = open_tab("/")
  tab.set_storage_full(true)
  enter(tab, "A+ A-")
  expect tab.count(css(".stroke")) == 2
  for target in ["Examples", "Peck drilling", "Undo"] { tab.click(target) }
  expect tab.value("Sequence") == "A+ A−"
}

type Choice = Int where 0 <= it <= 3
type Deed = undo | redo | type_in(drafts: (Choice, Choice), is_kept: Bool)

const choices: List<Text> = [first_sequence, "A+ A−", "A− A+", "A+ B+ A− B−"]

test "Undo and Redo go through just the sequences that were kept" (
  deeds: (Deed, Deed, Deed, Deed),
) {
  tab = open_tab("/")
  var kept: List<Text> = [first_sequence], at = 0
  for deed in [Deed.type_in((1, 3), true), deeds.0, deeds.1, deeds.2, deeds.3] {
    match deed {
      :undo if at > 0 => {
        tab.click("Undo")
        at -= 1
      }
      :redo if at + 1 < kept.size => {
        tab.click("Redo")
        at += 1
      }
      :type_in((first, last), is_kept) => {
        tab.type("Sequence", choices[first])
        tab.type("Sequence", choices[last])
        tab.press(if is_kept { "enter" } else { "escape" })
        if is_kept and choices[last] != kept[at] {
          at += 1
          kept = kept[..at] + [choices[last]]
        }
      }
      else => continue
    }

    expect tab.value("Sequence") == kept[at]
    expect tab.is_disabled("Undo") == (at == 0)
    expect tab.is_disabled("Redo") == (at + 1 == kept.size)
  }

  tab.reload()
  expect tab.value("Sequence") == kept[at]
}
