import test_tabs { css, open_tab, wait }
import ./rules/notation
import ./visits { enter, first_sequence, groups, open_with }

with test_tabs

test "an example opens wired directly, is saved with its tools, and can be undone" {
  tab = open_tab("/")
  tab.click("Cascade")
  tab.click("Examples")
  tab.click("Stamp and eject")
  expect tab.texts(css("#verdict")) == ["2 jams when wired directly"]
  expect open_tab("/").texts(css(".name .tool")) == ["Stamp", "Ejector"]
  tab.click("Undo")
  expect tab.value("Sequence") == first_sequence
}

test "a half-typed sequence is dropped when another is opened" {
  tab = open_tab("/")
  tab.type("Sequence", "A+ B")
  tab.click("Examples")
  expect tab.texts(css("#complaint")) == ["B needs a + or a − after it."]
  tab.click("Clamp and drill")
  expect tab.value("Sequence") == "A+ B+ B− A−" and not tab.has_text(css("form"), "needs")
}

test "a spoiled example is put right by opening it again" {
  tab = open_tab("/")
  tab.type("Sequence", "A+ B+ C+ A- C-")
  tab.click("Examples")
  tab.click("Feed, clamp and drill")
  expect tab.value("Sequence") == first_sequence
}

test "the field shows the example that was opened, whatever was drawn or typed before" {
  example = Example.all[each(0..Example.all.size)]
  tab = open_tab("/")
  for typed in ["A+ B", "", "A- A+"] {
    tab.type("Sequence", typed)
    tab.click("Examples")
    tab.click(example.title)
    expect tab.value("Sequence") == notation.write(example.sequence())
    expect tab.attribute("Sequence", "aria-invalid") != "true"
  }
}

test "two tabs show the same work, and Undo in one can't erase the other's" {
  one = open_with("A+ A-")
  other = open_with("A+ B+ A- B-")
  wait(1s)
  expect one.value("Sequence") == "A+ B+ A− B−" and one.is_disabled("Undo")
  expect not other.is_disabled("Undo")
}

test "a damaged save gives the first example" {
  tab = open_with("A+ A-")
  tab.store(:local, "sequence", `{"strokes":"A+ A+","tools":[]}`)
  tab.reload()
  expect tab.value("Sequence") == first_sequence
}

test "a save whose cuts are missing, unreadable or clashing opens with the page's groups" {
  tab = open_tab("/")
  for (cuts, count) in [
    (`,"cuts":[1,3,4]`, 3),
    ("", 2),
    (`,"cuts":[2,4]`, 2),
    (`,"cuts":[1,3,4,9]`, 2),
    (`,"cuts":[1,3,4,-9223372036854775808]`, 2),
    (`,"cuts":[1,3,4,"x"]`, 2),
    (`,"cuts":"1 3 4"`, 2),
    (`,"cuts":null`, 2),
  ] {
    tab.store(:local, "sequence", `{"strokes":"A+ B+ B- A-","tools":["stamp"]` + cuts + `}`)
    tab.reload()
    expect groups(tab) == if count == 3 { "A+ B+ / B− / A−" } else { "A+ B+ / B− A−" }
    expect tab.texts(css(".name .tool")) == ["Stamp", "Clamp"]
  }
}

test "editing goes on when nothing can be saved" {
  tab = open_tab("/")
  tab.set_storage_full(true)
  enter(tab, "A+ A-")
  expect tab.count(css(".stroke")) == 2
  for target in ["Examples", "Peck drilling", "Undo"] { tab.click(target) }
  expect tab.value("Sequence") == "A+ A−"
}
