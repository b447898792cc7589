// Links that carry a sequence, such as a teacher might set as an exercise.
import browser
import json
import router
import url
import widgets/toasts
import ./rules/sequence { max_cylinders }
import ./rules/tools { tools_named }
import ./rules/written { Written }
import ./work

var is_link_in_address = false

pub action copy_link() {
  skip if running

  written = Written.of(work.drawing)
  cuts = work.drawing.cut_numbers().map(number => "{number}").join(" ")
  var params: List<url.Param> = [
    url.Param { name: "strokes", value: written.strokes.replace("−", "-") },
    url.Param { name: "tools", value: written.tools.map(tool => "{tool.name}").join(" ") },
  ]
  if not cuts.is_empty() { params.push(url.Param { name: "cuts", value: cuts }) }

  query = url.build_query(params)
  if await Clipboard.write("{window.location.origin}/?{query}") {
    toasts.show("Copied a link to this sequence.", kind: :success)
  } else {
    toasts.show("This browser wouldn’t copy the link.", kind: :error)
  }
}

pub fn open_link() {
  strokes = router.query("strokes") else return
  listed = router.query("tools") else ""
  names = listed.words().list()
  tools = tools_named(names[..min(names.size, max_cylinders)])
  cuts_text = router.query("cuts") else ""
  cuts = numbers_in(cuts_text).map(numbers => json.encode_raw(numbers))
  if (Written { strokes, tools, cuts }).drawing() is some(linked) {
    work.look_at(linked)
    @is_link_in_address = true
    if linked.own_groups is none and not cuts_text.is_blank() {
      // It stays until it's dismissed, since the link may have been opened in the background.
      notice = "The cuts in that link couldn’t be used, so the page’s groups stand in."
      toasts.show(notice, kind: :warning, duration: 0s)
    }
  } else {
    router.replace("/")
    toasts.show("The sequence in that link can’t be read.", kind: :error)
  }
}

fn numbers_in(text: Str) -> List<Int>? {
  var numbers = List<Int>()
  for word in text.words() { numbers.push(try word.to_int()) }
  numbers
}

// The link is taken out of the address once anything is saved, or a reload would hide that.
task leave_link {
  run while @is_link_in_address and not work.is_only_looking

  router.replace("/")
  @is_link_in_address = false
}
