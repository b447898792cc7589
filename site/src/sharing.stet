// Links that carry a sequence, such as a teacher might set as an exercise.
import browser
import router
import url
import widgets/toasts
import ./rules/tools { Tool }
import ./rules/written { Written }
import ./work

pub action copy_link() {
  skip if running

  written = Written.of(work.sequence)
  query = url.build_query([
    url.Param { name: "strokes", value: written.strokes.replace("−", "-") },
    url.Param { name: "tools", value: written.tools.map(tool => "{tool.name}").join(" ") },
  ])
  if await Clipboard.write("{window.location.origin}/?{query}") {
    toasts.show("Copied a link to this sequence.", kind: :success)
  } else {
    toasts.show("This browser wouldn’t copy the link.", kind: :error)
  }
}

// The link is taken out of the address once it is opened, or a reload would undo later edits.
pub fn open_link() {
  strokes = router.query("strokes") else return
  tools = (router.query("tools") else "").words().list().filter_map(name => Tool.from_name(name))
  router.replace("/")
  if (Written { strokes, tools }).sequence() is some(linked) {
    work.open(linked)
  } else {
    toasts.show("The sequence in that link can’t be read.", kind: :error)
  }
}
