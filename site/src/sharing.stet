// Links that carry a sequence, such as a teacher might set as an exercise.
import browser
import router
import url
import widgets/toasts
import ./rules/sequence { Sequence, max_cylinders }
import ./rules/tools { tools_named }
import ./rules/written { Written }
import ./work

// The sequence of the link that is in the address.
var linked: Sequence? = none

pub action copy_link() {
  skip if running

  written = Written.of(work.sequence)
  query = url.build_query([
    url.Param { name: "strokes", value: written.strokes.replace("−", "-") },
    url.Param { name: "tools", value: written.tools.map(tool => "{tool.name}").join(" ") },
  ])
  if await Clipboard.write("{window.location.origin}/?{query}") {
    toasts.show("Copied a link to this sequence.", kind: :success)
  } else {
    toasts.show("This browser wouldn’t copy the link.", kind: :error)
  }
}

pub fn open_link() {
  strokes = router.query("strokes") else return
  listed = router.query("tools") else ""
  names = listed.words().list()
  tools = tools_named(names[..min(names.size, max_cylinders)])
  @linked = Written { strokes, tools }.sequence()
  if @linked is some(linked) {
    work.look_at(linked)
  } else {
    router.replace("/")
    toasts.show("The sequence in that link can’t be read.", kind: :error)
  }
}

// The link is taken out of the address once the sequence changes, or a reload would undo that.
task leave_link {
  run while @linked is some(linked) and linked != work.sequence

  router.replace("/")
  @linked = none
}
