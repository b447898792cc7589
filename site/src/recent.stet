// The list called Recent, which has the saved work that something else has replaced.
import storage
import ./rules/drawing { Drawing }
import ./rules/shelf { Shelf }
import ./rules/written { Written }

live saved = storage.slot("recent", List<Written>())

pub live drawings = Shelf.of(readable(@saved.value)).drawings

// Puts a drawing at the top, even if it's listed already. Returns false if the list couldn't be
// saved.
pub fn keep(drawing: Drawing) -> Bool {
  @saved.change(entries => {
    entries = Shelf.of([drawing] + readable(entries)).drawings.map(it => Written.of(it))
  })

  not @saved.has_failed
}

fn readable(entries: [Written]) -> List<Drawing> { entries.filter_map(entry => entry.drawing()) }
