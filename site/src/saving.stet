// The work that is saved in the browser, which is the same for every tab.
import storage
import ./recent
import ./rules/drawing { Drawing }
import ./rules/examples { Example }
import ./rules/written { Written }

// `on.other_tab` runs when this tab finds that another one has saved.
pub helper saved_work(on.other_tab) {
  live slot = storage.slot("sequence", Written {}, on.outside_change: on.other_tab())

  // Each thing that this tab opens has a number, and the save has the work of this one.
  pub var opening = 0

  // An older build of the page doesn't write any cuts, even to say that there are none.
  pub live is_from_older_build = @slot.value.cuts is none

  pub fn drawing() -> Drawing {
    @slot.value.drawing() else Drawing(Example.station.sequence())
  }

  // A tab can miss another's save, as when it was asleep. If it has, `on.other_tab` runs before
  // this returns.
  pub fn check_for_other_tabs() { @slot.read_again() }

  // This is the only way to save, so the work of another opening is always put in Recent first. If
  // that fails, the work stays where it is.
  pub fn save(shown: Drawing, shown_opening: Int, is_edit: Bool) {
    if shown_opening != @opening {
      check_for_other_tabs()

      // An edit that arrives at the saved work may only be passing through it, as typing does.
      if @slot.value.drawing() is some(replaced) and (is_edit or replaced != shown) {
        if not recent.keep(replaced) { return }
      }
    }

    @slot.set(Written.of(shown))
    @opening = shown_opening
  }
}
