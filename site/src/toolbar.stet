// The buttons at the top of the page.
import icons { Icon }
import widgets/menus { Menu, MenuItem }
import ./rules/examples { Example }
import ./sharing
import ./work

pub view Toolbar() {
  <div class="row toolbar">
    <Menu>
      view label() {
        "Examples"
        <Icon name={icons.chevron_down}/>
      }
      for example in Example.all {
        <MenuItem aria-label={example.title} on.click={work.open(example.sequence())}>
          <span class="example">{example.title} <small>{example.lesson}</small></span>
        </MenuItem>
      }
    </Menu>
    <button
      class="ghost icon"
      aria-label="Undo"
      data-tip="Undo"
      disabled={not work.can_undo}
      on.click={work.undo()}
    >
      <Icon name={icons.undo_2}/>
    </button>
    <button
      class="ghost icon"
      aria-label="Redo"
      data-tip="Redo"
      disabled={not work.can_redo}
      on.click={work.redo()}
    >
      <Icon name={icons.redo_2}/>
    </button>
    <button
      class="ghost icon"
      aria-label="Copy a link"
      data-tip="Copy a link"
      on.click={sharing.copy_link()}
    >
      <Icon name={icons.link}/>
    </button>
  </div>
}
