// The buttons at the top of the page.
import icons { Icon }
import widgets/menus { Menu, MenuItem }
import ./changes
import ./commands
import ./recent
import ./rules/drawing { Drawing }
import ./rules/examples { Example }
import ./rules/notation
import ./sharing
import ./words
import ./work

pub view Toolbar() {
  <div class="row toolbar">
    <Menu class="opener">
      view label() {
        "Examples"
        <Icon name={icons.chevron_down}/>
      }
      for example in Example.all {
        <MenuItem aria-label={example.title} on.click={changes.open(Drawing(example.sequence()))}>
          <span class="choice">{example.title} <small>{example.lesson}</small></span>
        </MenuItem>
      }
    </Menu>
    <RecentMenu/>
    <IconButton label="Undo" disabled={not work.can_undo} on.click={work.undo()}>
      <Icon name={icons.undo_2}/>
    </IconButton>
    <IconButton label="Redo" disabled={not work.can_redo} on.click={work.redo()}>
      <Icon name={icons.redo_2}/>
    </IconButton>
    <IconButton label="Copy a link" on.click={sharing.copy_link()}>
      <Icon name={icons.link}/>
    </IconButton>
    <IconButton label="How it works" on.click={commands.show_help(true)}>
      <Icon name={icons.circle_question_mark}/>
    </IconButton>
  </div>
}

view RecentMenu() {
  <Menu class="opener">
    view label() {
      "Recent"
      <Icon name={icons.chevron_down}/>
    }
    for place, drawing in recent.drawings key place {
      <MenuItem on.click={changes.open_recent(drawing)}>
        <span class="choice">
          <b>{notation.write(drawing.sequence)}</b>
          <small>{words.tools_and_cuts(drawing)}</small>
        </span>
      </MenuItem>
    }
    if recent.drawings.is_empty() {
      <MenuItem disabled>"No sequence of yours has been replaced yet"</MenuItem>
    }
  </Menu>
}

view IconButton(label: Str, children: view(), ...button) {
  <button class="ghost icon" aria-label={label} data-tip={label} ...>children()</button>
}
