// The label at the left of a cylinder's row, with the menu that changes the cylinder.
import icons { Icon }
import widgets/menus { CheckboxItem, Menu, MenuItem, RadioItem }
import ../changes
import ../rules/editing
import ../rules/sequence { End, Sequence, letter }
import ../rules/tools { Tool }
import ./layout { lane, level, row_height }

pub view RowLabel(sequence: Sequence, cylinder: Size) {
  <div class="row-label cylinder-{cylinder}" style.height="{row_height}px">
    <CylinderMenu sequence={sequence} cylinder={cylinder}/>
    <div class="scale" aria-hidden="true">
      for end in End.all {
        <span style.top="{level(0, end)}px">
          if end == :extended { "out" } else { "in" }
        </span>
        <span class="sign" style.top="{lane(0, end) + 2}px">{end.sign}</span>
      }
    </div>
  </div>
}

view CylinderMenu(sequence: Sequence, cylinder: Size) {
  live tool = sequence.cylinders[cylinder].tool

  <Menu class="ghost name" aria-label="Cylinder {letter(cylinder)}, {@tool.label}">
    view label() {
      <b>{letter(cylinder)}</b>
      <span class="tool wide-only">{@tool.label}</span>
      <Icon name={icons.chevron_down}/>
    }
    for choice in Tool.all {
      <RadioItem
        checked={choice == @tool}
        on.click={changes.set_sequence(editing.set_tool(sequence, cylinder, choice))}
      >
        {choice.label}
      </RadioItem>
    }
    <hr/>
    <CheckboxItem
      checked={sequence.home(cylinder) == :extended}
      on.click={changes.set_sequence(editing.flip(sequence, cylinder))}
    >
      "Begins with its rod out"
    </CheckboxItem>
    <CheckboxItem
      checked={editing.goes_twice(sequence, cylinder)}
      on.click={changes.set_sequence(editing.toggle_repeat(sequence, cylinder))}
    >
      "Goes twice in a cycle"
    </CheckboxItem>
    <hr/>
    <MenuItem
      disabled={not editing.can_remove_cylinder(sequence)}
      on.click={changes.set_sequence(editing.remove_cylinder(sequence, cylinder))}
    >
      "Remove cylinder {letter(cylinder)}"
    </MenuItem>
  </Menu>
}
