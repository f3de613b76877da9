// The buttons in the page's top bar.
import icons { Icon }
import ../board
import ./day_menu { DayMenu }

pub view Tools(on.settings) {
  <div class="row tools">
    <Tool
      label="Undo"
      icon={icons.undo_2}
      disabled={not board.can_undo}
      on.click={board.step_back()}
    />
    <Tool
      label="Redo"
      icon={icons.redo_2}
      disabled={not board.can_redo}
      on.click={board.step_forward()}
    />
    <Tool label="Base settings" icon={icons.settings} on.click={on.settings()}/>
    <DayMenu/>
  </div>
}

view Tool(label: Str, icon: icons.Drawing, ...button) {
  <button class="ghost icon" aria-label={label} data-tip={label} ...><Icon name={icon}/></button>
}
