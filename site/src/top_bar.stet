import icons
import ./desk
import ./help { Help }
import ./icon_button { IconButton }
import ./mission
import ./sharing

pub view TopBar() {
  var shows_help = false

  <header>
    <img src="/icon.svg" alt="" width="28" height="28"/>
    <h1>"Search Boxes Over Drift"</h1>
    <IconButton
      icon={icons.undo_2}
      label="Undo"
      disabled={not desk.can_undo or mission.is_under_way}
      on.click={desk.step_back()}
    />
    <IconButton
      icon={icons.redo_2}
      label="Redo"
      disabled={not desk.can_redo or mission.is_under_way}
      on.click={desk.step_forward()}
    />
    <IconButton
      icon={icons.link}
      label="Copy a link to this scenario"
      on.click={sharing.copy_link()}
    />
    <IconButton icon={icons.circle_question_mark} label="Help" on.click={@shows_help = true}/>
  </header>
  if @shows_help { <Help on.close={@shows_help = false}/> }
}
