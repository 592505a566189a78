import icons
import widgets/toasts
import widgets/tooltips
import ./chart/chart { Chart }
import ./desk
import ./icon_button { IconButton }
import ./mission
import ./panels/sidebar { Sidebar }

task show_the_drift { desk.replay(0.0) }

view Page() {
  <div class="app dark">
    <header>
      <img src="/icon.svg" alt="" width="28" height="28"/>
      <h1>"Search Boxes Over Drift"</h1>
      <IconButton
        icon={icons.undo_2}
        label="Undo"
        disabled={not desk.can_undo or mission.is_under_way}
        on.click={desk.step_back()}
      />
      <IconButton
        icon={icons.redo_2}
        label="Redo"
        disabled={not desk.can_redo or mission.is_under_way}
        on.click={desk.step_forward()}
      />
    </header>
    <main>
      <Chart/>
      <Sidebar/>
    </main>
    <toasts.ToastList/>
    <tooltips.Tooltips/>
  </div>
}
