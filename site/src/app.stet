import widgets/dialog
import widgets/toasts
import widgets/tooltips
import ./chart/chart { Chart }
import ./clock
import ./controls/moved_press
import ./keys
import ./panels/sidebar { Sidebar }
import ./sharing
import ./top_bar { TopBar }

task start {
  clock.replay_from_start()
  await sharing.open_link()
}

task follow_presses { await moved_press.follow_presses() }

view Page() {
  <div class="app dark" on.keydown={keys.run_page_command(event)}>
    <TopBar/>
    <main>
      <Chart/>
      <Sidebar/>
    </main>
    <dialog.ConfirmDialog/>
    <toasts.ToastList/>
    <tooltips.Tooltips/>
  </div>
}
