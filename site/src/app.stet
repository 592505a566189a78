import widgets/toasts
import widgets/tooltips
import ./chart/chart { Chart }
import ./desk
import ./keys
import ./panels/sidebar { Sidebar }
import ./sharing
import ./top_bar { TopBar }

task start {
  sharing.open_link()
  desk.replay(0.0)
}

view Page() {
  <div class="app dark" on.keydown={keys.give_order(event)}>
    <TopBar/>
    <main>
      <Chart/>
      <Sidebar/>
    </main>
    <toasts.ToastList/>
    <tooltips.Tooltips/>
  </div>
}
