import widgets/toasts
import widgets/tooltips
import ./chart/chart { Chart }
import ./desk
import ./keys
import ./panels/sidebar { Sidebar }
import ./top_bar { TopBar }

task show_the_drift { desk.replay(0.0) }

view Page() {
  <div class="app dark" on.keydown={keys.give_order(event)}>
    <TopBar/>
    <main>
      <Chart/>
      <Sidebar/>
    </main>
    <toasts.ToastList/>
    <tooltips.Tooltips/>
  </div>
}
