import widgets/toasts
import widgets/tooltips
import ./chart/chart { Chart }
import ./desk
import ./panels/sidebar { Sidebar }

task show_the_drift { desk.replay(0.0) }

view Page() {
  <div class="app dark">
    <header>
      <img src="/icon.svg" alt="" width="28" height="28"/>
      <h1>"Search Boxes Over Drift"</h1>
    </header>
    <main>
      <Chart/>
      <Sidebar/>
    </main>
    <toasts.ToastList/>
    <tooltips.Tooltips/>
  </div>
}
