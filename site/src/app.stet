import widgets/tooltips
import ./chart/chart { Chart }
import ./panels/sidebar { Sidebar }

view Page() {
  <div class="app dark">
    <header>
      <img src="/icon.svg" alt="" width="28" height="28"/>
      <h1>"Search Boxes Over Drift"</h1>
    </header>
    <main>
      <Chart/>
      <Sidebar/>
    </main>
    <tooltips.Tooltips/>
  </div>
}
