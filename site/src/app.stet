import widgets/tooltips
import ./chart/chart { Chart }

view Page() {
  <div class="app dark">
    <header>
      <img src="/icon.svg" alt="" width="28" height="28"/>
      <h1>"Search Boxes Over Drift"</h1>
    </header>
    <main>
      <Chart/>
    </main>
    <tooltips.Tooltips/>
  </div>
}
