import widgets/tooltips
import ./board { Board }
import ./hold_panel { HoldPanel, VerdictCard }
import ./top_bar { TopBar }

view Page() {
  <div class="app">
    <TopBar/>
    <main class="bench dark"><Board/></main>
    <aside class="findings" aria-label="Findings">
      <VerdictCard/>
      <HoldPanel/>
    </aside>
    <tooltips.Tooltips/>
  </div>
}
