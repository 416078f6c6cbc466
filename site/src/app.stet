import widgets/tooltips
import ./board { Board }
import ./hold_panel { HoldPanel, VerdictCard }
import ./commands
import ./inspector { Inspector }
import ./toolbar { Toolbar }
import ./top_bar { TopBar }

view Page() {
  <div class="app" on.keydown={commands.press_key(event)}>
    <TopBar/>
    <main class="bench dark"><Toolbar/><Board/><Inspector/></main>
    <aside class="findings" aria-label="Findings">
      <VerdictCard/>
      <HoldPanel/>
    </aside>
    <tooltips.Tooltips/>
  </div>
}
