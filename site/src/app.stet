import widgets/tooltips
import ./board { Board }
import ./commands
import ./hold_panel { HoldPanel, VerdictCard }
import ./inspector { Inspector }
import ./sketch
import ./sketch_views { SketchGuide }
import ./toolbar { Toolbar }
import ./top_bar { TopBar }

view Page() {
  <div class="app" on.keydown={commands.press_key(event)}>
    <TopBar/>
    <main class="bench dark"><Toolbar/><Board/><Inspector/></main>
    <aside class="findings" aria-label="Findings">
      if sketch.is_open {
        <SketchGuide/>
      } else {
        <VerdictCard/>
        <HoldPanel/>
      }
    </aside>
    <tooltips.Tooltips/>
  </div>
}
