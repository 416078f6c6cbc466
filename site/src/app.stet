// A planner for inspection fixtures. The rules are in rules/, the state is in document.stet,
// editor.stet, sketch.stet and findings.stet, and the other files are views.
import widgets/toasts
import widgets/tooltips
import ./board { Board }
import ./commands
import ./inspector { Inspector }
import ./side_column { SideColumn }
import ./toolbar { Toolbar }
import ./top_bar { TopBar }

view Page() {
  <div class="app" on.keydown={commands.press_key(event)}>
    <TopBar/>
    <main class="bench dark"><Toolbar/><Board/><Inspector/></main>
    <SideColumn/>
    <toasts.ToastList/>
    <tooltips.Tooltips/>
  </div>
}
