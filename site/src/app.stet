// A planner for inspection fixtures. The rules are in rules/, and the state is in these files:
//
//   document.stet  the job, its history, the earlier jobs, and which pieces are ticked
//   editor.stet    the tool, the selection, the drag and the latest refusal
//   sketch.stet    the outline that's being drawn
//   fingers.stet   the fingers that are on the plate, and its zoom
//   findings.stet  which tab, motion and speck are shown
//   commands.stet  whether the setup sheet is open, and the shortcuts' listener
//
// The other files are views and their handlers. pointer.stet says how a press reaches the state.
import widgets/toasts
import widgets/tooltips
import ./board { Board }
import ./commands
import ./inspector { Inspector }
import ./side_column { SideColumn }
import ./toolbar { Toolbar }
import ./top_bar { TopBar }

view Page() {
  <div class="app" on.keydown={commands.press_key(event)}>
    <TopBar/>
    <main class="bench dark"><Toolbar/><Board/><Inspector/></main>
    <SideColumn/>
    <toasts.ToastList/>
    <tooltips.Tooltips/>
  </div>
}
