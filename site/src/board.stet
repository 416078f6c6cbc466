// The plate, on which the layout is edited.
import ./document
import ./drawing { Fixture, Part, Plate, Upright }
import ./findings
import ./motion { Escaping, Forces }

pub view Board() {
  <svg class="picture board" viewBox={drawing.whole_plate} role="group" aria-label="The plate">
    <Upright>
      <Plate/>
      if findings.shown_escape is some(escape) {
        <Escaping plan={document.layout} escape={escape} is_paused={findings.is_paused}/>
      } else {
        <Part plan={document.layout}/>
        <Forces plan={document.layout} shares={findings.shares}/>
      }
      <Fixture plan={document.layout}/>
    </Upright>
  </svg>
}
