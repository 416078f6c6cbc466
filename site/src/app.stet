import ./drawing { Fixture, Part, Plate, Upright }
import ./rules/job { Example }

view Page() {
  live plan = Example.bracket.job().plan

  <main>
    <svg class="picture board" viewBox={drawing.whole_plate} role="img" aria-label="The plate">
      <Upright><Plate/><Part plan={@plan}/><Fixture plan={@plan}/></Upright>
    </svg>
  </main>
}
