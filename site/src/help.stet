import widgets/dialog
import widgets/shortcuts
import ./commands { commands }

pub view Help(on.close) {
  <dialog.Dialog class="help" aria-label="Help" on.close={on.close()}>
    // If Close had the focus, a small screen would open at the end.
    <h2 tabindex="-1" autofocus>"How it works"</h2>
    <p>
      "A flat part can slide two ways and turn. Three stops take those freedoms away, but a stop can "
      "only push. So a layout passes only when the clamp presses the part onto all three, even with "
      "each piece 0.5 mm along its edge from its place, and the lean 2° off."
    </p>
    <p>
      "The part is taken to be rigid, and the stops to have no friction. The clamp's pad grips, so "
      "it pushes along its own barrel. The plate's holes are 20 mm apart."
    </p>
    <h3>"Datums"</h3>
    <p>
      "Use the Datum tool to mark the edges that the drawing locates the part by. If any edge is A, "
      "exactly two stops must be on A edges, and if any is B, exactly one must be on a B edge. The "
      "clamp may go anywhere. The suggestions, the green and Add a stop all keep to the datums."
    </p>
    <h3>"Tolerances"</h3>
    <p>
      "Select a point to give it a name, and a tolerance, which is how far it may be off either way. "
      "Under Dirt, Used is its worst shift as a percentage of that, rounded up. A point that's over "
      "25% gets a caution, though the layout can still pass. Dirt also gives the largest speck at "
      "which no point is over, and the suggestions aim to keep the highest Used figure low."
    </p>
    <h3>"Keeping a stop or the clamp"</h3>
    <p>
      "If a piece is already set, tick its box under Suggestions, such as “Keep stop 2 where it is”. "
      "It then has the same number, place and hole in every suggestion, and the others are placed "
      "round it. A kept stop still has to be off rough edges and out of the probe's way. Removing a "
      "stop, or opening another job, clears the stops' ticks."
    </p>
    <h3>"Keys"</h3>
    <p>
      "Tab goes from piece to piece. The arrows move the selected one by 1 mm, or by 10 with Shift, "
      "and Enter goes to its settings. M, S and C go to the button that adds a piece. With the "
      "Datum tool, Tab goes from edge to edge. A or B marks one, and Delete clears it."
    </p>
    <shortcuts.Sheet commands={commands}/>
    <button on.click={on.close()}>"Close"</button>
  </dialog.Dialog>
}
