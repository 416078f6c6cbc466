// The setup sheet, which is printed in place of the page while it's open.
import fields
import icons { Icon }
import locale
import extra/data_table
import widgets/dialog
import ./dirt_panel { LargestSpeck, ShiftTable, shift_key }
import ./drawing { Fixture, Part, Plate, Points, Upright }
import ./rules/datums
import ./rules/dirt
import ./rules/job { Job }
import ./rules/loads
import ./rules/moves
import ./rules/plan { Mounting, Piece, Plan }
import ./rules/review
import ./rules/seating
import ./rules/vector { Vector }
import ./rules/words

pub view SetupSheet(job: Job, on.close) {
  var today = locale.local_date(Clock.now())

  <dialog.Dialog class="setup-sheet light" aria-label="Setup sheet" on.close={on.close()}>
    <header>
      <hgroup>
        <p>
          "Fixture setup sheet" if @today is some(day) { " · {locale.date(day)}" }
        </p>
        <h2>{job.title()}</h2>
      </hgroup>
      <button class="primary" on.click={Window.print()}><Icon name={icons.printer}/>"Print"</button>
      <button on.click={on.close()}>"Close"</button>
    </header>
    <Stamp job={job}/>
    <div class="sheet-columns">
      <svg
        class="picture"
        viewBox={drawing.whole_plate}
        role="img"
        aria-label="The layout on the plate"
      >
        <Upright>
          <Plate/><Fixture plan={job.plan}/><Part plan={job.plan}/><Points plan={job.plan}/>
        </Upright>
      </svg>
      <Steps job={job}/>
    </div>
    <section>
      <h3>"Places"</h3>
      <PlaceTable job={job}/>
      <p class="note">
        "X and Y are where each piece touches the part, in mm from the plate's bottom left corner. "
        "Hole A1 is at (10, 10). A push is in degrees counterclockwise from the X axis."
      </p>
    </section>
    if not dirt.effects(job.plan).is_empty() {
      <section>
        <h3>"If a speck of {job.speck} µm is left on a stop"</h3>
        <ShiftTable job={job}/>
        <LargestSpeck plan={job.plan}/>
        <p class="note">{shift_key(job.plan)}</p>
      </section>
    }
    <div class="signatures">
      <span>"Set up by"</span><span>"Checked by"</span><span>"Date"</span>
    </div>
  </dialog.Dialog>
}

// A layout that doesn't pass can still be printed, but nobody should mistake it for one that does.
view Stamp(job: Job) {
  verdict = words.verdict(job.plan)

  <div class="stamp {verdict.grade.name}">
    if verdict.grade == :passed {
      <p><strong>"Passes. "</strong>{verdict.detail}</p>
    } else {
      <p><strong>"Do not use this layout. "</strong>"{verdict.title}."</p>
      if review.is_off_datums(job.plan) { <p>{verdict.detail}</p> }
    }
    for index, caution in job.cautions() key index {
      <p>"Caution: {words.caution_text(caution)}"</p>
    }
  </div>
}

view Steps(job: Job) {
  <section>
    <h3>"Steps"</h3>
    <ol>
      for index, stop in job.plan.stops key index {
        <li>"Bolt stop {index + 1} in hole " <strong>{stop.hole.name()}</strong> "."</li>
      }
      if job.plan.clamp is some(clamp) {
        <li>"Bolt the clamp in hole " <strong>{clamp.hole.name()}</strong> "."</li>
      }
      <li>
        "Swing and slide the arms to set each tip within {seating.tip_error} mm, and the clamp's push "
        "within {words.figure(seating.push_error)}°, of the figures below. Tighten them."
      </li>
      <li>"Wipe the stops and the part's edges, and lay the part against all three stops."</li>
      <li>"Close the clamp to " <strong>"{job.force} N"</strong> "."</li>
      <li>"Check that a feeler gauge won't go in at any stop, and then measure."</li>
    </ol>
  </section>
}

data PlaceRow {
  piece: Text,
  hole: Text = "",
  datum: Text = "",
  x: Text,
  y: Text,
  push: Text = "",
  load: Text = "",
}

PlaceRow is fields.Fields

fn columns_for(plan: Plan) -> List<data_table.Column> {
  columns.filter(column => column.field != "datum" or not datums.marked(plan.outline).is_empty())
}

const columns: List<data_table.Column> = [
  data_table.column("piece", "Piece", sortable: false),
  data_table.column("hole", "Hole", sortable: false),
  data_table.column("datum", "Datum", sortable: false),
  data_table.column("x", "X", sortable: false, numeric: true),
  data_table.column("y", "Y", sortable: false, numeric: true),
  data_table.column("push", "Push", sortable: false, numeric: true),
  data_table.column("load", "Load", sortable: false, numeric: true),
]

view PlaceTable(job: Job) {
  live table = data_table.table(
    job.plan.pieces().map(piece => row_for(job, piece)),
    row => row.piece,
    columns_for(job.plan),
  )

  <data_table.Table
    table={@table}
    label="Places"
    empty="Nothing has been placed."
    cards={false}
    class="places"
  />
}

fn row_for(job: Job, piece: Piece) -> PlaceRow {
  at = moves.position_of(job.plan, piece)
  row = PlaceRow {
    piece: words.name_of(piece),
    x: words.figure(at.x, places: 1),
    y: words.figure(at.y, places: 1),
  }

  Mounting { head, hole, .. } = job.plan.mounting(piece) else return row
  share = if piece is :stop(index) { loads.shares(job.plan).get(index) } else { some(1.0) }
  PlaceRow {
    ..row,
    hole: hole.name(),
    datum: if piece == :clamp { "" } else { job.plan.outline.datum(head.edge)?.letter else "none" },
    push: bearing(head.aim),
    load: share.map(part => words.load_text(part * F64(job.force))) else "",
  }
}

fn bearing(direction: Vector) -> Text {
  "{words.figure(direction.degrees().round().floor_mod(360.0))}°"
}
