// How a speck of dirt on each stop would shift the measurements.
import fields
import extra/data_table
import ./document
import ./findings
import ./number_field { NumberField }
import ./rules/dirt
import ./rules/job { Job }
import ./rules/plan { Plan }
import ./rules/tolerance
import ./rules/words

// A shift of more than this many times the speck is picked out.
const notable_gain = 1.5

const about_shifts: Text =
  "Shifts are in µm, and bold if they're over {notable_gain} times the speck. "
    + "An edge's is + if it moves outward, and a bore's is how far its center moves. "
    + "Worst allows for specks on several stops at once."

const about_used: Text =
  " Tol. is the tolerance either way, and Used is the worst shift as a share of it, rounded up."

pub fn shift_key(plan: Plan) -> Text {
  if plan.has_tolerances() { about_shifts + about_used } else { about_shifts }
}

pub view DirtPanel() {
  <section>
    <header>
      <h3>"A speck of dirt on"</h3>
      <NumberField
        field={:speck}
        number={document.current.speck}
        on.accept={document.replace_with(Job { ..document.current, speck: value })}
      />
    </header>
    if findings.nudges.is_empty() {
      <p class="muted">"There are shifts to show once three stops locate the part."</p>
    } else {
      <StopChoice/>
      <Shifts/>
    }
  </section>
}

view StopChoice() {
  <div class="stop-choice" role="group" aria-label="The stop with the speck on it">
    for index in 0..3 {
      <button
        class="plain choice stop-{index + 1}"
        aria-label="Speck on stop {index + 1}"
        aria-pressed={index == findings.dirty_stop}
        on.click={findings.show_speck(index)}
      >
        "Stop" <span class="dot">"{index + 1}"</span>
      </button>
    }
  </div>
}

view Shifts() {
  if document.layout.probes.is_empty() {
    <p class="muted">"Add points with the Measure tool, to see how far each one would shift."</p>
    return
  }
  <ShiftTable job={document.shown} marked={findings.dirty_stop}/>
  <LargestSpeck plan={document.layout}/>
  <p class="muted">{shift_key(document.layout)}" The picture exaggerates the shifts."</p>
  if findings.is_off_datums {
    <p class="muted">"These figures are for stops that are off the part's datums."</p>
  } else if findings.verdict.grade != :passed {
    doubt = if findings.is_too_close { "may not do once it's set up" } else { "doesn't do yet" }
    <p class="muted">
      "These figures suppose that the part is pressed onto its stops, which this layout {doubt}."
    </p>
  }
}

pub view LargestSpeck(plan: Plan) {
  if tolerance.allowance(plan) is some(allowance) {
    <p class="allowance">{words.allowance_text(allowance)}</p>
  }
}

data ShiftRow {
  index: Size,
  point: Text,
  stop_1: F64,
  stop_2: F64,
  stop_3: F64,
  worst: F64,
  tolerance: Int?,
  used: Int?,
}

ShiftRow is fields.Fields

const columns: List<data_table.Column> = [
  data_table.column("point", "Point", sortable: false),
  data_table.column("stop_1", "Stop 1", sortable: false, numeric: true),
  data_table.column("stop_2", "Stop 2", sortable: false, numeric: true),
  data_table.column("stop_3", "Stop 3", sortable: false, numeric: true),
  data_table.column("worst", "Worst", sortable: false, numeric: true),
]

const tolerance_columns: List<data_table.Column> = [
  data_table.column("tolerance", "Tol.", sortable: false, numeric: true),
  data_table.column("used", "Used", sortable: false, numeric: true),
]

fn rows_of(job: Job) -> List<ShiftRow> {
  (effects, used) = (dirt.effects(job.plan), tolerance.used(job.plan, job.speck))
  List.filled_by(effects.size, index => {
    gains = effects[index].readings
    ShiftRow {
      index,
      point: words.name_of(:probe(index)),
      stop_1: gains[0],
      stop_2: gains[1],
      stop_3: gains[2],
      worst: effects[index].worst,
      tolerance: job.plan.callouts[index].tolerance,
      used: used[index],
    }
  })
}

table gain_in(field: Str, row: ShiftRow) -> F64 {
  "stop_1" | _ => row.stop_1
  "stop_2" | _ => row.stop_2
  "stop_3" | _ => row.stop_3
  _        | _ => row.worst
}

// `marked` is the stop whose column stands out.
pub view ShiftTable(job: Job, marked: Size? = none) {
  live table = data_table.table(
    rows_of(job),
    row => row.point,
    if job.plan.has_tolerances() { columns + tolerance_columns } else { columns },
  )

  <data_table.Table table={@table} label="Shifts in micrometers" cards={false} class="shifts">
    view cell(row, field) {
      probe = job.plan.probes.get(row.index) else return
      gain = gain_in(field, row)
      if field == "point" {
        "{row.point} " <small>{words.kind_of(probe)}</small>
        name = job.plan.callouts[row.index].name
        if not name.is_empty() { " " <span class="point-name">{name}</span> }
      } else if field == "tolerance" {
        if row.tolerance is some(microns) { "±{microns}" }
      } else if field == "used" {
        if row.used is some(percent) {
          <span class="used" class.over={tolerance.is_over(percent)}>"{percent}%"</span>
        }
      } else {
        <span
          class="shift"
          class.notable={gain.abs() > notable_gain}
          class.marked={marked is some(index) and field == "stop_{index + 1}"}
        >
          {words.shift_text(
            gain * F64(job.speck),
            is_signed: probe is :on_edge(_) and field != "worst",
          )}
        </span>
      }
    }
  </data_table.Table>
}
