// Each burst so far, so that a good aim can be found again.
import fields
import extra/data_table { column }
import widgets/dialog
import ../harbor
import ./wording

data Entry {
  number: Int,
  angle: Int,
  force: Int,
  seconds: F64,
  wind: Int,
  stowed: Int,
  spilled: Int,
}

Entry is fields.Fields

live finished = harbor.voyage.finished_bursts()

live entries = List.filled_by(@finished, i => {
  burst = harbor.voyage.bursts[i]
  Entry {
    number: i + 1,
    angle: burst.aim.angle,
    force: burst.aim.force,
    seconds: burst.aim.seconds(),
    wind: burst.wind,
    stowed: burst.stowed,
    spilled: burst.spilled,
  }
})

pub view Logbook(on.close) {
  live columns = [
    column("number", "Burst"),
    column("angle", "Angle", numeric: true),
    column("force", "Force", numeric: true),
    column("seconds", "Duration", numeric: true),
    column("wind", "Wind", numeric: true),
    column("stowed", "In", numeric: true),
    column("spilled", "Spilled", numeric: true),
  ].map(plain => data_table.Column { ..plain, sortable: false, width: 82 })
  live table = data_table.table(@entries, entry => "{entry.number}", @columns, is_paged: false)

  <dialog.Dialog class="logbook" aria-label="Logbook" on.close={on.close()}>
    <h2>"The {harbor.job.name}'s logbook"</h2>
    <data_table.Table
      table={@table}
      label="Bursts"
      empty="Nothing has been poured yet."
      cards={false}
      style.max-height="60vh"
    >
      view cell(entry, field) {
        match field {
          "angle" => "{entry.angle}°"
          "force" => "{entry.force}%"
          "seconds" => "{entry.seconds.to_fixed(1)} s"
          "wind" => "{wording.wind(entry.wind)}"
          else => "{@table.cell_text(entry, field)}"
        }
      }
    </data_table.Table>
    <footer><button on.click={on.close()}>"Close"</button></footer>
  </dialog.Dialog>
}
