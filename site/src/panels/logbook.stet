// Each burst so far, so that a good aim can be found again, and the gang's work between them.
import fields
import extra/data_table { column }
import widgets/dialog
import ../harbor
import ../rules/gang { Chore }
import ../rules/voyage { Burst }
import ./wording

// A piece of work has only a title and a duration.
data Entry {
  id: Text,
  title: Text,
  angle: Text = "",
  force: Text = "",
  duration: Text,
  wind: Text = "",
  stowed: Text = "",
  spilled: Text = "",
}

Entry is fields.Fields

fn burst_entry(number: Int, burst: Burst) -> Entry {
  Entry {
    id: "burst-{number}",
    title: "{number}",
    angle: "{burst.aim.angle}°",
    force: "{burst.aim.force}%",
    duration: "{burst.aim.seconds().to_fixed(1)} s",
    wind: wording.wind(burst.wind),
    stowed: "{burst.stowed}",
    spilled: "{burst.spilled}",
  }
}

fn chore_entry(index: Int, chore: Chore) -> Entry {
  deed = match chore.work {
    :trim => "Trimmed"
    :strap => "Strapped"
    :cut_straps => "Cut straps on"
  }

  Entry {
    id: "chore-{index}",
    title: "{deed} hold {chore.hold + 1}",
    duration: chore.hours.with_noun("hour", "hours"),
  }
}

live finished = harbor.voyage.finished_bursts()
live entries = in_order(harbor.voyage.bursts[..@finished], harbor.gang.chores)

fn in_order(bursts: [Burst], chores: [Chore]) -> List<Entry> {
  var merged = List<Entry>()
  for i, burst in bursts {
    merged.push(burst_entry(i + 1, burst))

    // There's nothing to work on before the first burst.
    for index, chore in chores {
      if chore.bursts_before == i + 1 { merged.push(chore_entry(index, chore)) }
    }
  }

  merged
}

pub view Logbook(on.close) {
  live has_work = not harbor.gang.chores.is_empty()
  live columns = [
    if @has_work { column("title", "Burst or work", width: 160) } else { column("title", "Burst") },
    column("angle", "Angle", numeric: true),
    column("force", "Force", numeric: true),
    column("duration", "Duration", numeric: true),
    column("wind", "Wind", numeric: true),
    column("stowed", "In", numeric: true),
    column("spilled", "Spilled", numeric: true),
  ].map(plain => data_table.Column { ..plain, sortable: false, width: plain.width else 82 })
  live table = data_table.table(@entries, entry => entry.id, @columns, is_paged: false)

  <dialog.Dialog class="logbook" aria-label="Logbook" on.close={on.close()}>
    <h2>"The {harbor.job.name}'s logbook"</h2>
    <data_table.Table
      table={@table}
      label="Bursts and work"
      empty="Nothing has been poured yet."
      cards={false}
      style.max-height="60vh"
    />
    <footer><button on.click={on.close()}>"Close"</button></footer>
  </dialog.Dialog>
}
