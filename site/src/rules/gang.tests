import ./fleet
import ./job { Job }
import ./recordings { sinking_load }
import ./samples { box_job, burst, loaded, pour_into }
import ./spout { Aim }
import ./voyage { Voyage }

test "strapping takes an hour for each meter of a hold's width, rounded up" {
  heron = Voyage(fleet.heron)
  expect heron.cargo.piles.map(pile => price(:strap, pile)) == [2, 8, 2]
}

fn levels(voyage: Voyage, hold: Int) -> List<Int> {
  voyage.cargo.piles[hold].columns.map(column => column.level)
}

test "the gang can work while she's still rocking, and doesn't change the wind" {
  var voyage = Voyage(Job { ..box_job, winds: [0, 5, 9] })
  pour_into(edit voyage, 1, Aim { tenths: 9 })
  expect voyage.phase == :settling
  voyage.work_on(1, :trim)
  expect levels(voyage, 1) == List.filled(9, 10) and voyage.wind() == 5
}

test "strapping a level hold costs the same, and may take the last hour" {
  var voyage = Voyage(box_job)
  burst(edit voyage, Aim { angle: 45, force: 47, tenths: 9 })
  for work in [Work.trim, :strap] { voyage.work_on(1, work) }
  expect voyage.gang.hours_left == 0 and voyage.cargo.piles[1].is_strapped
  expect voyage.obstacle(:cut_straps, 1) is none
}

// Steps a voyage by ticks, and checks at each that what's strapped is where it was.
fn watch(edit voyage: Voyage, strapped: [List<Int>?]) {
  while voyage.is_moving() {
    voyage.advance()
    if voyage.phase == :lost { return }
    for hold, kept in strapped { expect kept is none or kept == levels(voyage, hold) }
  }
}

// Each turn pours at one hold, has the gang work on another, and shovels a third.
type Tenths = Int where 1 <= it <= 25
data Turn { poured: u8, tenths: Tenths, worked: u8, work: Work, shoveled: u8? }

test "in any game, the hours and the straps agree with a plain account of them" (
  number: u8,
  turns: [Turn; 6],
) {
  set_time_limit(180s)
  var voyage = Voyage(fleet.jobs[number % fleet.jobs.size]), hours = 6
  holds = voyage.job.ship.holds
  var strapped: List<List<Int>?> = List.filled(holds.size, none)
  for turn in turns {
    pour_into(edit voyage, turn.poured % holds.size, Aim { angle: 35, tenths: turn.tenths })
    watch(edit voyage, strapped)
    if voyage.phase == :lost { break }

    hold = turn.worked % holds.size
    before = copy voyage
    (cost, is_needed) = match turn.work {
      :trim => (1, strapped[hold] is none and not before.cargo.piles[hold].is_level())
      :strap => (
        (holds[hold].right() - holds[hold].left - 0.01).ceil().to_int() else 99,
        strapped[hold] is none,
      )
      :cut_straps => (0, strapped[hold] is not none)
    }

    voyage.work_on(hold, turn.work)
    if is_needed and cost <= hours and levels(before, hold).sum() > 0 {
      hours -= cost
      strapped[hold] = if turn.work == :strap { levels(voyage, hold) } else { none }
    } else {
      expect voyage == before
    }

    expect voyage.gang.hours_left == hours
    if turn.shoveled is some(shoveled) { voyage.shovel_out(shoveled % holds.size) }
    watch(edit voyage, strapped)
  }

  _ = voyage.depart()
  watch(edit voyage, strapped)
}

// The Heron, with her far hold strapped, as the burst that sinks her begins.
fn doomed_heron() -> Voyage {
  var voyage = loaded(sinking_load.first(2)).voyage
  voyage.work_on(2, :strap)
  (angle, force, tenths) = sinking_load.bursts[2]
  voyage.set_aim(Aim { angle, force, tenths })
  voyage.pour()
  voyage
}

test "strapped grain stays put as she sinks, and is then spilled with the rest" {
  var voyage = doomed_heron()
  expect voyage.cargo.piles[2].is_strapped
  strapped = [none, none, some(levels(voyage, 2))]
  watch(edit voyage, strapped)
  expect voyage.phase == :lost and voyage.cargo.aboard() == 0
  expect voyage.cargo.spilled == 2000 - voyage.cargo.ashore
}

test "a shut hatch doesn't keep out the sea" {
  var voyage = doomed_heron()
  while voyage.is_moving() and voyage.phase != :sinking { voyage.advance() }

  // Each hatch has two rims, and only the strapped one's outer rim is under.
  dipped = voyage.job.ship.hatch_rims().map(rim => voyage.pose.to_world(rim).y < 0.0)
  expect voyage.phase == :sinking and voyage.cargo.piles[2].is_strapped
  expect dipped == [false, false, false, false, false, true]
}
