// The state of the game, and the clock that runs it.
import router
import widgets/dialog
import ./progress
import ./rules/berth { Berth }
import ./rules/fleet
import ./rules/gang { Work }
import ./rules/pose { tick }
import ./rules/score
import ./rules/spout { Aim }

const give_up_question = "Give up on this load?"

pub var job_number: Size = progress.next_job()
var berth = Berth(fleet.jobs[@job_number])

// Views read these parts, so that each is redrawn only when its own part changes.
pub live voyage = @berth.voyage
pub live status = @berth.status
pub live forecast = @berth.forecast()
pub live is_refused = @berth.is_refused()
pub live is_casting_off = @berth.is_casting_off()
pub live price_to_trim_and_sail = @berth.price_to_trim_and_sail()
pub live job = @voyage.job
pub live phase = @voyage.phase
pub live cargo = @voyage.cargo
pub live gang = @voyage.gang
pub live pose = @voyage.pose
pub live aim = @voyage.aim
pub live verdict = score.verdict(@voyage)
pub live can_aim = @voyage.is_between_bursts()
pub live arc = if @can_aim { some(@voyage.arc()) } else { none }
live is_underway = not @voyage.bursts.is_empty() and @verdict is none

pub fn set_aim(new_aim: Aim) { @berth.set_aim(new_aim) }
pub fn pour() { @berth.pour() }
pub fn shovel_out(hold: Size) { @berth.shovel_out(hold) }
pub fn work_on(hold: Size, work: Work) { @berth.work_on(hold, work) }

pub action declare_ready() {
  skip if running

  if @phase != :moored { return }
  shortfall = @job.goals.order - @cargo.aboard()
  if shortfall > 0 and @voyage.faults().is_empty() {
    detail = "She's {shortfall.with_noun("measure", "measures")} short, and will earn no stars."
    if not await dialog.confirm(
      "Sail without the full order?",
      detail: detail,
      accept: "Sail anyway",
      decline: "Keep loading",
    ) {
      return
    }
  }

  @berth.declare_ready()

  // On a phone, the button is a long way below the picture that shows the answer.
  Window.scroll_into_view("stage")
}

pub fn trim_and_sail() {
  if @price_to_trim_and_sail is none { return }
  @berth.trim_and_sail()
  Window.scroll_into_view("stage")
}

pub fn start_over() { begin(@job_number) }

pub action begin(number: Size) {
  skip if running

  if @is_underway
      and not await dialog.confirm(give_up_question, accept: "Give up", decline: "Carry on") {
    return
  }

  @job_number = number
  @berth = Berth(fleet.jobs[number])
  Window.focus("pour")
}

// A load isn't saved, so it would go with the page.
task guard_load {
  run while @is_underway

  await router.ask_before_leaving(give_up_question)
}

task run_clock {
  run while @voyage.is_moving()

  var last_frame = await Window.next_frame()
  var owed = 0.0
  loop {
    now = await Window.next_frame()

    // A hidden tab gets no frames, so a long gap counts as a short one.
    owed += min(now - last_frame, 250.0) / 1000.0
    last_frame = now
    while owed >= tick {
      @berth.advance()
      owed -= tick
    }
  }
}

task keep_stars {
  run while @phase == :arrived

  progress.record(@job.name, score.stars(@voyage))
}
