// How full each hold is, with a shovel for taking some out again, and the work that the gang can
// do.
import icons { Icon }
import ../harbor
import ../rules/gang { Obstacle, Work, hours_per_load }
import ../rules/pile { Pile }
import ../rules/voyage { shovelful }

table caption(work: Work) -> Str {
  :trim       => "Trim"
  :strap      => "Strap"
  :cut_straps => "Cut straps"
}

table excuse(obstacle: Obstacle) -> Str {
  :pouring       => "Pouring"
  :too_late      => "Too late"
  :empty         => "Empty"
  :strapped      => "Strapped"
  :not_strapped  => "No straps"
  :level         => "It's level"
  :too_few_hours => "No time"
}

pub view Holds() {
  live hours_left = harbor.gang.hours_left

  <section class="stowage" aria-label="Holds">
    <p class="gang">
      "Trimming gang"
      <span class="pips" aria-hidden="true">
        for hour in 0..hours_per_load { <span class.spent={hour >= @hours_left}></span> }
      </span>
      <b class="hours" role="status">"{@hours_left.with_noun("hour", "hours")} left"</b>
    </p>
    <div class="holds">
      for i, pile in harbor.cargo.piles key i { <HoldGauge index={i} pile={pile}/> }
    </div>
  </section>
}

view HoldGauge(index: Size, pile: Pile) {
  live room = pile.capacity() - pile.measures()

  <div
    class="panel hold"
    class.aimed={harbor.arc?.landing is some(:in_hold(hold, _)) and hold == index}
  >
    <span class="name">
      "Hold {index + 1}" <b class="stowed">{pile.measures().with_commas()}</b>
    </span>
    <div class="gauge"><div style.width="{100 * pile.measures() / pile.capacity()}%"></div></div>
    <small class="room">
      if pile.is_strapped {
        "Strapped"
      } else if @room == 0 {
        "Full"
      } else {
        "Room for {@room.with_commas()}"
      }
    </small>
    <button
      class="shovel icon ghost"
      aria-label="Shovel out hold {index + 1}"
      data-tip={
        if pile.is_strapped {
          "Cut the straps first"
        } else {
          "Shovel {shovelful} measures overboard"
        }
      }
      aria-disabled={not harbor.voyage.can_shovel(index)}
      on.click={harbor.shovel_out(index)}
    >
      <Icon name={icons.shovel}/>
    </button>
    <div class="work">
      <WorkButton hold={index} pile={pile} work={:trim}/>
      <WorkButton
        hold={index}
        pile={pile}
        work={if pile.is_strapped { :cut_straps } else { :strap }}
      />
    </div>
  </div>
}

// The reason is written on the button, since a phone shows no tooltips.
view WorkButton(hold: Size, pile: Pile, work: Work) {
  live hours = gang.price(work, pile)
  live price = if @hours == 0 { "Free" } else { @hours.with_noun("hour", "hours") }
  live why_not = harbor.voyage.obstacle(work, hold).map(excuse)

  <button
    aria-label="{caption(work)} {if work == :cut_straps { "on " } else { "" }}hold {hold + 1}"
    aria-description="{@price}. {@why_not else ""}"
    aria-disabled={@why_not is not none}
    on.click={harbor.work_on(hold, work)}
  >
    <span class="offer">
      {caption(work)}
      if @hours > 0 { " " <span class="price">"{@hours} h"</span> }
    </span>
    <small class="why">
      {@why_not else if @hours == 0 { @price } else { "" }}
    </small>
  </button>
}
