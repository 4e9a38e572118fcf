// How full each hold is, with a shovel for taking some out again.
import icons { Icon }
import ../harbor
import ../rules/pile { Pile }
import ../rules/voyage { shovelful }

pub view Holds() {
  <section class="holds" aria-label="Holds">
    for i, pile in harbor.cargo.piles key i { <HoldGauge index={i} pile={pile}/> }
  </section>
}

view HoldGauge(index: Size, pile: Pile) {
  live room = pile.capacity() - pile.measures()

  <div
    class="panel hold"
    class.aimed={harbor.arc?.landing is some(:in_hold(hold, _)) and hold == index}
  >
    <span class="name">
      "Hold {index + 1}" <b class="stowed">{pile.measures().with_commas()}</b>
    </span>
    <div class="gauge"><div style.width="{100 * pile.measures() / pile.capacity()}%"></div></div>
    <small class="room">
      if @room == 0 { "Full" } else { "Room for {@room.with_commas()}" }
    </small>
    <button
      class="icon ghost"
      aria-label="Shovel out hold {index + 1}"
      data-tip="Shovel {shovelful} measures overboard"
      aria-disabled={not harbor.voyage.can_shovel(index)}
      on.click={harbor.shovel_out(index)}
    >
      <Icon name={icons.shovel}/>
    </button>
  </div>
}
