// The picture of the harbor, in layers from the sky to the ship and the spout.
import ../harbor
import ../rules/vector { at }
import ./backdrop
import ./forces { Forces }
import ./jet
import ./paths
import ./quay { Mooring, Quay, Windsock }
import ./vessel
import ./water

live job = harbor.job
live cargo = harbor.cargo
live pose = harbor.pose
live sea = harbor.voyage.sea()

// The pointer that's dragging the arc, if any.
var dragging: Int? = none
var shows_forces = false

fn follow(event: PointerEvent) {
  if @dragging != event.id { return }
  harbor.set_aim(harbor.aim.through(paths.point_at(event.x / event.width, event.y / event.height)))
}

pub view Scene() {
  <svg
    class="scene {@job.weather.name}"
    viewBox="{paths.left} {paths.top} {paths.width} {paths.height}"
    role="img"
    aria-label="The {@job.name} in cross-section"
    class.at-sea={harbor.voyage.has_sailed()}
    class.aimable={harbor.can_aim}
    on.pointerdown={
      if event.button == 0 { @dragging = event.id }
      follow(event)
    }
    on.pointermove={follow(event)}
    on.pointerup={@dragging = none}
    on.pointercancel={@dragging = none}
  >
    <Textures/>
    <backdrop.Sky/>
    <g class="far-shore"><backdrop.FarShore/></g>
    <water.Behind sea={@sea}/>
    if harbor.phase is :moored | :pouring | :settling {
      <Mooring cleat={@pose.to_world(at(-@job.ship.beam / 2.0, @job.ship.depth))}/>
    }
    <g class="shore">
      <Windsock knots={harbor.voyage.wind()}/>
      <Quay fullness={F64(@cargo.ashore) / F64(@cargo.supply)} lean_limit={@job.lean_limit}/>
    </g>
    <g class="spray"><jet.Kernels grains={harbor.voyage.spray.grains}/></g>
    <water.Surface sea={@sea}/>
    <LadenShip/>
    <g class="stream"><jet.Kernels grains={harbor.voyage.stream.airborne}/></g>
    if @shows_forces { <Forces voyage={harbor.voyage}/> }
    if harbor.arc is some(arc) { <jet.Guide arc={arc}/> }
    <g class="shore">
      <jet.Spout angle={harbor.aim.angle} is_open={harbor.voyage.stream.unpoured > 0}/>
    </g>
  </svg>
  <div class="swipe-strip"></div>
  <label class="forces-switch">
    <input type="checkbox" role="switch" checked={edit @shows_forces}/>
    "Forces"
  </label>
}

view LadenShip() {
  live ship = @job.ship

  <g class="ship" transform={paths.aboard(@pose)}>
    <vessel.Bridge ship={@ship} name={@job.name}/>
    <vessel.Hull ship={@ship}/>
    <g>
      for i, pile in @cargo.piles key i {
        <vessel.Heap ship={@ship} hold={@ship.holds[i]} pile={pile}/>
      }
    </g>
    for i, pile in @cargo.piles key i {
      if pile.is_strapped {
        <vessel.Straps ship={@ship} hold={@ship.holds[i]} pile={pile}/>
      }
      if pile.is_strapped or harbor.voyage.has_sailed() {
        <vessel.HatchCover ship={@ship} hold={@ship.holds[i]}/>
      }
    }
    if harbor.voyage.crossing is some(crossing) {
      for i, pile in crossing.stow.piles key i {
        <vessel.StowLine hold={@ship.holds[i]} stow={pile}/>
      }
    }
    for side in [-1, 1] {
      mark = at(F64(side) * @ship.beam / 2.0, @ship.load_mark)
      <vessel.LoadMark
        position={mark}
        is_underwater={not harbor.voyage.has_sailed() and @pose.to_world(mark).y < 0.0}
      />
    }
  </g>
}

view Textures() {
  <defs>
    <pattern id="wheat" width="22" height="18" patternUnits="userSpaceOnUse">
      <rect width="22" height="18" fill="#f2bd45"/>
      <path
        class="husks"
        stroke="#cf9026"
        d="M2 3l2 1M12 2l2-1M8 10l2 1M18 9l1 2M3 14l1-2M14 15l2 0"
      />
      <path
        class="husks"
        stroke="#ffe59a"
        d="M7 5l2-1M17 4l2 1M13 8l1 2M2 8l2 0M8 15l2 1M19 14l1 2"
      />
    </pattern>
    <pattern id="planks" width="30" height="15" patternUnits="userSpaceOnUse">
      <rect width="30" height="1" fill="#ffffff12"/>
    </pattern>
    <pattern id="stones" width="50" height="44" patternUnits="userSpaceOnUse">
      <path fill="none" stroke="#00000030" stroke-width="1.5" d="M0 1h50M0 23h50M10 1v22M35 23v22"/>
    </pattern>
  </defs>
}
