// The ship in cross-section, drawn from the middle of its keel.
import ../rules/pile { Pile, column_width, columns_per_meter }
import ../rules/ship { Fitting, Hold, Ship, coaming_thickness, floor_height, grain_height }
import ../rules/vector { Vector, at }
import ./paths { px }

// The bridge stands further aft, out of the grain's way, so it's only a shape in the haze. Her name
// flies from its mast, above anything that stands on the deck.
pub view Bridge(ship: Ship, name: Str) {
  live fly = 22 + 12 * name.size

  <g transform={paths.moved_to(at(0.0, ship.depth))}>
    <g class="bridge">
      <path
        class="rigging"
        d="M{px(-ship.beam / 2.0) + 6.0} 0L0-130L{px(ship.beam / 2.0) - 6.0} 0"
      />
      <path d="M-104 0v-44h-8v-5h46v-30h-7v-5h71v-78h4v78h71v5h-7v30h46v5h-8v44z"/>
      for i in -2..=2 {
        <rect class="window" x={i * 24 - 9} y="-73" width="18" height="15" rx="2"/>
      }
      <path class="pennant" d="M2-162h{@fly}l-10 11 10 11h{-@fly}z"/>
    </g>
    <text class="ship-name" x={@fly / 2 - 1} y="-146.5">{name}</text>
  </g>
}

pub view Hull(ship: Ship) {
  live outline = ship.outline()

  for i, fitting in ship.fittings key i { <DeckFitting fitting={fitting} deck={ship.depth}/> }
  <path class="topsides" d={paths.polygon(@outline)}/>
  <path
    class="bottom"
    d={paths.polygon(@outline.map(point => at(point.x, min(point.y, ship.load_mark))))}
  />
  <path
    class="deck"
    d={paths.box(-ship.beam / 2.0, ship.depth - 0.14, ship.beam / 2.0, ship.depth)}
  />
  for i, hold in ship.holds key i { <HoldSpace ship={ship} hold={hold} number={i + 1}/> }
}

view HoldSpace(ship: Ship, hold: Hold, number: Int) {
  <path class="space" d={paths.box(hold.left, floor_height, hold.right(), ship.ceiling())}/>
  <path
    class="space"
    d={paths.box(hold.hatch_left(), floor_height, hold.hatch_right(), ship.hatch_top())}
  />
  <path fill="url(#planks)" d={paths.box(hold.left, floor_height, hold.right(), ship.ceiling())}/>
  for i, x in [hold.hatch_left() - coaming_thickness, hold.hatch_right()] key i {
    <path
      class="coaming"
      d={paths.box(x, ship.ceiling(), x + coaming_thickness, ship.hatch_top())}
    />
  }
  <text class="hold-number" x={px(hold.middle())} y="-5">"{number}"</text>
}

view DeckFitting(fitting: Fitting, deck: F64) {
  live half = fitting.width / 2.0
  live top = fitting.height

  <g class="fitting {fitting.kind.name}" transform={paths.moved_to(at(fitting.middle, deck))}>
    <path d={paths.box(-@half, 0.0, @half, @top)}/>
    <path class="cap" d={paths.box(-@half, @top - 0.3, @half, @top)}/>
    match fitting.kind {
      :wheelhouse => {
        <path class="pane" d={paths.box(0.25 - @half, @top - 1.2, -0.1, @top - 0.55)}/>
        <path class="pane" d={paths.box(0.1, @top - 1.2, @half - 0.25, @top - 0.55)}/>
      }
      :funnel | :mast => <path class="band" d={paths.box(-@half, @top - 1.1, @half, @top - 0.7)}/>
    }
  </g>
}

// The top of a pile, through the middle of each column and out to the walls.
fn surface(hold: Hold, pile: Pile) -> List<Vector> {
  tops = List.filled_by(
    hold.columns,
    i => at(hold.column_middle(i), grain_height(pile.columns[i].level)),
  )
  [at(hold.left, tops[0].y)] + tops + [at(hold.right(), tops[tops.size - 1].y)]
}

// Grain that's heaped above the ceiling is drawn apart, since it's only as wide as the hatch.
pub view Heap(ship: Ship, hold: Hold, pile: Pile) {
  live top = surface(hold, pile)
  live below_deck = @top.map(point => at(point.x, min(point.y, ship.ceiling())))
  live in_hatch = @top
    .filter(point => hold.is_under_hatch(point.x))
    .map(point => at(point.x, max(point.y, ship.ceiling())))

  <g class="heap" fill="url(#wheat)">
    <path d={filled(@below_deck, hold.left, hold.right(), floor_height)}/>
    <path d={filled(@in_hatch, hold.hatch_left(), hold.hatch_right(), ship.ceiling())}/>
  </g>
}

// The shape that's under a line, between two walls and above a floor.
fn filled(top: [Vector], left: F64, right: F64, floor: F64) -> Text {
  (first, last) = (top[0], top[top.size - 1])
  paths.polygon([at(left, floor), at(left, first.y)] + top + [at(right, last.y), at(right, floor)])
}

const tarpaulin_depth = 0.45

// A tarpaulin lies over the grain, and a strap for each meter holds it down to the floor.
pub view Straps(ship: Ship, hold: Hold, pile: Pile) {
  live top = surface(hold, pile).map(point => at(point.x, min(point.y, ship.ceiling())))
  live hem = @top.map(point => at(point.x, max(point.y - tarpaulin_depth, floor_height)))

  // Grain that's up in the hatch is covered too.
  live peak = surface(hold, pile).map(point => point.y).max() else floor_height

  <g class="straps">
    if @peak > ship.ceiling() {
      <path
        class="tarpaulin"
        d={paths.box(hold.hatch_left(), ship.ceiling(), hold.hatch_right(), @peak)}
      />
    }
    <path class="tarpaulin" d={paths.polygon(@top + @hem.reversed())}/>
    for column in 1..hold.columns by columns_per_meter {
      x = hold.left + F64(column) * column_width
      <path class="strap" d={paths.line([at(x, floor_height), at(x, @top[column].y)])}/>
    }
  </g>
}

pub view HatchCover(ship: Ship, hold: Hold) {
  live rim = ship.hatch_top()

  <path
    class="cover"
    d={paths.box(hold.hatch_left() - 0.3, @rim, hold.hatch_right() + 0.3, @rim + 0.2)}
  />
}

// At sea a dashed line shows where the loose grain lay at the quay.
pub view StowLine(hold: Hold, stow: Pile) {
  if 0 < stow.measures() < stow.capacity() and not stow.is_strapped {
    <path class="stow-line" d={paths.line(surface(hold, stow))}/>
  }
}

pub view LoadMark(position: Vector, is_underwater: Bool) {
  <g class="load-mark" class.underwater={is_underwater} transform={paths.moved_to(position)}>
    <circle r="9"/>
    <path d="M-16 0h32"/>
    if position.x > 0.0 {
      <text class="one-line" x="22" y="5">"Load mark"</text>
      <text class="two-lines" x="22" y="-6">"Load " <tspan x="22" dy="34">"mark"</tspan></text>
    }
  </g>
}
