// The ships that wait at the quay, from the easiest to load to the hardest.
import ./job { Goals, Job }
import ./ship { Fitting, Ship, Weight, lay_out }
import ./vector { at }

pub const jobs: List<Job> = [marigold, puffin, crooked_meg, kittiwake, heron, empress, curlew]

pub const marigold = Job {
  name: "Marigold",
  briefing: "A patient old barge with wide hatches. Keep her level, and stop before her load mark goes under.",
  weather: :morning,
  ship: Ship {
    beam: 14.4,
    depth: 4.8,
    bilge_radius: 1.2,
    load_mark: 3.6,
    empty: Weight { amount: 20.0, center: at(0.0, 2.4) },
    holds: lay_out([(8, 6), (8, 6), (8, 6)]),
  },
  supply: 2000,
  lean_limit: 3.0,
  swell_height: 2.8,
  goals: Goals { order: 1200, shifted: 110, bursts: 6, spilled: 100 },
}

pub const puffin = Job {
  name: "Puffin",
  briefing: "Grain slides about in a slack hold, but a full one can't shift. Fill some holds to the brim, and leave the rest empty.",
  weather: :noon,
  ship: Ship {
    beam: 14.6,
    depth: 5.6,
    bilge_radius: 2.0,
    load_mark: 4.0,
    empty: Weight { amount: 24.0, center: at(0.0, 3.0) },
    holds: lay_out([(7, 3), (10, 4), (7, 3)]),
  },
  supply: 2000,
  lean_limit: 2.5,
  swell_height: 3.1,
  goals: Goals { order: 1340, shifted: 40, bursts: 7, spilled: 100 },
}

pub const crooked_meg = Job {
  name: "Crooked Meg",
  briefing: "Her engine and wheelhouse are all on one side, so she has never floated straight. Make the cargo her counterweight.",
  weather: :sunset,
  ship: Ship {
    beam: 15.2,
    depth: 5.6,
    bilge_radius: 1.8,
    load_mark: 4.2,
    empty: Weight { amount: 27.0, center: at(-2.9, 2.6) },
    holds: lay_out([(10, 4), (9, 5), (6, 4)]),
    fittings: [Fitting { kind: :wheelhouse, middle: -6.45, width: 2.1, height: 2.4 }],
  },
  supply: 2100,
  lean_limit: 2.0,
  swell_height: 3.1,
  goals: Goals { order: 1480, shifted: 50, bursts: 7, spilled: 100 },
}

pub const kittiwake = Job {
  name: "Kittiwake",
  briefing: "The wind shifts after every burst, and the dotted arc takes no account of it. High arcs drift furthest, but there's a mast to clear.",
  weather: :gale,
  ship: Ship {
    beam: 17.8,
    depth: 5.6,
    bilge_radius: 2.2,
    load_mark: 4.0,
    empty: Weight { amount: 30.0, center: at(0.0, 3.6) },
    holds: lay_out([(6, 4), (9, 5), (9, 5), (6, 4)]),
    fittings: [Fitting { kind: :mast, middle: 0.0, width: 0.3, height: 3.2 }],
  },
  supply: 2300,
  lean_limit: 2.0,
  winds: [6, 9, -5, 4, -8, 11, -3],
  swell_height: 3.3,
  goals: Goals { order: 1750, shifted: 40, bursts: 8, spilled: 120 },
}

pub const heron = Job {
  name: "Heron",
  briefing: "Narrow and top-heavy, so a long burst swings her hatches away. Loose grain in her wide hold can roll her over in the swell.",
  weather: :dawn,
  ship: Ship {
    beam: 13.6,
    depth: 5.6,
    bilge_radius: 2.0,
    load_mark: 4.1,
    empty: Weight { amount: 26.0, center: at(0.0, 5.0) },
    holds: lay_out([(4, 4), (15, 5), (4, 4)]),
  },
  supply: 2000,
  lean_limit: 2.0,
  swell_height: 3.2,
  goals: Goals { order: 820, shifted: 40, bursts: 8, spilled: 80 },
}

pub const empress = Job {
  name: "Empress",
  briefing: "Five holds, no two alike, a night wind and the heaviest swell of the season. Work out which holds balance before you pour.",
  weather: :night,
  ship: Ship {
    beam: 20.6,
    depth: 6.0,
    bilge_radius: 2.2,
    load_mark: 4.3,
    empty: Weight { amount: 38.0, center: at(0.0, 5.0) },
    holds: lay_out([(7, 5), (5, 3), (9, 3), (8, 4), (6, 4)]),
    fittings: [Fitting { kind: :funnel, middle: 1.85, width: 1.5, height: 2.4 }],
  },
  supply: 2800,
  lean_limit: 1.0,
  winds: [-4, 5, 8, -6, 3, 7],
  swell_height: 3.6,
  goals: Goals { order: 2200, shifted: 50, bursts: 9, spilled: 120 },
}

// She only balances with her first and last holds both slack, and the last is too wide to strap.
pub const curlew = Job {
  name: "Curlew",
  briefing: "Her order only balances with both big holds slack, and there aren't the hours to strap them both. Strap what you can, and trim what you can't.",
  weather: :mist,
  ship: Ship {
    beam: 18.0,
    depth: 5.6,
    bilge_radius: 2.0,
    load_mark: 3.85,
    empty: Weight { amount: 33.0, center: at(0.0, 3.5) },
    holds: lay_out([(10, 6), (4, 4), (18, 4)]),
  },
  supply: 2200,
  lean_limit: 1.5,
  swell_height: 2.4,
  goals: Goals { order: 1500, shifted: 60, bursts: 7, spilled: 60 },
}
