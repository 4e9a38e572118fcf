// Loads that were recorded on the fleet's ships, for the tests of the rules and the page to share.
import ./fleet { crooked_meg, curlew, empress, heron, kittiwake, marigold, puffin }
import ./gang { Work }
import ./job { Job }

// Each burst is an angle, a force and tenths of a second. She lies still before the next.
pub data Load { job: Job, bursts: List<(Int, Int, Int)> }

pub fn Load.first(self, count: Size) -> Load { Load { ..self, bursts: @bursts[..count] } }

pub fn Load.and_then(self, angle: Int, force: Int, tenths: Int) -> Load {
  Load { ..self, bursts: @bursts + [(angle, force, tenths)] }
}

// A load that earns three stars on each ship, in the fleet's order.
pub const solutions: List<Load> = [
  usual_load,
  Load { job: puffin, bursts: [(40, 20, 34), (35, 63, 34), (30, 63, 34), (45, 23, 34)] },
  meg_load,
  Load { job: kittiwake, bursts: [(30, 26, 45), (65, 64, 45), (30, 29, 45), (40, 49, 45)] },
  tight_load,
  empress_load,
  curlew_load,
]

expect solutions.map(solution => solution.job) == fleet.jobs

// This leaves 400 in each of the Marigold's holds.
pub const usual_load = Load { job: marigold, bursts: [(30, 15, 40), (30, 58, 40), (30, 36, 40)] }

// She passes with either of these. Trimmed, one leans too far and one puts her mark under.
pub const leaning_load = Load {
  job: marigold,
  bursts: [(46, 65, 26), (56, 31, 32), (51, 19, 28), (27, 7, 8), (54, 71, 37)],
}

pub const deep_load = Load {
  job: marigold,
  bursts: [(49, 26, 24), (35, 41, 32), (50, 22, 24), (30, 60, 24), (32, 37, 17), (40, 57, 12)],
}

// This leaves 636, 80 and 634, and needs the gang for its third star.
pub const puffin_load = Load {
  job: puffin,
  bursts: [(40, 20, 34), (35, 63, 34), (30, 63, 30), (45, 23, 30), (35, 39, 8)],
}

pub const meg_load = Load {
  job: crooked_meg,
  bursts: [(30, 41, 45), (30, 65, 31), (30, 40, 45), (30, 61, 30)],
}

// This leaves 430 in each of the Heron's narrow holds.
pub const tight_load = Load {
  job: heron,
  bursts: [(30, 14, 14), (30, 66, 21), (30, 15, 15), (30, 64, 22), (30, 17, 14)],
}

// This leaves 330, 300 and 210. She passes her survey, and capsizes.
pub const loose_load = Load {
  job: heron,
  bursts: [(30, 14, 14), (30, 66, 21), (40, 20, 11), (40, 42, 30), (40, 17, 8)],
}

// This leaves her 50 short of her order, and she capsizes too.
pub const short_load = Load {
  job: heron,
  bursts: [(30, 14, 14), (30, 66, 21), (40, 20, 11), (40, 42, 24), (40, 17, 7)],
}

// This leaves 420, 90 and 400. She capsizes unless the gang works on her.
pub const slack_load = Load {
  job: heron,
  bursts: [(30, 14, 14), (30, 66, 21), (30, 15, 15), (30, 64, 19), (30, 17, 13), (30, 38, 9)],
}

// This leaves 432, 89 and 421. She arrives as she lies, and capsizes if she's trimmed.
pub const tender_load = Load {
  job: heron,
  bursts: [
    (56, 59, 3), (26, 73, 13), (21, 29, 9), (28, 21, 14), (45, 65, 8), (47, 43, 7), (54, 71, 4),
    (22, 17, 16), (44, 63, 1), (48, 65, 3), (41, 61, 8), (38, 63, 6), (35, 13, 2), (57, 31, 3),
  ],
}

// Two bursts into her far hold lean her a long way, and she sinks at the quay during the third.
pub const sinking_load = Load { job: heron, bursts: [(30, 68, 20), (30, 64, 23), (30, 48, 60)] }

pub const empress_load = Load {
  job: empress,
  bursts: [(30, 47, 47), (45, 72, 33), (50, 1, 59), (30, 80, 34), (30, 36, 48)],
}

// This leaves 1,520 in the Curlew's first and last holds.
pub const curlew_load = Load {
  job: curlew,
  bursts: [(45, 16, 31), (45, 61, 45), (45, 16, 31), (45, 58, 45)],
}

// The Curlew needs this after her bursts. The other solutions need no work.
pub const curlew_work: List<(Size, Work)> = [(0, :strap), (2, :trim)]
