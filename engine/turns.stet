// Deals each lane's cars among its turns, in their shares.
//
// Before each deal every turn earns its share in credit. The turn with the most credit gets the
// car, the earliest on a tie, and pays the total of the shares. This is smooth weighted
// round-robin: it spreads each turn's cars evenly, and gives exact shares over every `total` cars.
import ../plan { Lane }

// Stands in for the number of a lane. No lane has it, since each takes two positions or more.
pub const out_of_town: u32 = 0xffff_ffff

const prefetch_distance = 24

type Turn { to: u32, share: u32, credit: Int = 0 }

pub type Turns {
  // For each lane, where its front car will go, or the next car to come if it's empty.
  pub readonly headings: List<u32>,
  turns: List<Turn>,
  starts: List<Size>,  // Where each lane's turns start, and then where the last lane's end.
}

pub fn Turns.new(lanes: [Lane]) -> Turns {
  var made = Turns { headings: List.filled(lanes.size, out_of_town), turns: [], starts: [0] }
  for index, lane in lanes {
    for turn in lane.turns {
      to = if turn.way is :into(next) { u32(Int(next)) } else { out_of_town }
      made.turns.push(Turn { to, share: turn.share })
    }

    made.starts.push(made.turns.size)
    made.deal(index)
  }

  made
}

// Where a lane's front car will go, or the next car to come if it's empty.
pub fn Turns.heading(self, lane: Size) -> u32 { @headings[lane] }

// Chooses the heading of the next car in each of these lanes.
pub fn Turns.deal_each(edit self, lanes: [u32]) {
  for index, lane in lanes {
    // A city's turns don't fit in the cache, and waiting for them was a third of a step.
    if lanes.get(index + prefetch_distance) is some(later) {
      @turns.prefetch(@starts[later])
      @turns.prefetch(@starts[later + 1] - 1)
    }

    @deal(lane)
  }
}

inline fn Turns.deal(edit self, lane: Size) {
  edit turns = @turns[@starts[lane]..@starts[lane + 1]]
  var total = 0, richest = 0, most = Int.min_value()
  for index, edit turn in turns {
    turn.credit += turn.share
    total += turn.share
    richest = if turn.credit > most { index } else { richest }
    most = max(most, turn.credit)
  }

  turns[richest].credit -= total
  @headings[lane] = turns[richest].to
}
