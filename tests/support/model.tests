// A plain version of a town, which looks at one cell at a time. It calls nothing of the package's,
// and is kept to check the bit planes against.
import ./fractions { Fraction }

// `to` is none for an exit.
pub data Turn { to: Int?, share: Int, taken: Int = 0 }

// Where a lane's next car is heading, and the turns that it was dealt by. It has none if it chose
// before the lane started afresh, and then it owes nothing.
pub data Choice { to: Int?, dealt_by: List<Turn> }

// What a lane whose proportions have changed still owes each of its destinations, in cars. That has
// to stay under `limit`, either way, which is the length of the longest list of turns and exits
// that the lane has had since it last started afresh.
pub data Account { debts: Map<Int?, F64>, limit: Int }

pub data Lane {
  start: Int,
  junction: Int,  // The one at its end.
  speeds: List<Int?>,
  turns: List<Turn>,
  choice: Choice? = none,  // The next car's, unless that's dealt as in a new town.
  account: Account? = none,
  flow: Int = 0,
  last_sent: Int = -1,
  entrance: Entrance = Entrance {},
  has_car_park: Bool = false,
}

// This never rounds its total. A town may, so the two could differ if a total ever fell short of a
// whole car by under a billionth for each change of rate.
pub data Entrance {
  cars: Int = 0,
  ticks: Int = 1,
  total: Fraction = Fraction.zero(),  // The sum of its rates over the steps so far.
  waiting: Int = 0,
  last_sent: Int = -1,
}

pub data Phase { ticks: Int, green: List<Int> }

pub data Signal { phases: List<Phase>, offset: Int }

pub data Model {
  junction_count: Int,
  lanes: List<Lane>,
  signals: Map<Int, Signal> = Map(),
  tick: Int = 0,
  admitted: Int = 0,
  left: Int = 0,
  parked: Int = 0,
}

type Source = lane(Int) | entrance

pub fn Lane.is_removed(self) -> Bool { @speeds.is_empty() }

fn Lane.is_full(self) -> Bool { @speeds.all(car => car is not none) }

// The turn that would be furthest behind its share if the next car didn't take it.
fn Lane.next_turn(self) -> Int {
  (total, dealt) = (@turns.sum(turn => turn.share), @turns.sum(turn => turn.taken))
  var best = 0
  owed = @turns.map(turn => turn.share * (dealt + 1) - turn.taken * total)
  for index, amount in owed {
    if amount > owed[best] { best = index }
  }

  best
}

pub fn Lane.heading(self) -> Int? {
  if @is_removed() { return none }
  if @choice is some(choice) { choice.to } else { @turns[@next_turn()].to }
}

// Once a lane's proportions have changed, its cars may go in any order that keeps its debts small.
// So the model is told where each is heading as it's dealt, and checks the debts as it crosses.
pub fn Model.deal_as_told(edit self, heading_of: fn(Int) -> Int?) {
  for index, edit lane in @lanes {
    if lane.account is none or lane.choice is not none or lane.is_removed() { continue }
    lane.choice = Choice { to: heading_of(index), dealt_by: lane.turns }
  }
}

// Counts the front car as having crossed or parked.
fn Lane.use_turn(edit self) {
  choice = @choice.take() else {
    @turns[@next_turn()].taken += 1
    return
  }

  if edit @account is some(account) and not choice.dealt_by.is_empty() {
    account.add_cars(choice.dealt_by, 1)
    account.debts[choice.to] -= 1.0
    expect account.debts.all((_, debt) => debt.abs() < F64(account.limit))
  }
}

// The debts that a new town's deal has left.
pub fn Account.of(turns: [Turn]) -> Account {
  var account = Account { debts: Map(), limit: turns.size }
  account.add_cars(turns, turns.sum(turn => turn.taken))
  for turn in turns { account.debts[turn.to] -= F64(turn.taken) }
  account
}

fn Account.add_cars(edit self, dealt_by: [Turn], cars: Int) {
  total = F64(dealt_by.sum(turn => turn.share))
  for turn in dealt_by {
    @debts.get_or_insert(turn.to, 0.0) += F64(cars * turn.share) / total
  }
}

// The number of empty cells in a row, starting with this one.
fn Lane.free_from(self, cell: Int) -> Int {
  var free = 0
  while cell + free < @speeds.size and @speeds[cell + free] is none { free += 1 }
  free
}

pub fn Model.is_green(self, lane: Int) -> Bool {
  if @lanes[lane].is_removed() { return false }
  signal = @signals.get(@lanes[lane].junction) else return true
  cycle = signal.phases.sum(phase => phase.ticks)
  var elapsed = (i128(@tick) - signal.offset).floor_mod(cycle)
  for phase in signal.phases {
    if elapsed < phase.ticks { return phase.green.has(lane) }
    elapsed -= phase.ticks
  }

  panic("the phases fill the cycle")
}

fn Model.wants_to_cross(self, index: Int) -> Bool {
  lane = @lanes[index]
  front = lane.speeds.find_last_where(speed => speed is not none) else return false
  speed = lane.speeds[front] else panic("the front cell has a car")
  @is_green(index) and front + min(speed + 1, 3) >= lane.speeds.size
}

// For each lane, who gets to send a car into it in this tick.
fn Model.winners(self) -> List<Source?> {
  var rivals = List.filled(@lanes.size, List<Int>())
  for index, lane in @lanes {
    if lane.heading() is some(target) and @wants_to_cross(index) { rivals[target].push(index) }
  }

  List.filled_by(@lanes.size, target => @winner(target, rivals[target]))
}

fn Model.winner(self, target: Int, rivals: [Int]) -> Source? {
  if @lanes[target].is_removed() or @lanes[target].speeds[0] is not none { return none }
  var winner: Source? = none, last_sent = Int.max_value()
  for index in rivals {
    if @lanes[index].last_sent < last_sent {
      winner = :lane(index)
      last_sent = @lanes[index].last_sent
    }
  }

  entrance = @lanes[target].entrance
  if entrance.waiting > 0 and entrance.last_sent < last_sent { :entrance } else { winner }
}

pub fn Model.step(edit self) {
  for edit lane in @lanes {
    edit entrance = lane.entrance
    if entrance.cars == 0 { continue }
    total = entrance.total.plus(entrance.cars, entrance.ticks)
    entrance.waiting += total.floor() - entrance.total.floor()
    entrance.total = total
  }

  before = copy self
  winners = before.winners()
  for edit lane in @lanes { lane.speeds.fill(none) }
  for index, lane in before.lanes {
    for cell, car in lane.speeds {
      if car is some(speed) { @move_car(before, winners, index, cell, min(speed + 1, 3)) }
    }

    if winners[index] is some(:entrance) {
      @lanes[index].speeds[0] = 1
      @lanes[index].entrance.waiting -= 1
      @lanes[index].entrance.last_sent = @tick
      @admitted += 1
    }
  }

  @tick += 1
}

fn Model.move_car(
  edit self,
  before: Model,
  winners: [Source?],
  index: Int,
  cell: Int,
  wanted: Int,
) {
  lane = before.lanes[index]
  gap = lane.free_from(cell + 1)
  would_park = lane.has_car_park and lane.heading() is some(to) and before.lanes[to].is_full()
  may_cross = gap < wanted
    and cell + gap + 1 == lane.speeds.size
    and before.is_green(index)
    and (would_park
      or lane.heading() is none
      or lane.heading() is some(to) and winners[to] == :lane(index))

  if not may_cross {
    @lanes[index].speeds[cell + min(wanted, gap)] = min(wanted, gap)
    return
  }

  if would_park {
    @left += 1
    @parked += 1
  } else if lane.heading() is some(to) {
    speed = min(wanted, gap + before.lanes[to].free_from(0))
    @lanes[to].speeds[speed - gap - 1] = speed
  } else {
    @left += 1
  }

  @lanes[index].use_turn()
  @lanes[index].flow += 1
  @lanes[index].last_sent = @tick
}

pub fn Model.gridlocks(self) -> List<List<Int>> {
  List.filled_by(@lanes.size, lane => lane).filter_map(lane => @ring_from(lane))
}

// The ring of full lanes whose lowest is `first`, if there is one and it has no car park.
fn Model.ring_from(self, first: Int) -> List<Int>? {
  var ring = List<Int>(), lane = first
  while lane >= first and not ring.has(lane) and @lanes[lane].is_full() {
    if @lanes[lane].has_car_park { return none }
    ring.push(lane)
    lane = try @lanes[lane].heading()
    if lane == first { return ring }
  }

  none
}
