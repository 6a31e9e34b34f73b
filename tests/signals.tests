// How lights follow their phases and offsets, and hold cars on red.
import traffic { JunctionId, LaneId, Phase, Plan, Town }
import ./support/helpers { a, b, drawing, film, hub, street_of }

const a_then_b: List<Phase> = [
  Phase { ticks: 2, green: [a] },
  Phase { ticks: 1, green: [] },
  Phase { ticks: 3, green: [b] },
]

// Takes some steps, and returns the lane that was green for each, or a period if neither was.
fn lights(edit town: Town, ticks: Size) -> Text {
  var seen = ""
  for _ in 0..ticks {
    if town.is_green(a) { seen.add("a") }
    if town.is_green(b) { seen.add("b") }
    if not town.is_green(a) and not town.is_green(b) { seen.add(".") }
    town.step()
  }

  seen
}

test "a car at full speed stops for a red light, and goes on green" {
  var town = street_of(["3.", "...."])
  town.set_signal(hub, [Phase { ticks: 2, green: [] }, Phase { ticks: 1, green: [a] }])
  expect film(edit town, 3) == [".1 ....", ".0 ....", ".. 1..."]
}

test "a red light holds a car that's leaving town" {
  var town = street_of(["..3"])
  town.set_signal(hub, [Phase { ticks: 1, green: [] }])
  _ = film(edit town, 10)
  expect drawing(town) == "..0"
  town.remove_signal(hub)
  expect film(edit town, 1) == ["..."]
}

test "a signal repeats its phases" {
  var town = street_of([".", "."])
  town.set_signal(hub, a_then_b)
  expect lights(edit town, 13) == "aa.bbbaa.bbba"
}

test "an offset counts from tick 0, whenever the signal is set" {
  var town = street_of([".", "."])
  expect lights(edit town, 3) == "ababab"
  town.set_signal(hub, a_then_b, offset: each(4, -2, 604, Int.min_value(), Int.max_value() - 3))
  expect lights(edit town, 8) == "baa.bbba"
}

test "a lane that's in two phases in a row stays green" {
  var town = street_of([".", "."])
  town.set_signal(hub, [Phase { ticks: 1, green: [a] }, Phase { ticks: 1, green: [a, b] }])
  expect lights(edit town, 4) == "aabaab"
}

test "a light keeps time whether its stretches are short or long" {
  (green, red) = (each(1, 254, 255, 256), each(1, 255, 256))
  var town = street_of([".", "."])
  town.set_signal(
    hub,
    [Phase { ticks: u32(green), green: [a, a] }, Phase { ticks: u32(red), green: [] }],
    offset: -1,
  )
  cycle = "a".repeat(green) + ".".repeat(red)
  expect lights(edit town, 520) == cycle.repeat(261)[1..521]
}

test "a lane may be green twice in a cycle, or across its end" {
  var town = street_of([".", "."])
  (cycle, expected) = each(("aba", "aabbaaaabbaaaa"), ("ababb", "aabbaabbbbaabb"))
  town.set_signal(hub, cycle.bytes.map(name => Phase {
    ticks: 2,
    green: [if name == 'a' { a } else { b }],
  }))

  expect lights(edit town, 14) == expected
}

test "a signal that's refused leaves the old one running" {
  var plan = Plan.new()
  _ = plan.add_junction()
  far = plan.add_junction()
  for end in [hub, hub, far] { plan.add_exit(plan.add_lane(hub, end, 1)) }
  var town = Town.new(plan)

  // With the phases given twice, each light is green twice in a cycle, which timers can't run.
  town.set_signal(hub, each(a_then_b, a_then_b + a_then_b))

  expect town.set_signal(hub, []) fails :no_ticks
  expect town.set_signal(hub, [Phase { ticks: 0, green: [a] }]) fails :no_ticks
  expect town.set_signal(JunctionId(2), a_then_b) fails :unknown_junction(JunctionId(2))
  expect town.remove_signal(JunctionId(-1)) fails :unknown_junction(JunctionId(-1))
  stranger = LaneId(each(-1, 2, 3))
  expect town.set_signal(hub, [Phase { ticks: 1, green: [b, stranger] }]) fails :not_an_approach(..)
  expect lights(edit town, 6) == "aa.bbb"
}
