const no_cars = Cars { occupied: 0, low: 0, high: 0 }

fn one_car(cell: Int, speed: Speed) -> Cars {
  Cars { occupied: u64(1) << cell, low: u64(speed % 2) << cell, high: u64(speed / 2) << cell }
}

test "a car on a clear road gains one speed, up to three" {
  speed = each(0..=3)
  clear = Obstacles { here: 0, ahead: 0 }
  expect choose_speeds(one_car(10, speed), clear) == one_car(10, min(speed + 1, 3))
}

test "a fast car brakes for an obstacle in the word ahead" {
  free_cells = each(0..=3)
  obstacles = Obstacles { here: 0, ahead: u64(1) << (63 - free_cells) }
  expect choose_speeds(one_car(0, 3), obstacles) == one_car(0, free_cells)
}

test "a car keeps its speed as it drives from one word into the next" {
  speed = each(1..=3)
  expect advance(no_cars, one_car(0, speed)) == one_car(64 - speed, speed)
  expect advance(one_car(0, speed), no_cars) == no_cars
}

test "a stopped car stays where it is" {
  expect advance(one_car(5, 0), one_car(0, 0)) == one_car(5, 0)
}
