// What the benchmarks ask of a town, on a machine that may be busy.
import traffic { Town }
import ./timing { median, summary, time }

pub data Failed { reason: Text }

pub const frame = 16ms

const frames_per_save = 50
const tries = 10

// Plays some frames, and fails if any is too slow. `play` plays one, and returns the time that
// counts. A slow frame is played again from a saved town, since a stray one doesn't count.
pub fn check_frames<E>(
  name: Str,
  edit town: Town,
  frames: Size,
  play: fn(edit Town) -> Duration fails E,
) {
  var times = List<Duration>(), saved = copy town
  for index in 0..frames {
    if index % frames_per_save == 0 { saved = town }
    var taken = play(edit town)
    for tried in 0..tries {
      if taken < frame { break }
      _ = Timer.sleep(100ms * tried * tried)
      var again = copy saved
      for _ in 0..index % frames_per_save { _ = play(edit again) }
      taken = min(taken, play(edit again))
    }

    ensure(taken < frame, "{name}: {taken} at tick {town.tick}")
    times.push(taken)
  }

  Console.print("{name}: {summary(times)}")
}

// The same for frames that take a step and read the gridlocks, of which there have to be none.
pub fn check_steps(name: Str, edit town: Town, steps: Size) {
  check_frames(name, edit town, steps, (edit played) => time(() => {
    played.step()
    ensure(played.gridlocks().is_empty(), "{name}: a gridlock at tick {played.tick}")
  }))
}

// Fails if a town's steps are much slower than those of a twin that lacks its `difference`. The two
// take turns, so that whatever else the machine is doing slows both.
pub fn check_against_twin(difference: Str, edit town: Town, edit twin: Town, rounds: Size) {
  var own = List<Duration>(), twins = List<Duration>()
  for _ in 0..rounds {
    for _ in 0..20 { own.push(time(() => town.step())) }
    for _ in 0..20 { twins.push(time(() => twin.step())) }
  }

  Console.print("a step: median {median(own)}, and {median(twins)} without {difference}")
  ensure(median(own) <= median(twins) * 3 / 2, "{difference} slowed a step")
}

pub fn check_cars_are_kept(town: Town) {
  ensure(town.car_count() == town.admitted - town.left, "a car was lost")
}

pub fn ensure(is_so: Bool, otherwise: Str) {
  if not is_so { fail Failed { reason: otherwise } }
}
