// Checks that each of a town's frames is quick enough, on a machine that may be busy.
import traffic { Town }
import ./timing { median, time }

pub data Failed { reason: Text }

const frame = 16ms
const frames_per_save = 50
const tries = 10

// Plays some frames, and fails if any is too slow. `play` plays one, and returns the time that
// counts. A slow frame is played again from a saved town, since a stray one doesn't count.
pub fn check<E>(name: Str, edit town: Town, frames: Size, play: fn(edit Town) -> Duration fails E) {
  var times = List<Duration>(), saved = copy town
  for index in 0..frames {
    if index % frames_per_save == 0 { saved = town }
    var taken = play(edit town)
    for tried in 0..tries {
      if taken < frame { break }
      _ = Timer.sleep(100ms * tried * tried)
      var again = copy saved
      for _ in 0..index % frames_per_save { _ = play(edit again) }
      taken = min(taken, play(edit again))
    }

    if taken >= frame {
      fail Failed { reason: "{name}: {taken} at tick {town.tick}" }
    }

    times.push(taken)
  }

  Console.print("{name}: median {median(times)}, slowest {times.max() else 0s}")
}

// The same for frames that take a step and read the gridlocks, of which there have to be none.
pub fn check_steps(name: Str, edit town: Town, steps: Size) {
  check(name, edit town, steps, (edit played) => time(() => {
    played.step()
    ensure(played.gridlocks().is_empty(), "{name}: a gridlock at tick {played.tick}")
  }))
}

pub fn ensure(is_so: Bool, otherwise: Str) {
  if not is_so { fail Failed { reason: otherwise } }
}
