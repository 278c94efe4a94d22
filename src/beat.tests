// Returns the waits between pieces of work that take these times.
fn waits(work: [Duration]) -> List<Duration> {
  var now = Clock.monotonic(), beat = Beat(1s, now), result = List<Duration>()
  for time in work {
    now += time
    delay = beat.next(now)
    now += delay
    result.push(delay)
  }

  result
}

test "the time that work takes comes out of the wait" {
  expect waits([0s, 30ms, 400ms, 0s]) == [1s, 970ms, 600ms, 1s]
}

test "a stall isn't followed by a rush of samples" {
  expect waits([10m, 0s, 900ms, 0s]) == [500ms, 1s, 500ms, 1s]
}
