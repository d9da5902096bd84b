import unix { FakeProcess }

with Process = FakeProcess.new()

fn reading(awake: Duration, asleep: Duration = 0s) -> Reading {
  Reading { awake: MonotonicTime.distant_past() + awake, since_boot: 1h + awake + asleep }
}

test "a busy laptop may be late, but half a minute is a freeze" {
  var watch = Stopwatch.new(reading(0s))
  expect watch.advance(reading(29s)) is none and watch.advance(reading(58s)) is none
  expect watch.advance(reading(88s)) == :stalled(30s)
}

test "a gap of five seconds doesn't count, and a shorter one does" {
  var watch = Stopwatch.new(reading(0s))
  for awake in [4.9s, 9.9s, 38s, 39s] { expect watch.advance(reading(awake)) is none }
  expect watch.elapsed == 5.9s
}

test "a sleep is a break, but it isn't a freeze and doesn't hide one" {
  var watch = Stopwatch.new(reading(0s))
  expect watch.advance(reading(1s, asleep: 5ms)) is none
  expect watch.advance(reading(2s, asleep: 8h)) == :slept
  expect watch.advance(reading(62s, asleep: 9h)) == :stalled(1m)
}

test "a freeze is seen even if the work ends before the next regular look" {
  gap = each(29s, 30s)
  (_, stall) = watch_for_stall(() => {
    Clock.monotonic.answer_next(Clock.monotonic() + gap)
    :completed(1m)
  })

  expect (stall is not none) == (gap == 30s)
}

test "a stall after a request to stop isn't a freeze" {
  began = Clock.monotonic()
  (_, stall) = tasks.cancel_when(
    () => watch_for_stall(() => {
      _ = tasks.sleep(forever)
      Clock.monotonic.answer_next(began + 1m)
      :stopped
    }),
    () => { _ = tasks.sleep(2.5s) },
  )

  expect stall is none and Clock.monotonic() == began + 1m
}
