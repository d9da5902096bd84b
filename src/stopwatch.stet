// Measures how long a trial has run without a break. The daemon keeps looking at the clocks, so a
// long gap between two looks means that the laptop wasn't working.
import tasks
import unix
import ./record { Outcome }

// How often it looks. A gap can be this much longer than the hang that's in it.
pub const tick = 250ms

// A gap this long is a hang. The tests may not have run in it either, so it doesn't count.
const shortest_hang = 5s

// A laptop that doesn't let the daemon run for this long has frozen, even if it then recovers.
const shortest_stall = 30s

// The two clocks aren't read at the same instant, so they never agree exactly.
const shortest_sleep = 1s

// `awake` stands still while the laptop is suspended, and `since_boot` doesn't. Neither moves when
// the date is set.
pub data Reading { awake: MonotonicTime, since_boot: Duration }

pub fn read_clocks() -> Reading {
  Reading {
    awake: Clock.monotonic(),
    since_boot: Duration.from_ms(Process.read_clock(:since_boot) / 1_000_000),
  }
}

pub type Stopwatch {
  pub readonly latest: Reading,
  pub readonly elapsed: Duration,
  longest_stall: Duration? = none,
}
  claim if @longest_stall is some(gap) { gap >= 30s }

pub fn Stopwatch.new(now: Reading) -> Stopwatch {
  claim result.latest == now and result.elapsed == 0s

  Stopwatch { latest: now, elapsed: 0s }
}

// Takes the next reading. Returns the trial's outcome if there has been a break since the last.
pub fn Stopwatch.advance(edit self, now: Reading) -> Outcome? {
  claim @latest == now

  // None of a hang of five seconds counts, and all other time does.
  spec passed = now.awake - (old @latest).awake
  claim @elapsed == old @elapsed + if passed >= 5s { 0s } else { passed }

  // Half a minute without a look is a freeze, and nothing else is.
  claim (result is some(:stalled(_))) == (now.awake - old @latest.awake >= 30s)
  claim result is none | some(:stalled(_) | :slept)
  claim (@longest_stall is none) == (old @longest_stall is none and result is not some(:stalled(_)))

  // A second that the laptop spent asleep is always a break.
  claim if result is none {
    now.since_boot - old @latest.since_boot - (now.awake - old @latest.awake) < 1s
  }

  gap = now.awake - @latest.awake
  asleep = now.since_boot - @latest.since_boot - gap
  @latest = now
  if gap < shortest_hang { @elapsed += gap }
  if gap >= shortest_stall {
    @longest_stall = max(gap, @longest_stall else gap)
    return :stalled(gap)
  }

  if asleep >= shortest_sleep { :slept } else { none }
}

// Does the work while another task keeps a stopwatch, so the work may wait as long as it needs to.
// Returns its outcome, and for how long the laptop froze meanwhile, if it did. Canceling the task
// is a request to stop, and ends the looking, since a shutdown can cause a stall itself.
pub fn watch_for_stall<E>(work: fn() -> Outcome fails E) -> (Outcome, Duration?) {
  claim if succeeds and result.1 is some(gap) { gap >= 30s }

  var watch = Stopwatch.new(read_clocks())
  outcome = tasks.cancel_when_with(edit watch, work, (edit so_far) => {
    while tasks.sleep(tick) is :woke { _ = so_far.advance(read_clocks()) }
  })

  // The work may have been first to run after a freeze.
  if not tasks.is_canceled() { _ = watch.advance(read_clocks()) }
  (outcome, watch.longest_stall)
}
