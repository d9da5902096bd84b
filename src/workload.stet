// Runs one trial's commands side by side, for the trial's time.
import children
import error
import exec
import io
import system
import tasks
import unix
import ./pipelines
import ./plan { Name, Test }
import ./record { Outcome, evidence_of }
import ./stopwatch { Stopwatch }

// How long a test has to clean up, between SIGTERM and SIGKILL.
const grace = 10s

// How long a command's background processes may outlast it.
const straggler_time = 1s

// When the system shuts down, it signals the tests as well as the daemon, in no fixed order. So a
// test's end is only held against it if no request to stop arrives within this time.
const shutdown_margin = 2s

// How long a killed test may take to go. One that's flushing an old disk can need a while.
const dying_time = 2m

// How long a trial may run past its time, to hear how a test exited. That isn't known until all
// that the test left behind has gone, and other tests may keep exiting meanwhile.
const longest_overtime = 2m

// Each test's output goes to a file in `logs`. Its processes inherit a shared lock on `lock_file`,
// so the kernel knows whether any of them is left, even if the daemon that started it is gone.
pub type Workload {
  pub readonly tests: List<Test>,
  logs: Path,
  pub readonly lock_file: Path,
  commands: children.Children<Name>,
}

pub fn Workload.new(tests: [Test], logs: Path, lock_file: Path) -> Workload {
  // The commands aren't sent any input, so they need no room to queue it.
  Workload { tests: copy tests, logs, lock_file, commands: children.Children<Name>.new(0) }
}

// Asks the shell whether it can parse a command, without running any of it.
pub fn can_parse(command: Str) -> Bool {
  claim before exec.start(started, _) { started == parse_only(command) }

  claim if succeeds and result { last exec.wait_for_end returned :exited(0) }

  match exec.start(parse_only(command)) {
    :started(shell) => exec.wait_for_end(shell) is :exited(0)
    :not_runnable => fail error.other("the shell can't be run with it")
    :failed(reason) => fail error.other("{reason}")
  }
}

// A shell reads a whole line before it runs any, so `exit` makes this safe even if it ignores -n.
fn parse_only(command: Str) -> Command {
  line = "exit; " + command
  "/bin/sh -n -c {exec.any_argument(line)}"
}

// Waits until no process of any test is left. Returns false if one stays, or the task is canceled.
pub fn wait_until_idle(lock_file: Path) -> Bool {
  claim if succeeds and result { io.lock returned _ }
  claim before io.lock(path, _, shared) { path == lock_file and not shared }

  _probe = io.lock(lock_file, dying_time) catch io.Error { reason: :busy | :canceled, .. } {
    return false
  }

  true
}

// Canceling the task is a request to stop. This then returns at once, so that the caller can record
// the request before it waits for the tests with `stop_all`.
pub fn Workload.run(edit self, trial_time: Duration) -> Outcome {
  claim if succeeds and result is :completed(ran_for) { ran_for >= trial_time }

  // A freeze that either stopwatch saw is on the record as one, whatever else happened.
  claim if succeeds {
    every Stopwatch.advance(_, _) returned seen {
      if seen is some(:stalled(_)) { evidence_of(result) is :interruption }
    }
  }

  // Nothing else is a stall.
  claim if succeeds and result is :stalled(_) { Stopwatch.advance returned some(:stalled(_)) }

  // The outcome is `see_through`'s, unless the second stopwatch saw a freeze.
  claim if succeeds {
    last Workload.see_through returned outcome
      and last stopwatch.watch_for_stall returned (_, stall)
      and (result == outcome or (stall is some(gap) and gap >= 30s and result == :stalled(gap)))
  }

  // The stopwatch in `keep_running` only covers the trial's time. So a second one looks out for a
  // freeze as the tests start or stop.
  (outcome, stall) = stopwatch.watch_for_stall(() => @see_through(trial_time))
  if stall is some(gap) { :stalled(gap) } else { outcome }
}

fn Workload.see_through(edit self, trial_time: Duration) -> Outcome {
  // Every test is started, and the time only begins after that.
  claim if succeeds {
    every test in old @tests { Workload.start(_, test) returned _ }
  }

  claim before stopwatch.read_clocks() {
    every test in old @tests { Workload.start(_, test) returned _ }
  }

  // No other test is started.
  claim before Workload.start(_, test) { (old @tests).has(test) }

  // A trial completes only if nothing broke it, and no test is left afterwards.
  claim if succeeds and result is :completed(_) {
    was_unbroken() and last wait_until_idle(lock_file) returned true and lock_file == old @lock_file
  }

  claim if succeeds and result is :completed(_) {
    last Workload.keep_running returned timed and timed == result
  }

  // A trial whose tests weren't seen to go is stuck, unless it was stopped or a command was a
  // mistake.
  claim if succeeds {
    result is :stuck | :stopped | :not_run(_, _)
      or last is_stop_requested returned true
      or (last wait_until_idle(lock_file) returned true and lock_file == old @lock_file)
  }

  // Unless a test is stuck, a break is the outcome. So is a test's error, unless a request to stop
  // follows it.
  claim if succeeds and result is not :stuck {
    every Stopwatch.advance(_, _) returned seen { seen is none or result == seen }
  }

  claim if succeeds and result is not :stuck {
    (result is :stopped and stop_follows_soon returned true)
      or every trouble_in(_) returned trouble { trouble is none or result == trouble }
  }

  // Nothing is held against the laptop without a look for a request to stop.
  claim before Stopwatch.advance(_, _) { last is_stop_requested returned false }
  claim if succeeds {
    match result {
      :test_failed(_, _) => last stop_follows_soon returned false
      :stuck => last wait_until_idle returned false
        and after wait_until_idle(_) returned _ { is_stop_requested returned false }
      :slept | :stalled(_) => last Stopwatch.advance returned seen and seen == result
      :interrupted => false
      :completed(_) | :stopped | :not_run(_, _) => true
    }
  }

  outcome = @keep_running(trial_time)
  @wind_down()

  // A mistaken command, such as a sudo that wants a password, may be unkillable on a sound laptop.
  if outcome is :stopped | :not_run(_, _) { return outcome }

  // A trial isn't over until the laptop has come through stopping its tests.
  is_idle = wait_until_idle(@lock_file)
  if is_stop_requested() {
    return if outcome is :completed(_) { :stopped } else { outcome }
  }

  if is_idle { outcome } else { :stuck }
}

fn is_stop_requested() -> Bool { tasks.is_canceled() }

fn stop_follows_soon() -> Bool { tasks.sleep(shutdown_margin) is not :woke }

// Whether the stopwatch has seen no break, and there was no alarm or bad ending.
spec fn was_unbroken() -> Bool {
  (every Stopwatch.advance(_, _) returned interruption { interruption is none })
    and (every trouble_in(_) returned trouble { trouble is none })
}

fn Workload.keep_running(edit self, trial_time: Duration) -> Outcome {
  // The time is the stopwatch's, and no test's ending is overlooked.
  claim if result is :completed(ran_for) {
    (any Stopwatch.advance(watch, _) returned _ { watch.elapsed == ran_for })
      and last children.Children<Name>.next returned none
      and every children.Children<Name>.next(_) returned event {
        event is not some(:exited(_, _))
          or (event is some(:exited(_, ending)) and ending.status is :exited(0) and ending.complete)
      }
  }

  // Nor is an alarm.
  claim if result is :completed(_) {
    every children.Children<Name>.next(_) returned event {
      if event is some(:output(_, bytes)) { pipelines.alarms_in(bytes).is_empty() }
    }
  }

  // A test that has finished is started again before the daemon waits any longer.
  claim before children.Children<Name>.wait(_) {
    after children.Children<Name>.next(_) returned some(_) { Workload.start_idle_tests returned _ }
  }

  @start_all_tests()

  // The time only begins once they're all running.
  var watch = Stopwatch.new(stopwatch.read_clocks())
  loop {
    time_left = trial_time - watch.elapsed
    pause = if time_left > 0s { min(time_left, stopwatch.tick) } else { stopwatch.tick }
    tasks.limit_waits(pause, () => @commands.wait())
    if is_stop_requested() { return :stopped }
    if watch.advance(stopwatch.read_clocks()) is some(interruption) { return interruption }
    while @commands.next() is some(event) {
      if trouble_in(event) is some(trouble) {
        return if stop_follows_soon() { :stopped } else { trouble }
      }
    }

    // If a test has just exited, the trial runs on until it's known how.
    overtime = watch.elapsed - trial_time
    if overtime >= 0s and (overtime >= longest_overtime or not @has_unheard_exit()) {
      return :completed(watch.elapsed)
    }

    // A test that has finished well goes round again, so that the overlap lasts.
    @start_idle_tests()
  }
}

// `commands` only reports a test's exit once all that it left behind has gone too, and never says
// how it exited if it's stopped before that.
fn Workload.has_unheard_exit(self) -> Bool {
  @tests.any(test => {
    @commands.child(test.name) is some(child) and is_gone(Exec.pid(child))
  })
}

fn is_gone(pid: Int) -> Bool { pid <= 0 or Machine.process(pid) is :failed(:missing) }

fn Workload.start_all_tests(edit self) {
  claim every test in @tests { Workload.start(_, test) returned _ and is_watched(test) }

  for test in @tests { watch_command(edit @commands, test.name, @start(test)) }
}

fn Workload.start_idle_tests(edit self) {
  claim every test in @tests {
    children.Children<Name>.has(_, test.name) returned true
      or (Workload.start(_, test) returned _ and is_watched(test))
  }

  for test in @tests {
    if not @commands.has(test.name) { watch_command(edit @commands, test.name, @start(test)) }
  }
}

// If the command couldn't be started, `commands` reports that as its ending.
fn watch_command(
  edit commands: children.Children<Name>,
  name: Name,
  take started: exec.StartResult,
) {
  if not commands.add(name, started, forever, exec.StopOptions { grace }) {
    panic("the test was idle")
  }
}

spec fn is_watched(test: Test) -> Bool { children.Children<Name>.add(_, test.name) returned true }

fn Workload.start(self, test: Test) -> exec.StartResult {
  claim before exec.start(command, _) {
    command == exec.any_shell("/bin/sh", pipelines.watched(test.command).script)
  }

  claim result is :failed(_) or exec.start called

  lock = io.lock(@lock_file, shared: true) catch e { return :failed(e.reason) }
  inherited = match Exec.from_file(lock.file, 0) {
    :ok(descriptor) => descriptor
    :failed(reason) => return :failed(reason)
  }

  watched = pipelines.watched(test.command)
  (output, errors) = watched.streams(exec.Stdio.file("{@logs}/{test.name}.log", :append))
  options = exec.Start {
    output,
    error: errors,
    extra_fds: [inherited.id()],
    input_permit: exec.any_input(),  // Any descriptor counts as input, even this lock.
    // Nothing that a test starts may live on into a trial that it isn't part of.
    group: :tree(straggler_time),
  }

  exec.start(exec.any_shell("/bin/sh", watched.script), options)
}

// Says what's wrong, if the event is an alarm or a test's bad ending.
fn trouble_in(event: children.Event<Name>) -> Outcome? {
  match event {
    :exited(test, ending) => trouble_with_ending(test, ending)
    // The line has earned this code, though it may still be running.
    :output(test, bytes) => trouble_with_code(test, try pipelines.alarms_in(bytes).first())
    :error(_, _) | :writable(_) => none
  }
}

// Says what's wrong with how a command ended, or none if it finished well.
fn trouble_with_ending(test: Name, ending: exec.RunResult) -> Outcome? {
  claim (result is none) == (ending.status is :exited(0) and ending.complete)
  claim (result is some(:test_failed(_, _)))
    == (ending.status is :killed(_)
      or (ending.status is :exited(code) and code is not 0 | 126 | 127))

  match ending.status {
    :exited(0) if ending.complete => none
    :exited(code) => trouble_with_code(test, code)
    :killed(signal) => :test_failed(test, :killed(signal))
    :needs_terminal => :not_run(test, :needs_terminal)
    :not_runnable => :not_run(test, :no_program)
    :failed(reason) => :not_run(test, :refused("{reason}"))
    :timed_out | :too_large | :canceled => panic("a running test has no limits, and wasn't stopped")
  }
}

// Says whose fault it is that a test didn't finish well, going by its exit code.
fn trouble_with_code(test: Name, code: Int) -> Outcome {
  claim (result is :test_failed(_, _)) == (code is not 0 | 126 | 127)

  match code {
    // A command that puts its work in the background would otherwise pass without doing any.
    0 => :not_run(test, :left_work_behind)
    // These are the shell's codes for a program that it can't run, or can't find.
    126 | 127 => :not_run(test, :no_program)
    else => :test_failed(test, :exited(code))
  }
}

// Programs differ in how they exit at SIGTERM, so that isn't held against them.
fn Workload.wind_down(edit self) {
  if is_stop_requested() { return }
  for test in @tests { @commands.stop(test.name) }
  while not @commands.is_empty() and not is_stop_requested() {
    @commands.wait()
    while @commands.next() is not none {}
  }
}

// Stops whatever is still running, and waits for it even in a canceled task.
pub fn Workload.stop_all(edit self) { @commands.stop_all() }
