# Notes

## Rules that must always hold

1. No test starts until the disk says that it's running, so a freeze is never forgotten.
2. After a possible freeze, the tests that were running are tried alone and in pairs.
3. A test is blamed alone only if it failed while running alone.
4. A requested shutdown never counts as a freeze, or as any other failure.
5. A laptop passes only after every test and pairing has completed its full time without
   interruption, in all of its folder's rounds.
6. A failure that has been recorded is never lost, and always shows in the report.
7. A folder's results are never added to, or given as a pass, on a laptop that's seen to be a
   different one.
8. Tests of two burn-ins never run side by side on one laptop.
9. A line that the shell can't parse is never held against the laptop.
10. A folder's rounds never go down, and no freeze loses a number that `extend` has confirmed.
11. More rounds never lose a failure, or turn it into a pass.
12. A dropped test is never started again in that folder.
13. The tests that are left after a drop keep the runs that they have done alone and in pairs with
    each other.
14. Time that the laptop spent in a hang of five seconds or more never counts towards a pass, beyond
   a second for each hang.
15. A running daemon's own trial is never reported as a possible freeze, and a killed daemon's
   always is.

## Other rules

- The required trials are each test alone, each pair, and all the tests together.
- A failure is repeatable once the same trial has failed twice, in whatever rounds.
- A round is one full run of a trial, or two of a trial that has failed once. Only the runs since
  its tests were last all in one failure count. A trial is to do until it has all its rounds, fails
  repeatably or is skipped.
- After the opening trial, the next is the one to do that has the fewest whole rounds. A tie goes to
  the first in the report's table.
- A `run` that's refused raises no rounds and drops no test, even if it's only refused because it
  can't make its socket. A new list of tests keeps the folder's rounds.
- After a verdict, `extend` to a higher number waits half a second for another burn-in to end, and
  is then refused, even if it would leave no trial to do. The folder's own number still succeeds.
- `extend` is refused on a laptop that it sees to be a different one, even if the daemon couldn't.
- If the disk fails `extend`, it exits with 2 and the trial carries on. The rounds stay as they
  were, unless the new number may have reached the record. Then the daemon goes by it, unconfirmed.
- An older folder keeps its verdict, even one that came from a stray quote, from work in the
  background, from an error that a pipeline hid or from a hang. `run` still refuses its list if a
  line is a mistake today.
- A laptop can't pass after a failure or an interruption, even one that never came back.
- Any unfinished attempt is a possible freeze, even if only the daemon was killed.
- It's also an interruption if the daemon can't run for 30 seconds during a trial, or if a test is
  still there two minutes after it was killed. No trial starts while any folder's test remains: the
  daemon waits two minutes, and then exits.
- Such a test is the attempt's outcome even after a sleep or an error. It doesn't count if the
  daemon is stopped within the two minutes, or if one of the trial's commands couldn't be run.
- Those 30 seconds also count while a trial's tests are starting or stopping, up to the moment that
  the daemon sees a request to stop. The freeze is then the attempt's outcome, even if a test had
  failed too, or the laptop slept or was stopped afterwards.
- If a request to stop is waiting when a stall ends, whichever the daemon sees first decides.
- A trial that the laptop slept through, or that was stopped, is neither a success nor a failure.
  It's run again from the start.
- SIGTERM, SIGINT, SIGHUP, SIGQUIT and Ctrl-Z are all requests to stop, and the daemon exits with 0.
  Under nohup it ignores SIGHUP. `stop` only succeeds once the stop is on the disk.
- A test's error doesn't count if a request to stop follows within two seconds, since a system
  shutdown may signal the test first. Nor does how a test exits once it has been told to. It has ten
  seconds to do so.
- If a test has exited as the time runs out, and what it left behind is still going, the trial runs
  on until the daemon hears how it exited, for two minutes at most.
- A test that hasn't exited counts as running, whether or not it's doing anything.
- The exit code alone says whose error it is. A wrong option counts against the laptop, and 126 or
  127 never does, even from a command that worked earlier.
- A pipeline's exit code is its first error's, or 126 or 127 if any part gave that. The rest of the
  line goes by it, so in `a | b; c` it's lost, as it is in `a; c`. A part that's killed by a signal
  is reported by the shell's code for that, such as 139.
- `!`, `if`, `elif`, `while`, `until` and `&&` also ask about a pipeline that gives its exit code to
  what they ask about: the last in a group, a branch, a loop's body, a function, a pipeline's last
  part or an assignment's `$(...)`. That then holds each time that the pipeline runs. A single
  command isn't a pipeline, so `! no-such-tool` passes, as it does by hand.
- In `if a | grep FAILURE || b | grep FAILURE; then exit 1; fi`, `||` asks about the first pipeline,
  and `if` doesn't.
- After an error in a pipeline that's asked about, the line runs on until the trial is ended, as for
  any other error.
- A test's log may say `Terminated` for each later part of a pipeline that SIGTERM ended.
- If a part's error is sure to fail the line, the other parts get 0.3 seconds to end.
- The first error ends its trial, and counts against the whole trial and not the one test.
- A trial is skipped once a smaller part of it has failed twice.
- An error only explains other errors, and an interruption only other interruptions.
- A command that can't be run (exit code 126 or 127), needs the terminal, or exits while its work is
  in the background isn't held against the laptop. The daemon says so, and exits with 2.
- Once a folder has a result, tests can be dropped from its list, and nothing else about the tests,
  their order or `--time` can change. That holds even if all its results were in trials that have
  since been dropped. `--time` is ten minutes by default, and at least a second.
- A test that was in a failed or unfinished trial can't be dropped, whichever test was at fault.
  That `run` drops none of the others either.
- `run` says that it dropped a test once that's on the disk, and the drop stands even if the daemon
  then ends with an error. If the disk fails that very save, the folder may have either list.
- Before a folder's first result, a shorter list is just a new list, and nothing counts as dropped.
- A command that begins with `#`, `-` or `+` is refused as a mistake in the list.
- A line's last command may be the last in a group, a loop, any branch, a function that it calls or
  an assignment's `$(...)`. If the line has syntax that only some shells know, it's the last one
  that's written. `&>` counts inside `"$(...)"` and backquotes too, but not in a comment.
- A test's name has only ASCII letters, digits, `-` and `_`. Its command runs in the daemon's
  working folder, with no input. Its log isn't trimmed, and a freeze may lose the end of it.
- A folder's maker, model and serial number never change, even with a new plan, or if more of them
  can be read later. Spaces around them are dropped, and a blank one is unknown.
- A damaged record is refused, and never replaced. One that was edited is accepted if it's still
  well formed.
- `run` waits half a second for another daemon's burn-in to end, and is then turned away without
  making its folder. That goes for a folder that already has its verdict too.
- One daemon uses a folder at a time, and stays after its verdict until it's stopped. It answers
  only its own user and root. Without its socket, anyone who can read the folder gets the report.
- A daemon that's starting waits for any `status` that's reading its folder's record.
- If its folder is moved, removed or emptied, the daemon notices within a second, ends its tests and
  exits with 2. A moved folder keeps the attempt as unfinished, so stop the daemon first. An emptied
  one gets its record back if a trial was running.
