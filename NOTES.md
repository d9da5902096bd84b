# Notes

## Rules that must always hold

1. No test starts until the disk says that it's running, so a freeze is never forgotten.
2. After a possible freeze, the tests that were running are tried alone and in pairs.
3. A test is blamed alone only if it failed while running alone.
4. A requested shutdown never counts as a freeze, or as any other failure.
5. A laptop passes only after every test and pairing has completed its full time without
   interruption, in all of its folder's rounds. Time spent in a hang of five seconds or more never
   counts towards that, beyond a second for each hang.
6. A failure that has been recorded is never lost, and always shows in the report. More rounds never
   turn it into a pass.
7. A folder's results are never added to, or given as a pass, on a laptop that's seen to be a
   different one.
8. Tests of two burn-ins never run side by side on one laptop.
9. A line that the shell can't parse is never held against the laptop.
10. A folder's rounds never go down, and no freeze loses a number that `extend` has confirmed.
11. A dropped test is never started again in that folder. The tests that are left keep the runs that
    they have done alone and in pairs with each other.
12. A running daemon's own trial is never reported as a possible freeze, and a killed daemon's
    always is.

## Other rules

These are the ones that neither SPEC.md nor README.md gives.

**The list**
- A test's name has only ASCII letters, digits, `-` and `_`. A command that begins with `#`, `-` or
  `+` is a mistake in the list. `--time` is at least a second.
- A line's last command may be the last in a group, a loop, any branch, a function that it calls or
  an assignment's `$(...)`. If the line has syntax that only some shells know, it's the last one
  that's written. `&>` counts inside `"$(...)"` and backquotes too, but not in a comment.
- A list with a mistake is refused even if it's the one that an older folder already has.

**A trial**
- After the opening trial, the next is the one to do that has the fewest whole rounds. A tie goes to
  the first in the report's table.
- A command runs in the daemon's working folder, with no input. Its log isn't trimmed, and a freeze
  may lose the end of it. The log may say `Terminated` for each later part of a pipeline that
  SIGTERM ended.
- The first error ends its trial, and counts against the whole trial and not the one test.
- A command that needs the daemon's terminal, or exits while its work is in the background, is
  treated like a missing program.
- If a test has exited as the time runs out, and what it left behind is still going, the trial runs
  on until the daemon hears how it exited, for two minutes at most.
- A killed test has two minutes to go. If it stays, that's the attempt's outcome even after a sleep
  or an error. No trial starts while any folder's test remains: the daemon waits two minutes, and
  then exits.

**Pipelines**
- A pipeline's exit code is its first error's, or 126 or 127 if any part gave that, and the rest of
  the line goes by it. A part that's killed by a signal has the shell's code for that, such as 139.
- If a part's error is sure to fail the line, the other parts get 0.3 seconds to report their own.
- A line also asks about a pipeline that gives its exit code to what the line asks about: the last
  in a group, a branch, a loop's body, a function, a pipeline's last part or an assignment's
  `$(...)`. That then holds each time that the pipeline runs. A single command isn't a pipeline, so
  `! no-such-tool` passes.
- After an error in a pipeline that's asked about, the line runs on until the trial is ended.

**Changing a burn-in**
- A `run` that's refused, for whatever reason, raises no rounds and drops none of its tests.
- Before a folder's first result, a shorter list is just a new list, and nothing counts as dropped.
  A result still fixes the list if it came from a trial that has since been dropped.
- A drop that was announced stands even if the daemon then ends with an error. If the disk fails
  that very save, the folder may have either list.
- If the disk fails `extend`, it exits with 2 and the trial carries on. The rounds stay as they
  were, unless the new number may have reached the record. Then the daemon goes by it, unconfirmed.
- `extend` is refused on a laptop that it sees to be a different one, even if the daemon couldn't.

**The daemon and its folder**
- `run`, and `extend` to a higher number after a verdict, wait half a second for another burn-in to
  end. They're then refused, even if they'd have no trial to do, and `run` doesn't make its folder.
  `extend` to the folder's own number still succeeds.
- One daemon uses a folder at a time, even after its verdict. One that's starting waits for any
  `status` that's reading the record.
- The daemon answers only its own user and root. Without its socket, anyone who can read the folder
  gets the report, but a new folder is closed to other users.
- `stop` only succeeds once the stop is on the disk. Under nohup, the daemon ignores SIGHUP.
- If its folder is moved, removed or emptied, the daemon notices within a second, ends its tests and
  exits with 2. An emptied folder gets its record back if a trial was running.
- A damaged record is refused, and never replaced.
- Spaces around a laptop's maker, model and serial number are dropped, and a blank one is unknown. A
  folder never gains one that can only be read later.
