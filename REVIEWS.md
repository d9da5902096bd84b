# Reviews

## 2027-01-07, at c58634a

Two bugs, each of which passes a laptop that shouldn't pass. Neither is in dropping a test.

I ran the built program as root, with dash as /bin/sh. SIGKILL stood in for a freeze, and SIGSTOP
for a stall. I tried:

- the ticket's seven cases with shorter times, a second drop, a freeze and `extend` after a drop,
  and a drop that's refused for its socket or by a running daemon;
- about 50 shell lines, with pipelines, background work, quotes and a terminal;
- each stop signal, a shutdown that reaches the tests first, stalls of 25 and 31 seconds, eight
  callers at once, and `run` straight after `stop`;
- a record that's cut short or removed, and a folder that's moved, linked or has a long path;
- 20 tests and 20 rounds, with 4,000 made-up attempts. `status` and a drop each took under a second.

I didn't try a real power cut, a suspend, a full disk, a second user or real firmware.

### Bugs

For each, put the one line in tests.txt, and with a new folder give
`burnin run --folder results --tests tests.txt --time 3s`.

**1. A line that ends in `&` passes if its program is missing, or fails quickly.**

    mem: no-such-tool --cpu 0 &

- Right answer: no pass. NOTES.md says that if a command can't be run, or exits while its work is in
  the background, the daemon says so and exits with 2. SPEC.md only passes a laptop once every test
  has run its full time, and this one never ran.
- What it did: `attempt 1, mem alone: ran its full time`, then PASSED, and `status` exits with 0.
- `mem: sh -c 'sleep 0.5; exit 1' &` is PASSED too, though its work fails every time. A program that
  takes 1.5 seconds to fail gets the promised message and exit code.

**2. A line that searches a tool's output for errors passes when the tool finds one.**

    mem: ! sh -c 'sleep 0.5; echo FAILURE; exit 1' | grep FAILURE

- Right answer: FAILED, with mem blamed alone. The tool exits with 1, and so does the whole line
  when it's tried by hand, as README.md advises. README.md says that a test fails by exiting with an
  error, and that each part of a pipeline counts as it would on its own.
- What it did: `attempt 1, mem alone: ran its full time`, then PASSED, and `status` exits with 0.
- `if TOOL | grep FAILURE; then exit 1; fi` is PASSED too. If the tool prints the same and exits
  with 0, the first line is FAILED, so it's the tool's error that earns the pass.
- NOTES.md does say that `if` goes by a pipeline's first error. But nothing warns that a line which
  fails by hand can pass here, so that rule needs another look too.

### For the owner to decide

README.md or NOTES.md names each of these, or the rule behind it. I saw them all.

1. **A test that was in a failure can't be dropped, though the ticket makes no exception.** With
   cpu, mem and gpu, freeze in attempt 1 and then remove gpu's script. `run` with gpu exits with 2
   when it reaches gpu, and `run` without it is refused. The folder stays UNFINISHED, and the freeze
   is never narrowed down. Attempt 1 has every test, so a wrong option there also rules out every
   drop. This is the open question in NOTES.md.
2. **A line that's left out by mistake is dropped for good.** `run` doesn't ask, and a later PASSED
   report doesn't say that anything was dropped. That includes a test that worked at first and then
   began to exit with 127.
3. **A test that wants the terminal can pass, or fail the laptop.** From a terminal, `cat /dev/tty`
   is refused, as NOTES.md says. But `timeout 60 cat /dev/tty` does nothing all trial, and is
   PASSED. With no terminal, as at boot, `cat /dev/tty` is FAILED. A prompt for a password is the
   likely way to meet this.
4. **Some errors are missed, and the laptop is PASSED:** `false | sleep 5; true`, `nosuch; sleep 0.2`,
   `sh -c 'false | cat'`, two failing tools in `a & b & wait`, a tool that exits with 1 at SIGTERM,
   and a pipeline's part that fails in the trial's last 0.3 seconds.
5. **One test's errors can be said to account for another's.** mem exits with 3 once, in
   `cpu + mem`, and cpu then fails twice alone. The report lists `mem exited with code 3` under
   `Failures that those account for`, and has nothing as unexplained.
6. **A sound laptop can lose its pass for good,** if a shutdown reaches its tests three seconds
   before the daemon, or if the folder is moved during a trial.
7. **A pass can be shown for the wrong laptop.** Where the firmware can't be read, a record that
   names another laptop gives PASSED and exit code 0, with no warning.
8. **Removing record.json forgets a freeze.** The next `run` starts again at attempt 1 without a
   word, though the old logs are there, and passes.

### Smaller things

- A new list before the first result numbers its attempts from 1 again, and adds to the old logs. So
  logs/1/a.log had the old command's `not found` above the output of the new one that failed.
- A relative `--folder` of 120 characters is refused, as its socket's path is too long. `status` on
  a finished folder with such a name says `can't reach the daemon`. A long absolute path works.
