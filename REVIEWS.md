# Reviews

## 2027-01-07, at c58634a

Two bugs, each of which passes a laptop that shouldn't pass. Neither is in dropping a test.

I ran the built program as root, with dash as /bin/sh. SIGKILL stood in for a freeze, and SIGSTOP
for a stall. I tried:

- the ticket's seven cases with shorter times, a second drop, a freeze and `extend` after a drop,
  and a drop that's refused for its socket or by a running daemon;
- about 50 shell lines, with pipelines, background work, quotes and a terminal;
- each stop signal, a shutdown that reaches the tests first, stalls of 25 and 31 seconds, eight
  callers at once, and `run` straight after `stop`;
- a record that's cut short or removed, and a folder that's moved, linked or has a long path;
- 20 tests and 20 rounds, with 4,000 made-up attempts. `status` and a drop each took under a second.

I didn't try a real power cut, a suspend, a full disk, a second user or real firmware.

### Bugs

For each, put the one line in tests.txt, and with a new folder give
`burnin run --folder results --tests tests.txt --time 3s`.

**1. A line that ends in `&` passes if its program is missing, or fails quickly.**

    mem: no-such-tool --cpu 0 &

- Right answer: no pass. NOTES.md says that if a command can't be run, or exits while its work is in
  the background, the daemon says so and exits with 2. SPEC.md only passes a laptop once every test
  has run its full time, and this one never ran.
- What it did: `attempt 1, mem alone: ran its full time`, then PASSED, and `status` exits with 0.
- `mem: sh -c 'sleep 0.5; exit 1' &` is PASSED too, though its work fails every time. A program that
  takes 1.5 seconds to fail gets the promised message and exit code.

**2. A line that searches a tool's output for errors passes when the tool finds one.**

    mem: ! sh -c 'sleep 0.5; echo FAILURE; exit 1' | grep FAILURE

- Right answer: FAILED, with mem blamed alone. The tool exits with 1, and so does the whole line
  when it's tried by hand, as README.md advises. README.md says that a test fails by exiting with an
  error, and that each part of a pipeline counts as it would on its own.
- What it did: `attempt 1, mem alone: ran its full time`, then PASSED, and `status` exits with 0.
- `if TOOL | grep FAILURE; then exit 1; fi` is PASSED too. If the tool prints the same and exits
  with 0, the first line is FAILED, so it's the tool's error that earns the pass.
- NOTES.md does say that `if` goes by a pipeline's first error. But nothing warns that a line which
  fails by hand can pass here, so that rule needs another look too.

### For the owner to decide

README.md or NOTES.md names each of these, or the rule behind it. I saw them all.

1. **A test that was in a failure can't be dropped, though the ticket makes no exception.** With
   cpu, mem and gpu, freeze in attempt 1 and then remove gpu's script. `run` with gpu exits with 2
   when it reaches gpu, and `run` without it is refused. The folder stays UNFINISHED, and the freeze
   is never narrowed down. Attempt 1 has every test, so a wrong option there also rules out every
   drop. This is the open question in NOTES.md.
2. **A line that's left out by mistake is dropped for good.** `run` doesn't ask, and a later PASSED
   report doesn't say that anything was dropped. That includes a test that worked at first and then
   began to exit with 127.
3. **A test that wants the terminal can pass, or fail the laptop.** From a terminal, `cat /dev/tty`
   is refused, as NOTES.md says. But `timeout 60 cat /dev/tty` does nothing all trial, and is
   PASSED. With no terminal, as at boot, `cat /dev/tty` is FAILED. A prompt for a password is the
   likely way to meet this.
4. **Some errors are missed, and the laptop is PASSED:** `false | sleep 5; true`, `nosuch; sleep 0.2`,
   `sh -c 'false | cat'`, two failing tools in `a & b & wait`, a tool that exits with 1 at SIGTERM,
   and a pipeline's part that fails in the trial's last 0.3 seconds.
5. **One test's errors can be said to account for another's.** mem exits with 3 once, in
   `cpu + mem`, and cpu then fails twice alone. The report lists `mem exited with code 3` under
   `Failures that those account for`, and has nothing as unexplained.
6. **A sound laptop can lose its pass for good,** if a shutdown reaches its tests three seconds
   before the daemon, or if the folder is moved during a trial.
7. **A pass can be shown for the wrong laptop.** Where the firmware can't be read, a record that
   names another laptop gives PASSED and exit code 0, with no warning.
8. **Removing record.json forgets a freeze.** The next `run` starts again at attempt 1 without a
   word, though the old logs are there, and passes.

### Smaller things

- A new list before the first result numbers its attempts from 1 again, and adds to the old logs. So
  logs/1/a.log had the old command's `not found` above the output of the new one that failed.
- A relative `--folder` of 120 characters is refused, as its socket's path is too long. `status` on
  a finished folder with such a name says `can't reach the daemon`. A long absolute path works.

## 2027-01-07, a second review, at 75fab87

Three more bugs, of which the first fails a sound laptop. The code hasn't changed since the review
above, so its two are still open. Its first has a likelier form too, as dash takes `&>` for `&` and
`>`: `mem: no-such-tool 1G &> mem.txt` is PASSED.

I ran the built program in the same way, and looked where that review didn't. I tried:

- about 70 other shell lines, tests that clean up at SIGTERM or ignore it, and the environment that
  tests get;
- tests that end at once, 20 side by side, and four for 40 seconds, with no growth in memory;
- odd values of `--time`, 17 odd folder names, links and a user's own files inside the folder, and
  lists with CRLF, other encodings or huge lines;
- a closed terminal with and without nohup, a standard error that's full, closed or blocked, other
  signals, and killing the process that watches a test;
- malformed requests, 130 idle callers, and 150 starts and stops while three callers asked for
  `status`. None of those stops counted as a freeze;
- a disk error as a stop is saved, including "no space" injected by strace, and removing the logs or
  the socket during a trial.

I didn't try a real power cut, a suspend, a disk that's really full, a second user, real firmware or
bash as /bin/sh.

### Bugs

**1. A test that's piped into `tee` doesn't get its ten seconds to end, so a sound laptop can fail.**

    cat > disk.sh <<'END'
    mkdir scratch || exit 1
    trap 'sleep 0.2; echo cleaning up; rmdir scratch' EXIT
    trap 'exit 0' TERM
    sleep 5 & wait
    END
    printf 'disk: sh disk.sh | tee disk.txt\ncpu: sleep 60\n' > tests.txt
    burnin run --folder results --tests tests.txt --time 3s

- Right answer: PASSED, as it is without `| tee disk.txt`. The line exits with 0 by hand, twice in
  a row. NOTES.md gives a test ten seconds to exit, and says that how it exits doesn't count.
  README.md offers `| tee log` as an example, and says that each part counts as it would on its own.
- What it did: as attempt 1 ended, the script was cut off before it removed scratch. Attempts 2 and
  3 then had `disk exited with code 1`. It's FAILED, with disk blamed alone.

**2. Without its socket, a daemon that's at work is reported as a possible freeze.**

With `cpu: sleep 60` and `--time 10s`, remove results/control.sock during attempt 1.

- Right answer: no word of a freeze, since the trial is running. If the daemon can't be reached,
  `status` and `stop` should say that, and not that it isn't there.
- What it did: `status` said `The daemon isn't running, and was cut off during cpu alone, started
  ...: a possible freeze.` `stop` and `extend` said `the daemon isn't running`, while `run` said that
  a burn-in was under way. The test ran on, and the folder was later PASSED. It took a signal to
  stop the daemon.

**3. A user's file named `reserve` is destroyed without a word.**

    echo 'laptops to keep back' > reserve
    echo 'cpu: sleep 60' > tests.txt
    burnin run --folder . --tests tests.txt --time 1s

- Right answer: the file is kept, or `run` is refused, as it is for a plain file named control.sock.
  The folder had no burn-in yet. Neither README.md nor NOTES.md gives this name, or says that a new
  folder has to be empty.
- What it did: it replaced the file with 64 KB of noise. A `run` that's refused for its socket
  removes the file too. It takes that very name, so this will be rare.

### For the owner to decide

README.md or NOTES.md names each of these, or the rule behind it. I saw them all.

1. **The ticket's case 6 fails the laptop if the script is run as `sh gpu.sh`.** dash exits with 2
   for a missing script, so gpu is blamed alone, it's FAILED, and gpu can't be dropped. With
   `bash gpu.sh` it goes as the ticket says. A missing Python script counts as an error too.
2. **A laptop that freezes in every trial with one test can be told that it "didn't happen again".**
   With mem, cpu and gpu, freeze once in each of the four trials that have mem, and in no other.
   It's `INCONCLUSIVE: something went wrong, but it didn't happen again.`, and nothing is blamed.
3. **A laptop can be frozen for nearly all of a trial, and pass.** Two stalls of 25 seconds, of the
   daemon and its test, in a trial of 50 gave `ran its full time`, PASSED and no warning.
4. **Some sound lines exit with 0 by hand, and are FAILED here,** so trying them first doesn't help:
   - `openssl enc -aes-256-ctr -pbkdf2 -pass pass:x < /dev/zero | head -c 10M | sha256sum`
   - `n=$(echo fine | grep error | wc -l) && [ $n = 0 ]`
5. **More errors are missed, and the laptop is PASSED.** TOOL exits with 1 after a second:
   - `TOOL | head -n 1`, where TOOL prints a line at first, and then prints its error;
   - `TOOL | tee gskill.txt & wait $!`, for the `kill` in that name. With mem.txt it's FAILED;
   - `TOOL | sleep 60 & wait $!` and `if TOOL | sleep 60; then :; else exit 1; fi`. README.md's
     list of places where a part's error has to wait leaves out `&` and `if`.
6. **A requested stop counts as a freeze if the disk refuses to save it.** With a limit on the
   daemon's file size, `stop` said that it couldn't record that, and exited with 2. The next `run`
   ended INCONCLUSIVE. A single "no space" error was got round, as it should be.
7. **A copy of the folder that's made during a trial shows a possible freeze,** as a backup would.
   So does the folder itself after SIGUSR1, SIGUSR2, SIGALRM or SIGPWR, which kill the daemon.

### Smaller things

- `run` exits with 2 if results/logs is a link to somewhere else, or if `--folder` is `@7`. The
  messages tell the volunteer to edit package.stet.
- While daemons were starting and stopping, 35 of about 7,900 calls of `status` exited with 2, most
  with `the connection was lost`, and gave no report.
