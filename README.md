# Burn-In That Remembers

Some donated laptops only freeze when two kinds of work run together. `burnin` is a daemon for Linux
that runs your stress tests side by side, and writes down what is running before each start. After a
freeze it tries those tests alone and in pairs, and reports which test or combination was at fault.

## Try it

Build the program, and put it on the PATH as `burnin`:

    stet build
    cp tmp/main tmp/burnin
    PATH=$PWD/tmp:$PATH

This small burn-in takes about half a minute. It lists three tests, starts the daemon, waits for the
verdict, prints the report and stops the daemon:

    cd "$(mktemp -d)"
    cat > tests.txt <<'END'
    cpu: head -c 1G /dev/zero | sha256sum
    memory: dd if=/dev/zero of=/dev/null bs=256M count=64
    disk: dd if=/dev/urandom of=scratch bs=1M count=16 conv=fsync
    END
    burnin run --folder results --tests tests.txt --time 3s &
    sleep 5
    while burnin status --folder results | grep -q UNFINISHED; do sleep 1; done
    burnin status --folder results
    burnin stop --folder results

The daemon prints a line as each trial starts and ends. Then comes the report, which has your own
laptop's details on its second line:

    PASSED: every test and pairing ran its full time.
    Laptop: LENOVO 20L5, serial PF111

    Trials, 3s each:
      cpu alone      passed
      memory alone   passed
      disk alone     passed
      cpu + memory   passed
      cpu + disk     passed
      memory + disk  passed
      all together   passed

## Running a burn-in

A *trial* runs some of the tests side by side for `--time`, which is ten minutes if you leave it
out. The first trial has all the tests, and then each runs alone and in each pair. An *attempt* is
one try at a trial. When a trial fails, its tests are tried alone and in pairs again, and then so is
the trial. Every trial is required, so four tests make 11 trials, and take nearly two hours.

Give each laptop a new folder of its own. **The folder has to be on a disk that outlasts a
restart,** which a live USB system's home usually isn't.

### Listing the tests

Each line of the list has a name, a colon and a command for /bin/sh. Blank lines are skipped, as are
those that begin with `#`. A list with a mistake is refused with the line's number, before anything
is run or recorded.

A test fails by exiting with an error. One that exits with 0 is started again until the time is up.
Whatever is still running then gets SIGTERM, and has ten seconds to end before it's killed. A test's
output goes to results/logs/ATTEMPT/NAME.log.

**Try each line by hand first,** because a wrong option counts against the laptop. A program that's
missing or can't be run doesn't: the daemon says so and exits with 2. If a line is more than a plain
command, read [Shell lines](#shell-lines) too.

Once a folder has a result, its list and `--time` can't change, except to
[drop a test](#dropping-a-test).

### After a freeze

Restart the laptop, and give the same `run` command again, or have the laptop give it at boot. The
daemon finds the attempt that never finished, records it as a possible freeze, and narrows it down.
It can't tell a freeze from a power cut, or from being killed itself.

A laptop may also hang and come back. If the daemon can't run for **30 seconds**, that's a freeze
too. A shorter hang is no failure, but one of **five seconds** or more doesn't count towards
`--time`, so the trial runs that much longer.

### Reading the report

`burnin status` prints the report at any time, whether or not the daemon is running. It begins with
the verdict, which is also its exit code:

| Code | Verdict | Meaning |
|-|-|-|
| 0 | PASSED | Every trial ran its full time in every round, and nothing went wrong. |
| 1 | FAILED | Some trial failed twice, in whatever rounds. |
| 3 | INCONCLUSIVE | Something went wrong, but no trial failed twice. |
| 4 | UNFINISHED | There are trials still to run, and the report says how long they'll take. |
| 2 | | The command couldn't be carried out, or the folder is another laptop's. |

This laptop freezes whenever the cpu test runs, and its gpu test went wrong once:

    FAILED: there is a repeatable failure.
    Laptop: LENOVO 20L5, serial PF111

    Repeatable failures:
      cpu alone  attempt 2  2027-01-04T10:05:00Z  possible freeze
      cpu alone  attempt 3  2027-01-04T10:12:00Z  possible freeze

    Failures that those account for:
      all together  attempt 1  2027-01-04T10:00:00Z  possible freeze

    Unexplained:
      gpu alone  attempt 5  2027-01-04T10:28:00Z  gpu exited with code 3

    Trials, 10m0s each:
      cpu alone     fails repeatably
      disk alone    passed
      gpu alone     failed once, and not again
      cpu + disk    skipped, since part of it fails
      cpu + gpu     skipped, since part of it fails
      disk + gpu    passed
      all together  skipped, since part of it fails

The repeatable failures are the ones to look into. They name the smallest trials that failed twice,
and any larger trial with one of those in it is skipped. An unexplained failure may be a fault that
only comes sometimes, which [more rounds](#more-rounds) can catch. An attempt's number leads to its
logs.

**One failure rules out a pass.** A trial that has failed once is tried until it fails again, or has
completed twice more for each round. If you know the cause, such as a flat battery, start again in a
new folder.

### Stopping

The daemon stays after its verdict, until you stop it. **Use `burnin stop` before you shut down,**
or move, copy or clear the folder. SIGTERM, SIGINT, SIGHUP, SIGQUIT and Ctrl-Z stop it too, and it
exits with 0. To carry on, give the same `run` command. A trial that was stopped, or that the laptop
slept through, is no failure, and is run again from its start.

## More rounds

A *round* is one full run of a trial, or two of a trial that has failed once. A folder has one round
unless you ask for more, up to 20. Every trial gets its first round before any gets its second, and
a failure starts its tests' rounds again, alone and in pairs, even in the last round.

    burnin run --folder results --tests tests.txt --rounds 3 &

Later on, you can ask the running daemon for more, without disturbing a trial:

    burnin extend --folder results --rounds 5

That asks for five in all. It prints `Rounds: 5.` once the number is on the disk, and a daemon that
had its verdict goes back to work. It exits with 2 if the number is lower than the folder's, if
another burn-in is under way, or if the daemon isn't running. In that last case, use `run --rounds`.

A folder remembers its rounds and never lowers them, so the command given at boot needn't change.
Raising them keeps every result, and the verdict is UNFINISHED while they leave a trial to do.

**More rounds are worth their time if a freeze may only come sometimes,** as after INCONCLUSIVE, or
if the donor says that the laptop freezes now and then. With four tests, and a pair that freezes in
half of its trials, one round passes one such laptop in four, and names the pair half the time.
Three rounds name it about 95 times in 100. They can also narrow down a failure of all the tests
together. But one round is enough for a fault that comes every time, and no number of them turns a
failure into a pass.

## Dropping a test

Stop the daemon, remove the test's line or put `#` before it, and give the same `run` command:

    burnin stop --folder results
    sed -i '/^disk:/d' tests.txt
    burnin run --folder results --tests tests.txt &

It says `dropped disk from the list`, and carries on with the trial that's furthest behind. The
report and the verdict are then about the tests that are left, which keep their runs alone and in
pairs. If there are three or more, all together starts again with no runs done. The folder keeps its
rounds, its laptop and all its logs, and attempts are numbered on.

**A drop is for good.** More tests can be dropped later, but none can be put back, so the `run` at
boot needs the shorter list too. The rest need the same names, commands and order, and `--time` has
to be the same. Otherwise `run` exits with 2, and drops nothing.

**A test that was in a failure can't be dropped,** since the failure would go with it. That includes
a possible freeze, and another test's error in the same trial, so after a failure of all together no
test can be dropped. `run` names the attempt, and exits with 2. A command that couldn't be run isn't
a failure.

## Folders, laptops and the socket

A new folder remembers the laptop's maker, model and serial number. On a laptop where any of them
differs, `run` exits with 2 and leaves the folder as it is. `status` prints the report under
`This folder belongs to another laptop.`, and exits with 2.

A laptop has one burn-in at a time. Until a daemon has its verdict, any other `run` says that a
burn-in is under way and exits with 2, whatever its folder or user. If a killed daemon left tests
behind, any folder's trials wait for them. That takes locks on the folders /dev/shm and /run/lock,
so a service or a container has to see the laptop's own.

`status`, `extend` and `stop` use the Unix socket results/control.sock. Another program can send it
the line `status`, `extend N` or `stop`, and gets one line of JSON. The answers are
`{"status":{"verdict":"passed","report":"..."}}`, `{"rounds":3}` and `"stopped"`, or else
`{"error":"..."}`.

If the socket is removed, the daemon carries on, and `status` gives the same report. `stop` and
`extend` say that the daemon is running but can't be reached, and exit with 2. Stop it with SIGTERM,
and the next `run` makes a new socket.

## Shell lines

**Exit codes.** A line goes by its exit code alone, so in `a; b` an error in `a` is lost. The codes
126 and 127 are taken to mean that a program is missing or can't be run, even from a command that
worked earlier. Any other error counts against the laptop. A line that /bin/sh can't parse is
refused, but a mistake that the shell only finds as it runs is an error, such as one inside
`sh -c '...'` or `$((...))`.

**The background.** A line is refused if its last command is put in the background, since the shell
wouldn't say how that went. End it with `wait $!`, or leave out the `&`. dash reads `&>` as `&` and
`>`, so an unquoted `&>` is refused on every laptop. Write `> FILE 2>&1`. An earlier command's error
in the background is missed unless the line waits for it, so `no-such-tool & true` passes. So does
`a & b & wait` whatever a and b do, as a plain `wait` exits with 0.

**Pipelines.** Each part of a pipeline counts as it would on its own, so `memtester 1G 1 | tee log`
fails if memtester does. So some lines pass by hand and fail here. `timeout 5 yes | sha256sum` does,
since timeout exits with 124, and so does `tool | grep error | wc -l` when grep finds nothing.

A part that only ends because a later one has stopped reading is no error. That's told by SIGPIPE,
or exit code 141, before a pipeline's last part. A program that exits with a code of its own
instead, as Python, `xargs` and `openssl` do, counts as an error, so don't put one before `head`.
`head` can also end a tool before it has reported a real error.

Some pipelines only count by their last part. Those are the ones:

- in a script, a quoted command such as `sh -c 'a | b'`, backquotes or `((...))`;
- in the background, if `kill` appears in the line, even inside a word;
- in a line that has `PIPESTATUS`, ends in a backslash, or redirects five of descriptors 4 to 9;
- in a line that's nested hundreds deep, or has syntax that only some laptops' /bin/sh knows, such
  as `<(...)`, arrays or `function`.

**Searching a tool's output.** A line can ask how a pipeline went, as `! tool | grep FAILURE` does.
Where `!`, `if`, `elif`, `while`, `until` or `&&` asks, and the last part exits with 0, an earlier
part's error is the test's error, whatever the line does next. A program that's missing or can't be
run there is a mistake in the command, however the last part exits.

A line can still fail by hand and pass here, if it takes a pipeline's error for good news in another
way. By hand that's the last part's 0, and here it's the tool's error. Those are the lines:

- where `||` comes next, as in `tool | grep FAILURE || exit 0; exit 1`. That holds inside a
  condition too, so in `if a | grep FAILURE || b | grep FAILURE; then exit 1; fi`, it's `||` that
  asks about the first pipeline, and `if` doesn't;
- that read the exit code from `$?`, as in `tool | grep FAILURE; [ $? != 0 ]`;
- where the error makes `set -e` leave a subshell or set off a trap, and the line then succeeds;
- that ask about a function by way of `eval` or a variable, or before the text that defines it;
- that redirect four of descriptors 4 to 9.

**When a part's error counts.** It counts at once in a line's last pipeline, or before `&&` if
nothing else could run, and the other parts are killed about a second later, with no SIGTERM. In a
loop, a function, a condition or `$(...)`, after `!`, or before `;`, `&` or `||`, the shell waits
for all the parts, so the error is missed if one of them outlasts the trial. So is an error in a
trial's last 0.3 seconds, if another part is still running.

**Cleaning up.** At a trial's end or a stop, each part of a pipeline has its ten seconds, and what
it prints to a part that has ended is thrown away. It may have to wait for a next part that's still
there and isn't reading. But printing kills it with SIGPIPE:

- in the pipelines that only count by their last part, if SIGTERM has ended the next part;
- if the next part had already ended by itself, as `head` does;
- if it prints into `$(...)` or backquotes, as a single command there would.

## Limits

**A sound laptop can fail in these ways.**

- A missing script is the laptop's error if it's run as `sh gpu.sh` or `python3 gpu.py`, since dash
  and Python exit with 2. Run it as `./gpu.sh`.
- `timeout` can cut a script's clean-up short, and what's left behind may fail the next attempt.
- A test that wants a terminal, as for a password, fails if the daemon has none, as at boot.
- If a shutdown ends a test more than two seconds before it reaches the daemon, as a desktop may
  with a graphics test, that's the test's error.
- A trial is left as a possible freeze if the disk refuses to save a stop, if another signal such as
  SIGUSR1 or SIGPWR kills the daemon, or if the folder is moved. A copy of the folder that's made
  during a trial shows one too.

**A faulty laptop can pass in these ways,** and in those under [Shell lines](#shell-lines).

- How a test exits at SIGTERM doesn't count. So if a tool only reports errors as it finishes, or
  wouldn't get as far as failing within `--time`, give it a shorter run.
- An idle test passes. One that's paused or deadlocked counts as running, as long as it can be
  killed. So does one that waits for the terminal under `timeout`.
- `run` doesn't ask before it drops a line that was left out by mistake, and a PASSED report doesn't
  mention a drop.
- Removing record.json forgets every freeze, and the next `run` starts again at attempt 1 without a
  word. An edit that leaves it well formed isn't detected either.
- Two laptops can't always be told apart, so one may be shown the other's pass. A detail only counts
  if the folder has it and it can be read now, from /sys/class/dmi/id. Usually only root can read
  the serial number, so give both `run` and `status` as root, or two laptops of one model look the
  same. So do two whose firmware has a blank serial number, or the same filler, such as
  `Default string`. A folder that has none of the three opens on any laptop.

**The report can mislead in these ways.**

- INCONCLUSIVE says "it didn't happen again" even after several freezes, if each was in a different
  trial. Look for a test that's in all of them.
- The daemon looks at the clock four times a second, so a hang that's within a quarter of a second
  of five or 30 seconds may be taken to have reached it.
- If a request to stop is waiting when a hang of 30 seconds ends, whichever the daemon sees first
  decides. That's usually the freeze. Otherwise the trial is just run again.
- While a daemon is starting or stopping, `status` may exit with 2 and give no report. Ask again.

**The folder has these limits.**

- A file of your own that's named `reserve` in the folder is overwritten or removed without a word,
  since the daemon uses that name to set disk space aside.
- If a test was in a failure and its program has since gone, the burn-in can't finish until the
  program is back.
- A new list before the first result numbers its attempts from 1 again, and adds to the old logs.
- `run` exits with 2 if results/logs is a link to somewhere else, if `--folder` is a name such as
  `@7`, or if it's a relative path of over about 90 characters. A long absolute path works.
- A folder from an earlier version keeps its verdict, even one that today's rules wouldn't give. A
  version from before rounds can't open a folder that this one has run in. Nor can one from before
  drops, once a test has been dropped.

## What's proved

`stet prove` checks the rules below for every input, from claims in the code. Where a proof stops
short of the whole job, the rule says which part is only tested.

An attempt is a *failure* if it ends in a test's error or an *interruption*. That's a possible
freeze, a *stall*, which is a hang of 30 seconds, or a test that can't be killed. The *plan* is the
list of tests and `--time`. A *save* writes the *record* of all this to record.json.

**Remembering**
- No trial begins unless the latest save succeeded, and says that the trial is running. Every save
  says so until the trial ends. Unless the daemon ends with an error, the outcome is then saved too.
- A restart reads back the same record that was saved. The daemon only takes a folder for a new one
  if record.json is missing. That a save outlasts a power cut, and that the file which reserves disk
  space never replaces the record, are only tested.
- A restart keeps every attempt, and adds an unfinished one as an interruption. The one exception is
  a change of plan before there's any result. Once there's a result, a change of plan is refused
  unless it only drops tests.
- While the daemon runs, none of its saves changes or drops an attempt that an earlier one had.
- No save has fewer rounds than the daemon found in the folder, even with a new plan, or than an
  earlier save that succeeded. What follows a save that fails halfway is only tested.
- The daemon only confirms a number of rounds once it's saved, and raising them changes nothing else
  in the record. Getting the answer to the right caller, and leaving the trial undisturbed, are only
  tested.
- Each save follows a check that the folder is still the one that this daemon locked. That the check
  notices a folder that was moved or replaced is only tested.
- A daemon takes the lock that shows it to be at work before it begins any trial, and only after it
  has recorded a killed daemon's as a possible freeze. That it keeps the lock, and that `status`
  goes by it when the socket is gone, are only tested.
- A folder keeps the laptop that it began with. If the maker, model or serial number is seen to
  differ, `run` saves nothing and starts no test, and `status` exits with 2. Reading the firmware,
  and leaving the folder's other files alone, are only tested.

**Dropping a test**
- A drop keeps every attempt, the rounds and the laptop, and adds no test. It never takes out a test
  that was in a failure or an unfinished attempt, and never turns a failure into a pass.
- The tests that are left keep their runs and results, alone and in pairs. The trial of all together
  starts again with no runs done.
- The daemon only runs the tests that its `run` listed, and a folder that has a result never gains a
  test. So a dropped one isn't started again.
- A `run` that can't make its socket drops nothing. A drop is only announced once it's saved.
- That a shorter list is accepted, and that one which is also reordered is refused, are only tested.
  So are the names that are announced, and what the report then shows.

**Running a trial**
- No list is recorded or run until `sh -n` has accepted each of its commands. That this runs none of
  a command is only tested.
- The daemon tries to start every test of a trial, and no other, before the trial's time begins.
  That a start which fails ends the trial is only tested.
- A trial only completes if the daemon has measured its full time, saw no sleep or stall, saw no
  test's shell exit with anything but 0, and heard of no error in a pipeline that the line asks
  about. A gap of five seconds or more between two looks at the clock adds nothing to that
  time, and any shorter one counts in full. Reading the clocks, and hearing of an error or that a
  test has ended, even in the last second, are only tested.
- **It isn't proved that exit code 0 means that the test's work went well.** Refusing a line that
  ends in the background, and noticing other work that's left there, are only tested. So is the way
  that a line is rewritten to make its pipelines' parts count. Each can let a failing test pass, as
  [Shell lines](#shell-lines) says.
- A stall that was seen makes the attempt an interruption, whatever else happened in it, and an
  attempt is only called a stall if one was seen. Looking for one while the tests start or stop, and
  no longer looking after a request to stop, are only tested.
- No trial begins until a lock shows that all earlier tests have gone. If a trial's own tests don't
  go, it's an interruption, unless it was stopped or a command couldn't be run. That a test's
  processes hold that lock is only tested.
- A daemon takes the laptop's lock before it takes up a folder, and again before it raises the
  rounds after a verdict. That it holds the lock until its next verdict, and that this keeps other
  daemons out, are only tested, and only with one user.
- An attempt that was recorded as stopped is never a failure, and a test's error only counts after a
  wait for a request to stop. Noticing that request, and the wait's length, are only tested.

**The diagnosis**
- A trial is blamed exactly if it has failed twice itself, and no smaller part of it has. So a test
  is blamed alone only if it failed while running alone.
- There's no verdict until each failure's tests have run in full again, alone and in pairs, apart
  from trials that have a repeatable failure in them.
- A laptop passes exactly when nothing has failed or is unfinished, and each test, each pair and all
  together has as many runs of the full time as the folder has rounds. For all together, those are
  since the last drop. So more rounds never turn a failure into a pass.
- FAILED means that some trial failed twice. INCONCLUSIVE means that something failed, and that no
  trial failed twice. That last part assumes that every failure is in one of the plan's own trials,
  since the daemon runs no others, and drops none that has failed.
- A failure counts as explained exactly if its trial, or a part of it, is blamed and has had the
  same kind of failure. The only kinds are errors and interruptions, so one test's errors can
  explain another's.
- Each failure gets a row for the report. Choosing its heading, wording and printing it, and getting
  the verdict to `status` are only tested.

## What's only tested

That a burn-in comes to an end is only tested. The diagnosis is tried on every combination of weak
spots that four tests can have, and on erratic laptops. The order of the trials and the count of
runs left are compared with a plain model, as rounds are raised and tests are dropped.

In src/scenes/, the whole daemon runs on a simulated laptop, with power cuts, signals, suspends,
stalls, full and failing disks, and several callers at once. That covers the list of tests, the
socket and who may use it, and keeping a second daemon out.

The scripts in test/ use real processes, signals, locks and sockets, with a killed daemon standing
in for a freeze. Generated lines with pipelines are run in the real dash and bash, and compared with
a model. Others are stopped there, to see that their parts can clean up. The program hasn't been
tried on a laptop that really froze, and the firmware is only simulated.

`stet test --scripts` runs all of these, though not beside a real burn-in. The scripts in slow/ take
a minute or two each, and are run by hand. A saved record's form and plan are checked each time that
it's read.
