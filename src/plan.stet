// The volunteer's list of tests, and how long each trial of them lasts.
import json { Json }
import time
import ./background

// A name is shown in reports, and is part of a log's file name.
pub type Name = Text where is_name(it)

pub type TrialTime = Duration where it >= 1s, "has to be at least 1s"

// `command` is a line for the shell.
pub data Test { name: Name, command: Text }

pub data Plan { tests: List<Test>, trial_time: time.Seconds }
  where trial_time >= 1s and tests.size > 0 and has_distinct_names(tests)

pub Plan is Json

// Whether this plan leaves out some of an earlier one's tests, and changes nothing else.
pub fn Plan.shortens(self, earlier: Plan) -> Bool {
  @trial_time == earlier.trial_time
    and @tests.size < earlier.tests.size
    and @tests == earlier.tests.filter(test => @tests.has(test))
}

// Names the tests that `shorter` leaves out, in this plan's order.
pub fn Plan.left_out_of(self, shorter: Plan) -> List<Name> {
  @tests.filter(test => not shorter.tests.has(test)).map(test => test.name)
}

pub type Mistake =
  | no_tests
  | no_command(line_number: Int)
  | bad_name(line_number: Int)
  | repeated_name(line_number: Int)
  | ends_in_background(line_number: Int)
  | ampersand_redirection(line_number: Int)

pub Mistake is Shown {
  fn text(self) -> LogLine {
    match self {
      :no_tests => "it lists no tests"
      :no_command(line) => "line {line}: expected a name, a colon and a command"
      :bad_name(line) => "line {line}: a name may only have letters, digits, - and _"
      :repeated_name(line) => "line {line}: an earlier test has the same name"
      :ends_in_background(line) =>
        "line {line}: the last command is put in the background, so leave out & or end with wait $!"
      :ampersand_redirection(line) =>
        "line {line}: some shells take &> for & and >, so write > FILE 2>&1, or >> FILE 2>&1 to add"
    }
  }
}

fn is_name(text: Str) -> Bool {
  not text.is_empty() and text.bytes.all(c => c.is_letter() or c.is_digit() or c is '-' | '_')
}

fn has_distinct_names(tests: [Test]) -> Bool {
  every second in 0..tests.size {
    every first in 0..second { tests[first].name != tests[second].name }
  }
}

// Reads lines such as "cpu: stress-ng --cpu 0". It skips blank lines, and those that begin with #.
pub fn parse(text: Str, trial_time: TrialTime) -> Plan {
  var tests = List<Test>()
  for index, line in lines_of(text) {
    if line.is_blank() or line.trim().starts_with("#") { continue }
    test = parse_test(line, index + 1)
    if tests.any(earlier => earlier.name == test.name) { fail Mistake.repeated_name(index + 1) }
    tests.push(test)
  }

  if tests.is_empty() { fail Mistake.no_tests }
  Plan { tests, trial_time }
}

// Says where a test is in the text that its plan was read from.
pub fn line_number_of(test: Test, text: Str) -> Int {
  index = lines_of(text).find_where(line => line.cut(':').0.trim() == test.name)
  (index else panic("the test is in that text")) + 1
}

fn lines_of(text: Str) -> List<Str> { text.trim_prefix("\u{feff}").lines() }

fn parse_test(line: Str, line_number: Int) -> Test {
  (label, some(command)) = line.cut(':') else fail Mistake.no_command(line_number)
  name = Name.of(label.trim()) else fail Mistake.bad_name(line_number)

  // The shell would take a command that begins with # for a comment, and - or + for its own option.
  if command.is_blank() or command.trim().get(0) is some('#' | '-' | '+') {
    fail Mistake.no_command(line_number)
  }

  // The shell would exit with 0 at once, whatever became of the work.
  if background.has_ampersand_redirection(command) {
    fail Mistake.ampersand_redirection(line_number)
  }

  if background.ends_in_background(command) { fail Mistake.ends_in_background(line_number) }

  Test { name, command: command.trim() }
}
