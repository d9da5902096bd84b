test "a list has one test on each line, and may have comments" {
  plan = parse("\u{feff}# For old laptops\r\n\r\n cpu : spin --at 12:00 \r\nwi-fi_2:scan", 10m)
  expect plan.trial_time == 10m
  expect plan.tests
    == [Test { name: "cpu", command: "spin --at 12:00" }, Test { name: "wi-fi_2", command: "scan" }]
}

test "a mistake is reported with its line" {
  expect parse("# nothing yet\n", 1m) fails :no_tests
  expect parse("cpu: spin\nspin", 1m) fails :no_command(2)
  expect parse(each("cpu:  ", "cpu:\u{feff}"), 1m) fails :no_command(1)
  expect parse(each("cpu: # spin", "cpu: --cpu 0", "cpu: +x"), 1m) fails :no_command(1)
  expect parse(each(": spin", "../cpu: spin", "cpu + disk: spin"), 1m) fails :bad_name(1)
  expect parse("cpu: spin\n\ncpu: spin harder", 1m) fails :repeated_name(3)
}

test "a test's line number counts comments and blank lines" {
  text = "\u{feff}a: b: x\n# b: y\n\n b : z"
  expect parse(text, 1m).tests.map(test => line_number_of(test, text)) == [1, 4]
}

test "any text is either read or refused" (text: Text) {
  plan = parse("{each("", "cpu:")}{text}", 1m) catch _ { return }
  expect plan.tests.all(test => not test.command.is_blank())
}

const four_tests = parse("a: w\nb: x\nc: y\nd: z", 1m)

test "a shorter plan may leave out any of the tests" {
  (list, left_out) = each(
    ("b: x\nc: y\nd: z", "a"),
    ("a: w\n# b: x\nc: y\nd: z", "b"),
    ("a: w\nc: y", "b d"),
    ("c: y", "a b d"),
  )

  shorter = parse(list, 1m)
  expect shorter.shortens(four_tests) and not four_tests.shortens(shorter)
  expect four_tests.left_out_of(shorter).join(" ") == left_out
}

test "a plan with any other change isn't a shorter one, and nor is the same plan" {
  list = each("b: x\na: w", "a: w\nb: y", "a: w\nB: x", "a: w\nb: x\ne: v", "a: x\nb: w")
  expect not parse(list, 1m).shortens(four_tests)
  expect not parse("a: w", 2m).shortens(four_tests) and not four_tests.shortens(four_tests)
}
