test "a list has one test on each line, and may have comments" {
  plan = parse("\u{feff}# For old laptops\r\n\r\n cpu : spin --at 12:00 \r\nwi-fi_2:scan", 10m)
  expect plan.trial_time == 10m
  expect plan.tests
    == [Test { name: "cpu", command: "spin --at 12:00" }, Test { name: "wi-fi_2", command: "scan" }]
}

test "a mistake is reported with its line" {
  expect parse("# nothing yet\n", 1m) fails :no_tests
  expect parse("cpu: spin\nspin", 1m) fails :no_command(2)
  expect parse(each("cpu:  ", "cpu:\u{feff}"), 1m) fails :no_command(1)
  expect parse(each("cpu: # spin", "cpu: --cpu 0", "cpu: +x"), 1m) fails :no_command(1)
  expect parse(each(": spin", "../cpu: spin", "cpu + disk: spin"), 1m) fails :bad_name(1)
  expect parse("cpu: spin\n\ncpu: spin harder", 1m) fails :repeated_name(3)
}

test "a test's line number counts comments and blank lines" {
  text = "\u{feff}a: b: x\n# b: y\n\n b : z"
  expect parse(text, 1m).tests.map(test => line_number_of(test, text)) == [1, 4]
}

test "any text is either read or refused" (text: Text) {
  plan = parse("{each("", "cpu:")}{text}", 1m) catch _ { return }
  expect plan.tests.all(test => not test.command.is_blank())
}
