import ./plan as plans

fn titles(list: Str) -> List<Text> { required(plans.parse(list, 1m)).map(trial => trial.title()) }

test "each test is required alone, in each pair and with all the others" {
  expect titles("a: x") == ["a alone"]
  expect titles("b: x\na: y") == ["b alone", "a alone", "b + a"]
  expect titles("a: x\nb: y\nc: z")
    == ["a alone", "b alone", "c alone", "a + b", "a + c", "b + c", "all together"]
}

test "a trial is within another exactly if all its tests are" {
  plan = plans.parse("a: w\nb: x\nc: y\nd: z", 1m)
  for inner in required(plan) {
    for outer in required(plan) {
      expect inner.is_within(outer) == inner.tests(plan).all(test => outer.tests(plan).has(test))
    }
  }
}
