import ./plan as plans

fn begun() -> Record {
  var record = Record.new(plans.parse("cpu: spin", 1m))
  record.begin(:alone("cpu"), Moment.epoch())
  record
}

test "an unfinished attempt counts as one interruption, however often the daemon restarts" {
  var record = begun()
  record.recover()
  record.recover()
  expect record.attempts.map(attempt => attempt.evidence()) == [:interruption]
}

test "an attempt that was stopped on request isn't a failure after a restart" {
  var record = begun()
  record.finish(:stopped)
  record.recover()
  expect record.attempts.map(attempt => attempt.evidence()) == [:nothing]
}
