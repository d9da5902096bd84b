test "a line with no pipeline goes to the shell as it is" (line: Text) {
  plain = line.replace("|", each("", "||"))
  expect watched(plain) == plain
}

test "so does a line whose pipelines can't be watched" {
  line = each(
    `sh -c 'a | b'`,
    "a <(b) | c",
    `a | b; exit ${PIPESTATUS[0]}`,
    "a | b & sleep 1; kill $!",
    "a 4>f 5>f 6<f 7<f 8>f | b",
  )

  expect watched(line) == line
}

test "a kill leaves a pipeline in the foreground watched" {
  expect watched("a & b | c; kill $!").contains("burnin_judge")
}
