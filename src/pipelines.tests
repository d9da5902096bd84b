// What a line becomes, after the judge's functions, with single spaces.
fn rewritten(line: Str) -> Text {
  (_, some(rest)) = watched(line).script.cut_text(`exit "$worst" ); `) else panic("it's watched")
  rest.words().list().join(" ")
}

test "a pipeline and each of its parts are wrapped" {
  wrapped = [
    `{ { ( burnin_pipeline "$?" true && :;`,
    `( burnin_part "$?" first && :; ( a ) 4>&- 5>&- ) |`,
    `( burnin_part "$?" last && :; ( b ) 4>&- 5>&- )`,
    `) 4>&1 >&5 | burnin_judge > /dev/null; } 5>&1; }`,
  ].join(" ")

  expect rewritten("a | b") == wrapped
  expect rewritten("! a | b")
    == "exec 6>&1 >&2; ! " + wrapped.replace("true", "false").replace("> /dev/null", ">&6")
}

test "a line with no pipeline goes to the shell as it is" (line: Text) {
  plain = line.replace("|", each("", " ||"))  // The space keeps a backslash from escaping a bar.
  expect watched(plain) == Watched { script: plain }
}

test "so does a line whose pipelines can't be watched" {
  line = each(
    `sh -c 'a | b'`,
    "a <(b) | c",
    `a | b; exit ${PIPESTATUS[0]}`,
    "a | b & sleep 1; kill $!",
    "a 4>f 5>f 6<f 7<f 8>f | b",
  )

  expect watched(line) == Watched { script: line }
}

test "a kill leaves a pipeline in the foreground watched" {
  expect watched("a & b | c; kill $!").script.contains("burnin_judge")
}

test "a line only has alarms if it asks about a pipeline, and leaves a descriptor for them" {
  expect watched("! a 4>f 5>f 6<f | b").has_alarms
  plain = watched(each("a | b || c", "! a 4>f 5>f 6<f 7<f | b"))
  expect not plain.has_alarms and plain.script.contains("burnin_judge")
}
