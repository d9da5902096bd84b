fn pipelines_in(line: Str) -> List<Pipeline> {
  outline(line)?.pipelines else panic("it can be followed")
}

// Each pipeline's parts, with " / " between them.
fn parts_in(line: Str) -> List<Text> {
  pipelines_in(line).map(found => found.parts.map(part => line[part.start..part.end]).join(" / "))
}

test "a part runs from its first word to its last redirection" {
  expect parts_in("X=1 a 2>&1|b >| f  | (c) <f # d | e") == ["X=1 a 2>&1 / b >| f / (c) <f"]
  expect parts_in("a | b && c || d | e; f | g &") == ["a / b", "d / e", "f / g"]
  expect parts_in(`! { a | b; } | c "$(d | e)"`) == ["a / b", "d / e", `{ a | b; } / c "$(d | e)"`]
  expect parts_in("while a | b; do (c) | (d) done | e")
    == ["a / b", "(c) / (d)", "while a | b; do (c) | (d) done / e"]
  expect parts_in("[[ a =~ (b|c) || d ]] |& e &> f") == ["[[ a =~ (b|c) || d ]] / e &> f"]
}

test "a bar isn't always a pipe" {
  line = each(
    `a '|' "|" \| ${b:-|} $'|' "it's | \" |" "$$(c | d)"`,
    "a $(((1) | 2)); ((b | 4))",
    "a || b >| c # | d",
    "case a in b | c) ;; (d | e) f; esac",
  )

  expect parts_in(line).is_empty()
}

test "a pipeline is final only if its failure ends the line" {
  for line in ["a; P;", "a || P && b", "(a; P) | b", `{ P; } > f`, "if a; then P; else b; fi"] {
    expect pipelines_in(line.replace("P", "x | y"))[0].is_final
  }

  followed = each(
    "P; a",
    "P && a || b",
    "! P",
    "P &",
    "(P); a",
    "a $(P)",
    "if P; then a; fi",
    "for a in b; do P; done",
    "f() (P) && f",
  )

  expect not pipelines_in(followed.replace("P", "x | y"))[0].is_final
}

test "a pipeline is asked about only if its own exit code goes to a question" {
  asked = [
    "! P",
    "a || P && b",
    "if a; P; then b; fi",
    "if a; then b; elif P; then c; fi",
    "until a && P; do b; done",
    "! a | (P)",
    "a=1 b=$(P) > f && c",
    "f() (P); while A=1 f; do a; done",
  ]

  unasked = [
    "a && P",
    "P || a && b",
    "if P; a; then b; fi",
    "while a; do P; done",
    "! (P) | a",
    "if [ $(P) ]; then a; fi",
    "a=$(P) b && c",
    "a=$(P); b=1 && c",
    "f() (P) && f",
    "! (P &)",
  ]

  for line in asked[..] + unasked {
    expect pipelines_in(line.replace("P", "x | y"))[0].is_asked == asked.has(line)
  }
}

test "syntax that only some shells have isn't guessed at" {
  line = each(
    "a <(b) | c",
    "a=(1 2); b | c",
    `function f { a | b; }`,
    `a $'\'' | b`,
    `a | b \`,
    "a $((1) | 2)) | b",
  )
  expect outline(line) is none
}

test "a line that's nested too deeply is given up on" {
  expect outline(each("( ", "a $(", `"${`, "f() ").repeat(50_000)) is none
}

const tokens = [
  "a",
  "é",
  " ",
  "|",
  "&",
  ";",
  "(",
  ")",
  "\{",
  "}",
  "$",
  "'",
  "\"",
  "`",
  "\\",
  "#",
  ">",
  "2",
  "! ",
  "if ",
  "then ",
  "fi",
  "case ",
  "in ",
  "esac",
  "for ",
  "do ",
  "done",
  "[[ ",
  " ]]",
]

test "any line is read to an end, and its parts are in order" (choices: [u8]) {
  line = choices.map(choice => tokens[Int(choice) % tokens.size]).join("") + each("", "a|b")
  for found in outline(line)?.pipelines else [] {
    expect found.parts.all(part => not line[part.start..part.end].is_blank())
    expect every at in 1..found.parts.size { found.parts[at - 1].end < found.parts[at].start }
  }
}
