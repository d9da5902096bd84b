test "the last command may be in the background, however odd the rest of the line is" {
  opening = each("", "a <(b); ", "( ".repeat(1000) + "a" + ")".repeat(1000) + "; ")
  for line in ["a&", "(a &);", `{ a & }`, "for a in b; do c & done # d"] {
    expect ends_in_background(opening + line)
  }

  for line in ["a & wait", "a & echo done", "a >&2", "a &&", `a \&`, "a '&'", "a # &", `a & b \`] {
    expect not ends_in_background(opening + line)
  }
}

test "a command in the background isn't the last if another comes after it" {
  expect not ends_in_background(each("(a & b &) | c", "if a & then b; fi", "a $(b &)", "f() (a &)"))
}

test "only the grammar can tell a last command from the last that's written" {
  (line, is_last) = each(("if a; then b & else c; fi", true), ("f() (a &)", false))
  expect ends_in_background(line) == is_last
  expect ends_in_background("a <(b); " + line) != is_last
}

test "&> counts wherever it's an operator" {
  for line in ["a&>f", "a 2&>>f", `"$(a &> f)"`, "`a &> f`", "a#b &> f", `$# "${a:-'}" &> f \`] {
    expect has_ampersand_redirection(line)
  }

  for line in ["a > f 2>&1", "a &&> f b", "a |&> f b", "a & > f", "sh -c 'a &> f'", "a;# &> f"] {
    expect not has_ampersand_redirection(line)
  }
}
