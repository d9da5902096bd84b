// Tells a shell line's operators from text that only looks like them. It needs no grammar, so it
// can read any shell's line.
import scan

// What a piece of a line can be inside.
table Nesting   | closer: Str | has_commands: Bool | has_single_quotes: Bool {
  parentheses   | ")"         | true               | true
  backquotes    | "`"         | true               | true
  braces        | "}"         | false              | true
  double_quotes | "\""        | false              | false
  quoted_braces | "}"         | false              | false
}

pub const word_ends = ascii_set(" \t|&;<>()")

// Returns the line without its comment, and with _ in place of each piece that's quoted or escaped.
// The commands of a substitution stay, even between double quotes.
pub fn unquoted(line: Str) -> Text {
  var input = scan.new(line), text = "", open = List<Nesting>()
  while not input.is_at_end() {
    is_between_words = text.is_empty() or word_ends.has(text[text.size - 1])
    if open.is_empty() and is_between_words and input.eat("#") { break }

    inside = open.last() else Nesting.parentheses
    start = input.offset()
    if skip_quoted(edit input, inside) {
      text.add("_")
      continue
    }

    if input.eat(inside.closer) {
      _ = open.pop()
    } else if eat_opener(edit input, inside) is some(nesting) {
      open.push(nesting)
    } else {
      _ = input.next()
    }

    text.add(if inside.has_commands { input.text_since(start) } else { "_" })
  }

  text
}

// Skips a piece that has nothing nested in it. Returns false if none comes next.
fn skip_quoted(edit input: scan.Scanner, inside: Nesting) -> Bool {
  if input.eat("\\") {
    _ = input.next()
  } else if inside.has_single_quotes and input.eat("'") {
    _ = input.eat_until('\'')
    _ = input.next()
  } else if inside.has_single_quotes and input.eat("$'") {
    while input.next() is some(char) and char != '\'' {
      if char == '\\' { _ = input.next() }
    }
  } else {
    return input.eat("$$")
  }

  true
}

fn eat_opener(edit input: scan.Scanner, inside: Nesting) -> Nesting? {
  if input.eat("\"") { return :double_quotes }
  if input.eat("`") { return :backquotes }
  if input.eat("$(") or (inside.has_commands and input.eat("(")) { return :parentheses }
  if not input.eat("$\{") { return none }
  if inside.has_single_quotes { :braces } else { :quoted_braces }
}
