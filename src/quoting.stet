// The shell's quoting, which tells a line's operators from text that only looks like them.
//
// It's all read by `read_piece`, which has two callers. `unquoted` needs no grammar, so it can read
// any shell's line. words.stet reads for the grammar, whose answer is used to rewrite the line, and
// so has to be sure. They're meant to differ in just these ways:
//
// - At a doubtful piece, `unquoted` carries on, and the grammar gives up.
// - `unquoted` takes what's in backquotes or arithmetic for commands, and the grammar skips it.
// - `unquoted` only knows a comment outside all brackets, since the rest would leave one open.
import scan

// What a piece of a line can be inside. A line's top level is read as if it were in parentheses.
pub table Nesting | closer: Str | has_commands: Bool | has_single_quotes: Bool {
  parentheses     | ")"         | true               | true
  backquotes      | "`"         | true               | true
  braces          | "}"         | false              | true
  double_quotes   | "\""        | false              | false
  quoted_braces   | "}"         | false              | false
}

pub type Piece =
  | plain            // One character.
  | quoted           // An escaped character, '...', $'...' or $$, none of which can nest.
  | doubtful         // One of those that's cut off, or that shells would end in different places.
  | opener(Nesting)  // The caller has to look for its closer.

pub const word_ends = ascii_set(" \t|&;<>()")

pub fn read_piece(edit input: scan.Scanner, inside: Nesting) -> Piece {
  start = input.offset()
  if input.eat("\\") {
    if input.next() is none { :doubtful } else { :quoted }
  } else if inside.has_single_quotes and input.eat("'") {
    _ = input.eat_until('\'')
    if input.eat("'") { :quoted } else { :doubtful }
  } else if inside.has_single_quotes and input.eat("$'") {
    // This ends it where bash would. In dash, a backslash can't escape the closing quote.
    is_closed = skip_past(edit input, '\'')
    if is_closed and not input.text_since(start).contains(`\'`) { :quoted } else { :doubtful }
  } else if input.eat("$$") {
    :quoted
  } else if eat_opener(edit input, inside) is some(nesting) {
    :opener(nesting)
  } else {
    if input.next() is none { :doubtful } else { :plain }
  }
}

fn eat_opener(edit input: scan.Scanner, inside: Nesting) -> Nesting? {
  if input.eat("\"") { return :double_quotes }
  if input.eat("`") { return :backquotes }
  if input.eat("$(") or (inside.has_commands and input.eat("(")) { return :parentheses }
  if not input.eat("$\{") { return none }
  if inside.has_single_quotes { :braces } else { :quoted_braces }
}

// Skips past the first `closer` that no backslash escapes. Returns false if there's none.
pub fn skip_past(edit input: scan.Scanner, closer: Char) -> Bool {
  while input.next() is some(char) {
    if char == closer { return true }
    if char == '\\' { _ = input.next() }
  }

  false
}

// Returns the line without its comment, and with _ in place of each piece that's quoted or escaped.
// The commands of a substitution stay, even between double quotes.
pub fn unquoted(line: Str) -> Text {
  var input = scan.new(line), text = "", open = List<Nesting>()
  while not input.is_at_end() {
    is_between_words = text.is_empty() or word_ends.has(text[text.size - 1])
    if open.is_empty() and is_between_words and input.eat("#") { break }

    inside = open.last() else Nesting.parentheses
    start = input.offset()
    var is_quoted = not inside.has_commands
    if input.eat(inside.closer) {
      _ = open.pop()
    } else {
      match read_piece(edit input, inside) {
        :plain => {}
        :quoted | :doubtful => is_quoted = true
        :opener(nesting) => open.push(nesting)
      }
    }

    text.add(if is_quoted { "_" } else { input.text_since(start) })
  }

  text
}
