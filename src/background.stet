// The two ways in which a line can leave its work in the background, so that the shell exits with 0
// whatever becomes of it. A list with either is refused, so these answer for any shell's line.
import ./quoting
import ./syntax

// Only the grammar knows which commands can be a line's last, but it can't follow every line. For
// the others, the last command is taken to be the last one that's written.
pub fn ends_in_background(line: Str) -> Bool {
  match syntax.outline(line) {
    some(outline) => outline.ends_in_background
    none => is_last_written_in_background(line)
  }
}

// Goes by the last word that doesn't just close something.
fn is_last_written_in_background(line: Str) -> Bool {
  plain = quoting.unquoted(line)
  words = plain.split_in(ascii_set(" \t;)")).filter(word => not word.is_empty())
  last = words.last_where(word => not syntax.closing_keywords.has(word)) else return false
  last.ends_with("&") and not last.ends_with("&&")
}

// Whether the line has bash's &> or &>>, which dash reads as & and then a redirection. In &&
// and |&, the & is part of another operator.
pub fn has_ampersand_redirection(line: Str) -> Bool {
  quoting.unquoted(line).replace("&&", " ").replace("|&", " ").contains("&>")
}
