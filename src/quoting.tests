// The first piece of a line, and how much of the line that is.
fn first_piece(line: Str) -> (Piece, Text) {
  var input = scan.new(line)
  piece = read_piece(edit input, :parentheses)
  (piece, input.text_since(0))
}

test "a quotation is doubtful if it's cut off, or if a backslash comes before a quote in $'...'" {
  for piece in [`\|`, `'a\'`, `$'a\tb'`, "$$"] {
    expect first_piece(piece + " c'") == (:quoted, piece)
  }

  for piece in [`$'a\'b'`, `$'a\\'`] { expect first_piece(piece + " c'") == (:doubtful, piece) }
  for line in [`\`, "'a", "$'a"] { expect first_piece(line) == (:doubtful, line) }
}

test unquoted {
  `a '&' \& $'\'&' & # b &` => "a _ _ _ & "
  `"&$(a &)" & 'b &`        => `"__a &)_ & _`
  "`a &` $((1 & 2))"        => "`a &` $((1 & 2))"
}
