// Scans a line's words and operators for the grammar. A word can have commands in it, so this calls
// the grammar in turn.
part of syntax

const blanks = ascii_set(" \t")

// Returns false if none comes next.
fn Reader.word(edit self) -> Bool {
  @skip_blanks()
  start = @input.offset()
  while @input.peek_byte() is some(next) and not word_ends.has(next) { @piece(:parentheses) }
  if @input.offset() == start { return false }
  @token_end = @input.offset()
  true
}

// Reads one character of a word, or all of a quotation or an expansion.
fn Reader.piece(edit self, inside: Nesting) {
  max_depth max_nesting

  match quoting.read_piece(edit @input, inside) {
    :plain | :quoted => {}
    :doubtful => fail UnknownSyntax {}
    :opener(:backquotes) => need(quoting.skip_past(edit @input, '`'))
    :opener(:parentheses) => @expansion()
    :opener(nesting) => while not @input.eat(nesting.closer) { @piece(nesting) }
  }
}

// Reads the rest of $((...)) or $(...).
fn Reader.expansion(edit self) {
  if @input.eat("(") {
    @skip_arithmetic()
    need(@input.eat(")"))
  } else {
    @substitution = @inner_list()
    need(@eat(")"))
  }
}

// Skips past the parenthesis that closes the latest one. Arithmetic is read as if it were between
// double quotes, so a bar in it isn't a pipe.
fn Reader.skip_arithmetic(edit self) {
  var depth = 1
  while depth > 0 {
    if @input.eat("(") {
      depth += 1
    } else if @input.eat(")") {
      depth -= 1
    } else {
      @piece(:double_quotes)
    }
  }

  @token_end = @input.offset()
}

fn Reader.skip_char(edit self) { need(@input.next() is not none) }

// Only call this between tokens, where a # begins a comment.
fn Reader.skip_blanks(edit self) {
  @input.skip_while(blanks)
  if @input.peek_byte() == '#' { _ = @input.eat_until('\n') }
}

fn Reader.eat(edit self, token: Str) -> Bool {
  @skip_blanks()
  if not @input.eat(token) { return false }
  @token_end = @input.offset()
  true
}

fn Reader.eat_keyword(edit self, keyword: Str) -> Bool {
  @skip_blanks()
  @next_word() == keyword and @eat(keyword)
}

fn Reader.next_word(self) -> Str {
  rest = @rest()
  rest[..rest.bytes.find_in(word_ends) else rest.size]
}

fn Reader.rest(self) -> Str { @line[@input.offset()..] }
