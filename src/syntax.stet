// Finds the pipelines in a line that the shell has already parsed. It follows the POSIX grammar
// just far enough to tell where each part begins and ends.
import scan

// Byte offsets in the line.
pub data Span { start: Size, end: Size }

// `is_final` says that if the pipeline fails, so does the line, with nothing more to run.
pub data Pipeline { parts: List<Span>, is_final: Bool = true, is_in_background: Bool = false }

// Returns those of two parts or more, or none if the line has syntax that this can't follow.
pub fn find_pipelines(line: Str) -> List<Pipeline>? {
  var reader = Reader { line, input: scan.new(line) }
  reader.list() catch _ { return none }
  if reader.input.is_at_end() { reader.found } else { none }
}

// `token_end` is where the latest word or operator ended, before any blanks or comment.
type Reader { line: Str, input: scan.Scanner, token_end: Size = 0, found: List<Pipeline> = [] }
type UnknownSyntax {}

// Far more than anyone writes. Running out of stack in a trial would be taken for a freeze.
const max_nesting = 400

const blanks = ascii_set(" \t")
const digits = ascii_set("0123456789")
const word_ends = ascii_set(" \t|&;<>()")
const closing_keywords = ["}", "then", "elif", "else", "fi", "do", "done", "esac"]
const redirections = ["<<<", "<<-", "<<", "<&", "<>", "<", ">>", ">&", ">|", ">", "&>>", "&>"]

// Reads commands up to whatever closes them.
fn Reader.list(edit self) {
  max_depth max_nesting

  first = @found.size
  while not @is_at_end_of_list() {
    @mark_as_followed(first)
    chain = @found.size
    @pipeline()
    loop {
      if @eat("||") { @mark_as_followed(chain) } else if not @eat("&&") { break }
      @pipeline()
    }

    if @eat("&") {
      @mark_as_followed(chain)
      for edit pipeline in @found[chain..] { pipeline.is_in_background = true }
    } else if not @rest().starts_with(";;") {
      _ = @eat(";")
    }
  }
}

fn Reader.is_at_end_of_list(edit self) -> Bool {
  @skip_blanks()
  @input.peek_byte() is none | some(')')
    or @rest().starts_with(";;")
    or closing_keywords.has(@next_word())
}

// Says that the line may carry on after a failure of the pipelines from `first` on.
fn Reader.mark_as_followed(edit self, first: Size) {
  for edit pipeline in @found[first..] { pipeline.is_final = false }
}

// Reads a condition, a loop's body or a substitution, whose failure isn't the end of the line.
fn Reader.inner_list(edit self) {
  first = @found.size
  @list()
  @mark_as_followed(first)
}

fn Reader.pipeline(edit self) {
  first = @found.size
  is_negated = @eat_keyword("!")
  var parts = List<Span>()
  loop {
    @skip_blanks()
    start = @input.offset()
    @command()
    parts.push(Span { start, end: @token_end })
    @skip_blanks()
    if @rest().starts_with("||") or not (@eat("|&") or @eat("|")) { break }
  }

  if parts.size > 1 { @found.push(Pipeline { parts }) }
  if is_negated { @mark_as_followed(first) }
}

fn Reader.command(edit self) {
  max_depth max_nesting

  if @compound_command() {
    while @redirection() {}
    return
  }

  if not (@redirection() or @word()) { fail UnknownSyntax {} }
  while @redirection() or @word() {}

  // That was the name of a function, which may be called from anywhere.
  if @eat("(") {
    need(@eat(")"))
    first = @found.size
    @command()
    @mark_as_followed(first)
  }
}

// Returns false if none comes next.
fn Reader.compound_command(edit self) -> Bool {
  if @eat("(") {
    if @input.peek_byte() == '(' {
      @skip_arithmetic()
    } else {
      @list()
      need(@eat(")"))
    }
  } else if @eat_keyword("\{") {
    @list()
    need(@eat_keyword("}"))
  } else if @eat_keyword("if") {
    @branches()
  } else if @eat_keyword("case") {
    @cases()
  } else if @eat_keyword("while") or @eat_keyword("until") {
    @inner_list()
    @loop_body()
  } else if @eat_keyword("for") {
    need(@word())
    if @eat_keyword("in") {
      while @word() {}
    }

    _ = @eat(";")
    @loop_body()
  } else if @eat_keyword("[[") {
    // In bash, a bar in here isn't a pipe.
    while not @eat_keyword("]]") {
      if not @word() { @skip_char() }
    }
  } else {
    return false
  }

  true
}

fn Reader.branches(edit self) {
  loop {
    @inner_list()
    need(@eat_keyword("then"))
    @list()
    if not @eat_keyword("elif") { break }
  }

  if @eat_keyword("else") { @list() }
  need(@eat_keyword("fi"))
}

fn Reader.cases(edit self) {
  need(@word() and @eat_keyword("in"))
  while not @eat_keyword("esac") {
    _ = @eat("(")
    while @word() and @eat("|") {}
    need(@eat(")"))
    @list()
    _ = @eat(";;")
  }
}

fn Reader.loop_body(edit self) {
  need(@eat_keyword("do"))
  @inner_list()
  need(@eat_keyword("done"))
}

// Returns false if none comes next.
fn Reader.redirection(edit self) -> Bool {
  @skip_blanks()
  rest = @rest()
  at = rest.bytes.skip(0, digits)
  operator = redirections.first_where(it => rest.bytes[at..].starts_with(it)) else return false
  @input.skip_while(digits)
  need(@eat(operator) and @word())
  true
}

// Returns false if none comes next.
fn Reader.word(edit self) -> Bool {
  @skip_blanks()
  start = @input.offset()
  while @input.peek_byte() is some(next) and not word_ends.has(next) { @piece(is_quoted: false) }
  if @input.offset() == start { return false }
  @token_end = @input.offset()
  true
}

// Reads one character of a word, or all of a quotation or an expansion.
fn Reader.piece(edit self, is_quoted: Bool) {
  max_depth max_nesting

  if not is_quoted and @input.eat("$'") {
    // Shells disagree on whether a backslash can escape the closing quote.
    need(not @input.eat_until('\'').ends_with("\\") and @input.eat("'"))
  } else if not is_quoted and @input.eat("'") {
    _ = @input.eat_until('\'')
    @skip_char()
  } else if @input.eat("\"") {
    while not @input.eat("\"") { @piece(is_quoted: true) }
  } else if @input.eat("$\{") {
    while not @input.eat("}") { @piece(is_quoted) }
  } else if @input.eat("$((") {
    @skip_arithmetic()
    need(@input.eat(")"))
  } else if @input.eat("$(") {
    @inner_list()
    need(@eat(")"))
  } else if @input.eat("`") {
    while not @input.eat("`") { @skip_escaped_char() }
  } else if not @input.eat("$$") {
    @skip_escaped_char()
  }
}

// Skips past the parenthesis that closes the latest one. In arithmetic, a bar isn't a pipe.
fn Reader.skip_arithmetic(edit self) {
  var depth = 1
  while depth > 0 {
    if @input.eat("(") {
      depth += 1
    } else if @input.eat(")") {
      depth -= 1
    } else {
      @piece(is_quoted: true)
    }
  }

  @token_end = @input.offset()
}

fn Reader.skip_escaped_char(edit self) {
  _ = @input.eat("\\")
  @skip_char()
}

fn Reader.skip_char(edit self) { need(@input.next() is not none) }

// Only call this between tokens, where a # begins a comment.
fn Reader.skip_blanks(edit self) {
  @input.skip_while(blanks)
  if @input.peek_byte() == '#' { _ = @input.eat_until('\n') }
}

fn Reader.eat(edit self, token: Str) -> Bool {
  @skip_blanks()
  if not @input.eat(token) { return false }
  @token_end = @input.offset()
  true
}

fn Reader.eat_keyword(edit self, keyword: Str) -> Bool {
  @skip_blanks()
  @next_word() == keyword and @eat(keyword)
}

fn Reader.next_word(self) -> Str {
  rest = @rest()
  rest[..rest.bytes.find_in(word_ends) else rest.size]
}

fn Reader.rest(self) -> Str { @line[@input.offset()..] }

fn need(is_there: Bool) {
  if not is_there { fail UnknownSyntax {} }
}
