// Finds a shell line's pipelines, and what it leaves in the background. It follows the POSIX
// grammar just far enough to tell where each command begins and ends.
part words

import scan
import ./quoting { Nesting, word_ends }

// Byte offsets in the line.
pub data Span { start: Size, end: Size }

pub data Pipeline {
  parts: List<Span>,
  is_final: Bool = true,   // If it fails, so does the line, with nothing more to run.
  is_asked: Bool = false,  // Its exit code goes to !, if, elif, while, until or &&.
  is_in_background: Bool = false,
}

// `pipelines` has those of two parts or more. A line ends in the background if its last command, on
// any of its branches, is put there.
pub data Outline { pipelines: List<Pipeline>, ends_in_background: Bool }

// Returns none if the line has syntax that this can't follow.
pub fn outline(line: Str) -> Outline? {
  var reader = Reader { line, input: scan.new(line) }
  tail = reader.list() catch _ { return none }
  if not reader.input.is_at_end() { return none }
  Outline { pipelines: reader.found, ends_in_background: tail.is_in_background }
}

// What a piece of a line can end with, and so get its exit code from. `pipelines` are positions in
// the reader's `found`.
type Tail { pipelines: Set<Size> = Set(), is_in_background: Bool = false }

fn Tail.add_branch(edit self, branch: Tail) {
  @pipelines.add_all(branch.pipelines)
  if branch.is_in_background { @is_in_background = true }
}

type Reader {
  line: Str,
  input: scan.Scanner,
  token_end: Size = 0,  // Where the latest word or operator ended, before any blanks or comment.
  found: List<Pipeline> = [],
  functions: Map<Text, Tail> = Map(),
  substitution: Tail = Tail {},  // That of the latest $(...) in the command that's being read.
}

type UnknownSyntax {}

// Far more than anyone writes. Running out of stack in a trial would be taken for a freeze.
const max_nesting = 400

const digits = ascii_set("0123456789")
const name_bytes = ascii_set_where(c => c.is_letter() or c.is_digit() or c == '_')
pub const closing_keywords = ["}", "then", "elif", "else", "fi", "do", "done", "esac"]
const redirections = ["<<<", "<<-", "<<", "<&", "<>", "<", ">>", ">&", ">|", ">", "&>>", "&>"]

// Reads commands up to whatever closes them.
fn Reader.list(edit self) -> Tail {
  max_depth max_nesting

  first = @found.size
  var tail = Tail {}
  while not @is_at_end_of_list() {
    @mark_as_followed(first)
    chain = @found.size
    tail = @pipeline()
    loop {
      if @eat("||") {
        @mark_as_followed(chain)
      } else if @eat("&&") {
        @mark_as_asked(tail)
      } else {
        break
      }

      tail = @pipeline()
    }

    if @eat("&") {
      @mark_as_followed(chain)
      for edit pipeline in @found[chain..] { pipeline.is_in_background = true }
      tail = Tail { is_in_background: true }
    } else if not @rest().starts_with(";;") {
      _ = @eat(";")
    }
  }

  tail
}

fn Reader.is_at_end_of_list(edit self) -> Bool {
  @skip_blanks()
  @input.peek_byte() is none | some(')')
    or @rest().starts_with(";;")
    or closing_keywords.has(@next_word())
}

// Says that the line may carry on after a failure of the pipelines from `first` on.
fn Reader.mark_as_followed(edit self, first: Size) {
  for edit pipeline in @found[first..] { pipeline.is_final = false }
}

fn Reader.mark_as_asked(edit self, tail: Tail) {
  for at in tail.pipelines { @found[at].is_asked = true }
}

fn Reader.condition(edit self) {
  tail = @inner_list()
  @mark_as_asked(tail)
}

// Reads a condition, a loop's body or a substitution, whose failure isn't the end of the line.
fn Reader.inner_list(edit self) -> Tail {
  first = @found.size
  tail = @list()
  @mark_as_followed(first)
  tail
}

fn Reader.pipeline(edit self) -> Tail {
  first = @found.size
  is_negated = @eat_keyword("!")
  var parts = List<Span>(), tail = Tail {}
  loop {
    @skip_blanks()
    start = @input.offset()
    tail = @command()
    parts.push(Span { start, end: @token_end })
    @skip_blanks()
    if @rest().starts_with("||") or not (@eat("|&") or @eat("|")) { break }
  }

  if parts.size > 1 {
    tail.pipelines.add(@found.size)
    @found.push(Pipeline { parts })
  }

  if is_negated {
    @mark_as_followed(first)
    @mark_as_asked(tail)
  }

  tail
}

fn Reader.command(edit self) -> Tail {
  max_depth max_nesting

  if @compound_command() is some(tail) {
    while @redirection() {}
    return tail
  }

  @substitution = Tail {}
  name = @simple_command()
  if not @eat("(") {
    // With only assignments, a command ends as its last substitution does.
    called = name else return @substitution
    return @functions.get(called) else Tail {}
  }

  // That was the name of a function, which may be called from anywhere.
  defined = name else fail UnknownSyntax {}
  need(@eat(")"))
  first = @found.size
  body = @command()
  @functions[defined] = body
  @mark_as_followed(first)
  Tail {}
}

// Returns the first word that isn't an assignment, if there is one.
fn Reader.simple_command(edit self) -> Text? {
  start = @input.offset()
  var name: Text? = none
  loop {
    while @redirection() {}
    word_start = @input.offset()
    if not @word() { break }
    word = @line[word_start..@token_end]
    if name is none and not is_assignment(word) { name = copy word }
  }

  need(@token_end > start)
  name
}

fn is_assignment(word: Str) -> Bool { word.get(word.bytes.skip(0, name_bytes)) == '=' }

// Returns none if none comes next.
fn Reader.compound_command(edit self) -> Tail? {
  var tail = Tail {}
  if @eat("(") {
    if @input.peek_byte() == '(' {
      @skip_arithmetic()
    } else {
      tail = @list()
      need(@eat(")"))
    }
  } else if @eat_keyword("\{") {
    tail = @list()
    need(@eat_keyword("}"))
  } else if @eat_keyword("if") {
    tail = @branches()
  } else if @eat_keyword("case") {
    tail = @cases()
  } else if @eat_keyword("while") or @eat_keyword("until") {
    @condition()
    tail = @loop_body()
  } else if @eat_keyword("for") {
    need(@word())
    if @eat_keyword("in") {
      while @word() {}
    }

    _ = @eat(";")
    tail = @loop_body()
  } else if @eat_keyword("[[") {
    // In bash, a bar in here isn't a pipe.
    while not @eat_keyword("]]") {
      if not @word() { @skip_char() }
    }
  } else {
    return none
  }

  tail
}

fn Reader.branches(edit self) -> Tail {
  var tail = Tail {}
  loop {
    @condition()
    need(@eat_keyword("then"))
    tail.add_branch(@list())
    if not @eat_keyword("elif") { break }
  }

  if @eat_keyword("else") { tail.add_branch(@list()) }
  need(@eat_keyword("fi"))
  tail
}

fn Reader.cases(edit self) -> Tail {
  var tail = Tail {}
  need(@word() and @eat_keyword("in"))
  while not @eat_keyword("esac") {
    _ = @eat("(")
    while @word() and @eat("|") {}
    need(@eat(")"))
    tail.add_branch(@list())
    _ = @eat(";;")
  }

  tail
}

fn Reader.loop_body(edit self) -> Tail {
  need(@eat_keyword("do"))
  tail = @inner_list()
  need(@eat_keyword("done"))
  tail
}

// Returns false if none comes next.
fn Reader.redirection(edit self) -> Bool {
  @skip_blanks()
  rest = @rest()
  at = rest.bytes.skip(0, digits)
  operator = redirections.first_where(it => rest.bytes[at..].starts_with(it)) else return false
  @input.skip_while(digits)
  need(@eat(operator) and @word())
  true
}

fn need(is_there: Bool) {
  if not is_there { fail UnknownSyntax {} }
}
