// The words and terms that rules and households are both written in.
import scan { Scanner }
import unicode

// A name with its arguments, which are variables in a rule and people in a household.
pub data Term { name: Text, arguments: List<Text> }

pub Term is Shown {
  fn text(self) -> Text {
    if @arguments.is_empty() { @name } else { "{@name}({@arguments.join(", ")})" }
  }
}

// A constant in a rule, or the answer to a number question.
pub type Whole = Int where it >= 0

// Why a file is rejected.
pub data Mistake { line: Int, message: Text }

// What was found doesn't continue its statement. `Reader.blame` says which line is at fault.
pub type Unexpected { offset: Size, message: Text }

const keywords = ["and", "ask", "decide", "every", "if", "not", "or", "people", "rule", "unless"]

// Accents and vowel signs are marks. One that can't be seen would make two names look the same.
fn is_in_word(char: Char) -> Bool {
  if unicode.category(char) is :nonspacing_mark | :spacing_mark {
    return not unicode.is_default_ignorable(char)
  }

  unicode.is_letter(char) or char.is_digit() or char == '_'
}

// Line breaks count as spaces, and a comment runs from # to the end of its line.
pub type Reader {
  scanner: Scanner,
  lines: scan.LineIndex,
  // Where the statement that's being read begins, and the one before it.
  this_statement: Scanner,
  last_statement: Scanner,
}

pub fn Reader.new(text: Str) -> Reader {
  content = text.trim_prefix("\u{feff}")
  scanner = scan.new(content, scan.Comments { line: "#" })
  Reader {
    scanner,
    lines: scan.LineIndex.new(content),
    this_statement: scanner,
    last_statement: scanner,
  }
}

pub fn Reader.is_at_end(edit self) -> Bool { @scanner.skip_to_token() is none }

// The line of whatever comes next.
pub fn Reader.line(edit self) -> Int {
  _ = @scanner.skip_to_token()
  @lines.line_at(@scanner.offset())
}

// Returns the line that it begins at.
pub fn Reader.begin_statement(edit self) -> Int {
  @last_statement = @this_statement
  @this_statement = @scanner
  @line()
}

pub fn Reader.expected(edit self, wanted: Str) -> Unexpected {
  word = @peek_word()
  found: Text = match @scanner.peek() {
    none => "the end of the file"
    some(char) => if word.is_empty() { "`{char}`" } else { "`{word}`" }
  }

  Unexpected { offset: @scanner.offset(), message: "expected {wanted}, but found {found}" }
}

// A mistake is where it was found, unless a statement was left unfinished on an earlier line.
// `read_statement` fails unless a sound statement comes next.
pub fn Reader.blame(
  edit self,
  found: Unexpected,
  read_statement: fn(edit Reader) fails Mistake | Unexpected,
) -> Mistake {
  line = @skip_unfinished_statement(found, read_statement)
    else return Mistake { line: @lines.line_at(found.offset), message: found.message }

  // What was expected would mislead, if it was only missed partway into the next statement.
  if @scanner.offset() < found.offset {
    Mistake { line, message: "this statement is unfinished, and the next begins at line {@line()}" }
  } else {
    Mistake { line, message: found.message }
  }
}

// Looks for a word or sign, on an earlier line than `found`, that's followed by the end of the file
// or by a sound statement that has `found` in it. Stops after that word, and returns its line.
fn Reader.skip_unfinished_statement(
  edit self,
  found: Unexpected,
  read_statement: fn(edit Reader) fails Mistake | Unexpected,
) -> Int? {
  // An unfinished statement may have taken the next one's first words for its own, as in
  // `a if b and count`, and so have seemed complete. So the search starts a statement back.
  @scanner = @last_statement
  found_line = @lines.line_at(found.offset)
  loop {
    line = @line()
    if line >= found_line { return none }
    @skip_word_or_sign()
    if @is_at_end() or @would_read_past(found.offset, read_statement) { return line }
  }
}

fn Reader.would_read_past(
  edit self,
  offset: Size,
  read_statement: fn(edit Reader) fails Mistake | Unexpected,
) -> Bool {
  @would_eat((edit ahead) => {
    read_statement(edit ahead) catch _ { return false }
    ahead.scanner.offset() > offset
  })
}

fn Reader.skip_word_or_sign(edit self) {
  if @quoted() is none and @scanner.eat_chars_while(is_in_word).is_empty() { _ = @scanner.next() }
}

pub fn Reader.peek_word(edit self) -> Text {
  _ = @scanner.skip_to_token()
  var ahead = copy @scanner
  ahead.eat_chars_while(is_in_word)
}

pub fn Reader.is_at_name_or_number(edit self) -> Bool {
  word = @peek_word()
  not word.is_empty() and not keywords.has(word)
}

// Tries `eat`, and then goes back to where it was.
pub fn Reader.would_eat(edit self, eat: fn(edit Reader) -> Bool) -> Bool {
  start = copy @scanner
  is_eaten = eat(edit self)
  @scanner = start
  is_eaten
}

pub fn Reader.eat_word(edit self, word: Str) -> Bool { @peek_word() == word and @scanner.eat(word) }

pub fn Reader.eat_symbol(edit self, symbol: Str) -> Bool { @scanner.eat_token(symbol) }

pub fn Reader.symbol(edit self, symbol: Str) {
  if not @eat_symbol(symbol) { fail @expected("`{symbol}`") }
}

pub fn Reader.name(edit self, wanted: Str) -> Text {
  word = @peek_word()
  if word.is_empty() or word[0].is_digit() or keywords.has(word) { fail @expected(wanted) }
  _ = @scanner.eat(word)
  word
}

// Reads names with commas between them.
pub fn Reader.names(edit self, wanted: Str) -> List<Text> {
  var names: List<Text> = [@name(wanted)]
  while @eat_symbol(",") { names.push(@name(wanted)) }
  names
}

pub fn Reader.term(edit self, argument: Str) -> Term {
  name = @name("a name")
  if not @eat_symbol("(") { return Term { name, arguments: [] } }
  arguments = @names(argument)
  @symbol(")")
  Term { name, arguments }
}

// Reads a whole number, if a digit comes next.
pub fn Reader.number(edit self) -> Whole? {
  word = @peek_word()
  if word.is_empty() or not word[0].is_digit() { return none }
  number = word.to_int() else fail @expected("a whole number from 0 to {Int.max_value()}")
  _ = @scanner.eat(word)
  number
}

// Reads text in double quotes, if that comes next.
pub fn Reader.quoted(edit self) -> Text? {
  line = @line()
  if not @eat_symbol("\"") { return none }
  text: Text = @scanner.eat_chars_while(char => char != '"' and not char.is_unsafe_to_print())
  if not @scanner.eat("\"") {
    fail Mistake {
      line,
      message: "the quoted text has no closing quote, or has a control character",
    }
  }

  text
}
