// Reads one line of assembly language. MACHINE.md describes the language.
import scan { Scanner }
import ./images { name_bytes }
import ./instructions { Op, Register }

// A word as it's written, before names have been looked up.
pub type Term = number(u32) | name(Str) | size_of(Str)

pub type Statement =
  | label(Str)
  | test_label(Str)
  | constant(Str)
  | variable(Str)
  | define(Str, u32)
  | words(List<Term>)
  | zeros(u32)
  | instruction(Written)

pub data Written { op: Op, a: Register, b: Register, c: Register, term: Term }

pub data Mistake { message: Text }

// A line has any number of labels, and then at most one other statement. It comes without its LF or
// CR LF.
pub fn parse_line(line: Str) -> List<Statement> fails Mistake {
  // An editor may show a new line there, while a comment would run on over it.
  if line.has('\r') { fail expected("a line feed after the carriage return") }

  var scanner = scan.new(line, scan.Comments { line: ";" }), statements = List<Statement>()
  while scanner.skip_to_token() is not none {
    word = scanner.eat_word(name_bytes)
    if scanner.eat_token(":") {
      statements.push(:label(checked_name(word, may_be_local: true)))
    } else if word is "test" | "const" | "var" {
      name = checked_name(scanner.eat_word(name_bytes))
      skip(edit scanner, ":")
      statements.push(match word {
        "test" => :test_label(name)
        "const" => :constant(name)
        else => :variable(name)
      })
    } else {
      statements.push(parse_statement(edit scanner, word))
      if scanner.skip_to_token() is not none { fail expected("the end of the line") }
    }
  }

  statements
}

fn parse_statement(edit scanner: Scanner, word: Str) -> Statement fails Mistake {
  if word == "word" { return :words(parse_words(edit scanner)) }
  if word == "zeros" { return :zeros(parse_count(edit scanner)) }
  if word == "define" {
    name = checked_name(scanner.eat_word(name_bytes))
    :number(number) = parse_term(edit scanner) else fail expected("a number")
    return :define(name, number)
  }

  if word.is_empty() { fail expected("an instruction or a label") }
  op = Op.all.first_where(op => op.mnemonic == word)
    else fail Mistake { message: "there's no instruction {word}" }
  :instruction(parse_operands(edit scanner, op))
}

fn parse_operands(edit scanner: Scanner, op: Op) -> Written fails Mistake {
  var registers = [Register(0); 2]
  for index in 0..op.form.register_count {
    if index > 0 { skip(edit scanner, ",") }
    registers[index] =
      register_named(scanner.eat_word(name_bytes)) else fail expected("a register from r0 to r15")
  }

  written = Written { op, a: registers[0], b: registers[1], c: 0, term: :number(0) }
  if not op.form.has_last { return written }
  if op.form.register_count > 0 { skip(edit scanner, ",") }
  term = parse_term(edit scanner)
  if term is :name(name) and register_named(name) is some(c) { return Written { ..written, c } }
  Written { ..written, term }
}

fn parse_words(edit scanner: Scanner) -> List<Term> fails Mistake {
  var terms = List<Term>()
  loop {
    if scanner.eat_token("\"") {
      for byte in parse_quoted(edit scanner, '"') { terms.push(:number(byte)) }
    } else {
      terms.push(parse_term(edit scanner))
    }

    if not scanner.eat_token(",") { return terms }
  }
}

fn parse_count(edit scanner: Scanner) -> u32 fails Mistake {
  if not scanner.eat_token("-") and parse_term(edit scanner) is :number(count) and count > 0 {
    return count
  }

  fail expected("a number, 1 or more")
}

fn parse_term(edit scanner: Scanner) -> Term fails Mistake {
  if scanner.eat_token("'") {
    [byte] = parse_quoted(edit scanner, '\'') else fail expected("one byte between the quotes")
    return :number(byte)
  }

  if scanner.eat_token("#") { return :size_of(checked_name(scanner.eat_word(name_bytes))) }

  is_negative = scanner.eat_token("-")
  word = scanner.eat_word(name_bytes)
  first = word.get(0) else fail expected("a number or a name")
  if not is_negative and not first.is_digit() { return :name(word) }
  :number(parse_number(word, is_negative) else fail expected("a number that fits in 32 bits"))
}

// A negative number is kept in two's complement.
fn parse_number(word: Str, is_negative: Bool) -> u32? {
  size = try if word.strip_prefix("0x") is some(digits) {
    digits.parse_digits(16)
  } else {
    word.parse_digits(10)
  }

  if is_negative { u32.wrap(try i32.of(-size)) } else { u32.of(size) }
}

// Reads up to the closing quote, and returns the bytes before it.
fn parse_quoted(edit scanner: Scanner, quote: Char) -> List<u8> fails Mistake {
  var text = ""
  loop {
    char = scanner.next() else fail expected("a closing quote")
    if char == quote { return text.into_bytes() }
    text.push_char(if char == '\\' { parse_escape(edit scanner) } else { char })
  }
}

fn parse_escape(edit scanner: Scanner) -> Char fails Mistake {
  match scanner.next() {
    some('n') => '\n'
    some('r') => '\r'
    some('t') => '\t'
    some('\\') => '\\'
    some('"') => '"'
    some('\'') => '\''
    else => fail expected("n, r, t, a quote or a backslash after the backslash")
  }
}

fn register_named(word: Str) -> Register? {
  digits = try word.strip_prefix("r")
  Register.of(try u8.of(try digits.parse_digits(10)))
}

// Returns a name that's being declared. A local one starts with a dot.
fn checked_name(word: Str, may_be_local: Bool = false) -> Str fails Mistake {
  plain = if may_be_local { word.trim_prefix(".") } else { word }
  if plain.is_empty() or plain.has('.') or word[0].is_digit() { fail expected("a name") }
  if register_named(word) is not none { fail Mistake { message: "{word} is a register" } }
  word
}

fn skip(edit scanner: Scanner, token: Str) fails Mistake {
  if not scanner.eat_token(token) { fail expected("'{token}'") }
}

fn expected(what: Str) -> Mistake { Mistake { message: "expected {what}" } }
