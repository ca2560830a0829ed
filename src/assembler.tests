import random
import ./helpers { thermostat }

test "names can be used before they're declared, and local ones belong to the label above" {
  image = assemble("""
    test first:
      set r1, #table
    .end: jump second.end
    const table: word limit, .end
      word table
    second:
      jump .end
    .end: ret
    define limit 7
    """)

  expect image.code.map(instruction => instruction.word)
    == [:number(3), :address(:code(3)), :address(:code(3)), :number(0)]
  expect image.arrays
    == [Array { name: "table", words: [:number(7), :address(:code(1)), :address(:array(0))] }]
  expect image.labels == [
    Label { name: "first", address: 0, is_test: true },
    Label { name: "first.end", address: 1 },
    Label { name: "second", address: 2 },
    Label { name: "second.end", address: 3 },
  ]
}

test "a variable is made of words and zeros, and is named as a constant is" {
  image = assemble("""
    f: push #v
      jump f
    const k: word v
    var v: zeros 2
      word "a", f, k, #v
      zeros 1
    """)

  zero = Word.number(0)
  expect image.code[0].word == :number(7)
  expect image.arrays == [
    Array { name: "k", words: [:address(:array(1))] },
    Array {
      name: "v",
      words: [zero, zero, :number('a'), :address(:code(0)), :address(:array(0)), :number(7), zero],
      is_variable: true,
    },
  ]
}

test "the line that takes the variables over 65,536 words is a mistake" {
  start = "var a: zeros 65000\nconst k: word 1, 2\nvar b: word 1\nzeros 534\n"
  expect assemble("{start}{each("zeros 1", "word 1")}\nvar empty:").arrays[2].words.size == 536

  over = each("zeros 2", "word 1, 2", `word "ab"`, "var c: zeros 2", "zeros 4294967295")
  expect assemble("{start}{over}\nword 1\nret") fails SourceError(error)
    and error == SourceError { line: 5, message: "too many words in variables" }
}

test "anything can still be called var or zeros" {
  name = each("var", "zeros")
  source = each(
    "x: jump x",
    "test x : push x\nret",
    "const x: word x, #x",
    "define x 1\npush x\nret",
    "var x: zeros 1\nword x",
  )
  expect assemble(source.replace("x", name)).code == assemble(source).code
}

test "the example assembles" {
  image = assemble(thermostat)
  expect image.tests().size == 8 and image.arrays.size == 3
}

test "a mistake is reported with its line" {
  (source, line, message) = each(
    ("ret\nmov r1, 1", 2, "there's no instruction mov"),
    ("a: ret\ndefine a 1", 2, "a is already declared"),
    ("a: ret\n.b: ret\n.b: ret", 3, "a.b is already declared"),
    ("ret\njump nowhere\nret", 2, "nowhere isn't declared"),
    ("a: push #a\nret", 1, "a isn't a constant or a variable"),
    (".a: ret", 1, "a local label has to follow another label"),
    ("ret\na:\n", 2, "no instruction follows this label"),
    ("word 1", 1, "word has to follow a const or a var"),
    ("const a:\nret\nword 1", 3, "word has to follow a const or a var"),
    ("zeros 1", 1, "zeros has to follow a var"),
    ("var a:\nconst b:\nzeros 1", 3, "zeros has to follow a var"),
    ("var a:\nret\nzeros 1", 3, "zeros has to follow a var"),
    ("const a:\nvar a:", 2, "a is already declared"),
    ("\nset r0, 1\nret", 2, "r0 is always 0, and can't be written"),
    ("jump 4", 1, "the target has to be a label of code, or a register other than r0"),
    ("ret\npush 1\n; end", 2, "the last instruction has to be a ret or a jump"),
  )
  expect assemble(source) fails SourceError(error) and error == SourceError { line, message }
}

test "each escape in a string gives its byte" {
  expect assemble(`const k: word "\n\r\t\\\"\'"`) == assemble("const k: word 10, 13, 9, 92, 34, 39")
}

test "a carriage return doesn't hide code in a comment" {
  (source, line) = each(
    ("test a:\n  set r1, 1 ; c\r  expect r1, 2\n  ret\n", 2),
    ("; the tests\rtest a:\r  ret\r", 1),
  )
  expect assemble(source) fails SourceError(error)
    and error.line == line
    and error.message.contains("carriage return")
}

const every_construct = """
  ; a comment

  define limit 0x10
  const k: word "a;\\r", 'b', '\\r', #k ; and another
  var v: zeros 2
  test t: set r1, limit
  .end: ret
  """

test "a CR before an LF changes nothing, and one anywhere else is a mistake on its line" (
  seed: u64,
) {
  var rng = random.new(seed)
  lines = every_construct.lines().map(line => "{line}{["\n", "\r\n"][rng.below(2)]}")
  source = if rng.below(2) == 0 { lines.join("") } else { lines.join("").trim_end() }
  for at in 0..=source.size {
    (start, rest) = (source[..at], source[at..])
    if rest.starts_with("\n") and not start.ends_with("\r") {
      expect assemble("{start}\r{rest}") == assemble(every_construct)
    } else {
      expect assemble("{start}\r{rest}") fails SourceError(error)
        and error.line == 1 + start.count("\n")
        and error.message.contains("carriage return")
    }
  }
}
