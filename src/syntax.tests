fn numbers(values: [u32]) -> Statement { :words(values.map(value => Term.number(value))) }

test "labels may share a line with a statement and a comment" {
  expect parse_line(each("", "  ; only a comment")).is_empty()
  expect parse_line("test a: .b: add r1, r2, r15 ; sum") == [
    :test_label("a"),
    :label(".b"),
    :instruction(Written { op: :add, a: 1, b: 2, c: 15, term: :number(0) }),
  ]
  expect parse_line("const t: word f.x, #t")
    == [:constant("t"), :words([:name("f.x"), :size_of("t")])]
  expect parse_line("var v: zeros 0x10") == [:variable("v"), :zeros(16)]
  expect parse_line("define limit 0x10") == [:define("limit", 16)]
}

test "each form of instruction has its own operands" {
  blank = Written { op: :ret, a: 0, b: 0, c: 0, term: :number(0) }
  expect parse_line("ret") == [:instruction(blank)]
  expect parse_line("pop r3") == [:instruction(Written { ..blank, op: :pop, a: 3 })]
  expect parse_line("call r3") == [:instruction(Written { ..blank, op: :call, c: 3 })]
  expect parse_line("set r1, r16")
    == [:instruction(Written { ..blank, op: :set, a: 1, term: :name("r16") })]
}

test "numbers, characters and strings" {
  expect parse_line("word 0, 4294967295, -1, -2147483648, 0xFf")
    == [numbers([0, 0xffffffff, 0xffffffff, 0x80000000, 255])]
  expect parse_line(`word ';', '\'', "a;\n\"", "", "é"`)
    == [numbers([';', '\'', 'a', ';', '\n', '"', 0xc3, 0xa9])]
}

test "each mistake says what was expected" {
  (line, message) = each(
    ("mov r1, 2", "there's no instruction mov"),
    ("+", "expected an instruction or a label"),
    ("ret r1", "expected the end of the line"),
    ("add r1 r2", "expected ','"),
    ("pop r16", "expected a register from r0 to r15"),
    ("push", "expected a number or a name"),
    ("push 4294967296", "expected a number that fits in 32 bits"),
    ("push -2147483649", "expected a number that fits in 32 bits"),
    ("push -x", "expected a number that fits in 32 bits"),
    ("push 'ab'", "expected one byte between the quotes"),
    (`word "ab`, "expected a closing quote"),
    (`word "\q"`, "expected n, r, t, a quote or a backslash after the backslash"),
    ("define a b", "expected a number"),
    ("zeros 0", "expected a number, 1 or more"),
    ("zeros -1", "expected a number, 1 or more"),
    ("zeros limit", "expected a number, 1 or more"),
    ("zeros #k", "expected a number, 1 or more"),
    ("zeros 1, 2", "expected the end of the line"),
    ("var .a:", "expected a name"),
    ("test a", "expected ':'"),
    ("test .a:", "expected a name"),
    ("a.b:", "expected a name"),
    ("1a:", "expected a name"),
    ("r1:", "r1 is a register"),
  )
  expect parse_line(line) fails Mistake(mistake) and mistake.message == message
}
