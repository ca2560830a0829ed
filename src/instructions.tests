test "the encoding, worked by hand" {
  expect Instruction { op: :add, a: 1, b: 2, c: 3 }.encode() == 0x00000000_00_03_21_01
  expect Instruction { op: :call, word: :address(:code(0x1234)) }.encode() == 0x00001234_01_00_00_14
  expect Instruction { op: :set, a: 15, word: :address(:array(7)) }.encode()
    == 0x00000007_02_00_0f_00
}

test "an unknown operation, register or kind of word isn't decoded" {
  expect decode(each(u64(23), u64(0x10_00_00), u64(0x03_00_00_00))) is none
}

test "instructions that the machine doesn't have" {
  expect Instruction { op: :ret }.flaw() is none
  expect Instruction { op: :jump, c: 1 }.flaw() is none
  expect Instruction { op: :store, word: :number(9) }.flaw() is none

  expect Instruction { op: :ret, a: 1 }.flaw() == :unused_operand
  expect Instruction { op: :set, a: 1, b: 1 }.flaw() == :unused_operand
  expect Instruction { op: :pop, a: 1, c: 1 }.flaw() == :unused_operand
  expect Instruction { op: :pop, a: 1, word: :number(1) }.flaw() == :unused_operand
  expect Instruction { op: :push, c: 1, word: :number(1) }.flaw() == :unused_operand
  expect Instruction { op: :add, b: 1 }.flaw() == :writes_zero
  expect Instruction { op: :jump, word: :number(4) }.flaw() == :bad_target
  expect Instruction { op: :call, word: :address(:array(0)) }.flaw() == :bad_target
}
