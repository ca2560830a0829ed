// The instruction set of the invented machine, and its encoding.
//
// An instruction takes 8 bytes:
//
//   byte 0     the operation, by its position in `Op`
//   byte 1     register a in the low half, and register b in the high half
//   byte 2     register c
//   bytes 3-7  a word: a byte for its kind, and then 32 bits, lowest byte first

must not panic

pub const register_count = 16

pub type Register = u8 where it < register_count

// Something that has an address: an instruction or an array, by its position in the image. An
// array is a constant or a variable.
pub type Place = code(u32) | array(u32)

// What an array is made of, and what an instruction can carry. An address is marked as one, which
// is how a comparison tells a reference to something that moved from a number that changed.
pub type Word = number(u32) | address(Place)

// The operands that an instruction is written with. x is a register or a word, and a target is a
// register or the address of code.
pub table Form | register_count: Size | has_last: Bool | is_target: Bool {
  bare         | 0                    | false          | false
  a            | 1                    | false          | false
  x            | 0                    | true           | false
  a_x          | 1                    | true           | false
  a_b_x        | 2                    | true           | false
  target       | 0                    | true           | true
  a_b_target   | 2                    | true           | true
}

// Where the machine may go after an instruction. A call comes back, so it's one that
// `may_continue`.
pub type Flow = continues | may_continue | leaves

// The order of the rows is part of the image format.
pub table Op   | mnemonic: Str | form: Form  | writes_a: Bool | flow: Flow {
  set          | "set"         | :a_x        | true           | :continues
  add          | "add"         | :a_b_x      | true           | :continues
  subtract     | "sub"         | :a_b_x      | true           | :continues
  multiply     | "mul"         | :a_b_x      | true           | :continues
  divide       | "div"         | :a_b_x      | true           | :continues
  remainder    | "rem"         | :a_b_x      | true           | :continues
  bit_and      | "and"         | :a_b_x      | true           | :continues
  bit_or       | "or"          | :a_b_x      | true           | :continues
  bit_xor      | "xor"         | :a_b_x      | true           | :continues
  shift_left   | "shl"         | :a_b_x      | true           | :continues
  shift_right  | "shr"         | :a_b_x      | true           | :continues
  load         | "load"        | :a_b_x      | true           | :continues
  store        | "store"       | :a_b_x      | false          | :continues
  push         | "push"        | :x          | false          | :continues
  pop          | "pop"         | :a          | true           | :continues
  if_equal     | "beq"         | :a_b_target | false          | :may_continue
  if_not_equal | "bne"         | :a_b_target | false          | :may_continue
  if_below     | "blt"         | :a_b_target | false          | :may_continue
  if_not_below | "bge"         | :a_b_target | false          | :may_continue
  jump         | "jump"        | :target     | false          | :leaves
  call         | "call"        | :target     | false          | :may_continue
  ret          | "ret"         | :bare       | false          | :leaves
  assert_equal | "expect"      | :a_x        | false          | :may_continue
}

// The last operand is register c, or the word if c is 0. Whatever isn't used is zero.
pub data Instruction {
  op: Op,
  a: Register = 0,
  b: Register = 0,
  c: Register = 0,
  word: Word = :number(0),
}

pub table Flaw   | message: Str {
  unused_operand | "it has an operand that its operation doesn't take"
  writes_zero    | "r0 is always 0, and can't be written"
  bad_target     | "the target has to be a label of code, or a register other than r0"
}

// Returns why the machine has no such instruction, or none if it has.
pub fn Instruction.flaw(self) -> Flaw? {
  form = @op.form
  has_word = @word != :number(0)
  if form.register_count < 1 and @a != 0 { return :unused_operand }
  if form.register_count < 2 and @b != 0 { return :unused_operand }
  if @c != 0 and (has_word or not form.has_last) { return :unused_operand }
  if has_word and not form.has_last { return :unused_operand }
  if @op.writes_a and @a == 0 { return :writes_zero }
  if form.is_target and @c == 0 and @word is not :address(:code(_)) { return :bad_target }
  none
}

// Returns the word's kind and its 32 bits.
pub fn Word.encode(self) -> (u8, u32) {
  claim decode_word(result.0, result.1) == self

  match self {
    :number(number) => (0, number)
    :address(:code(address)) => (1, address)
    :address(:array(index)) => (2, index)
  }
}

pub fn decode_word(kind: u8, bits: u32) -> Word? {
  match kind {
    0 => :number(bits)
    1 => :address(:code(bits))
    2 => :address(:array(bits))
    else => none
  }
}

pub fn Instruction.encode(self) -> u64 {
  // So two different instructions never look alike in an image.
  claim decode(result) == self

  (kind, bits) = @word.encode()
  registers = u64(@a) | (u64(@b) << 4) | (u64(@c) << 8)
  u64(Int(@op)) | (registers << 8) | (u64(kind) << 24) | (u64(bits) << 32)
}

pub fn decode(bits: u64) -> Instruction? {
  Instruction {
    op: try Op.all.get(u8.wrap(bits)),
    a: u8.wrap(bits >> 8) & 15,
    b: u8.wrap(bits >> 12) & 15,
    c: try Register.of(u8.wrap(bits >> 16)),
    word: try decode_word(u8.wrap(bits >> 24), u32.wrap(bits >> 32)),
  }
}
