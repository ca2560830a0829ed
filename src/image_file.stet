// An image as a file. Inside its envelope are these lists, each after its length as a LEB128
// number:
//
//   the code       8 bytes for each instruction, as in instructions.stet
//   the arrays     the constants and variables. Each is a name, and a list of words: a byte for the
//                  kind, and 4 for the bits
//   the labels     each is a name, 4 bytes for the address, and a byte that's 1 for a test or else 0
//   the variables  4 bytes for each: its position among the arrays. With no variables, the list
//                  and its length are left out
//
// A name is its length as a LEB128 number, and then its bytes. Other numbers are lowest byte first.
import cursor { Cursor }
import leb128
import ./envelope { Unreadable }
import ./images { Array, Image, Label }
import ./instructions { Instruction, Word }

type Malformed {}

pub fn encode(image: Image) -> List<u8> {
  var body = List<u8>()
  leb128.put(edit body, u64(image.code.size))
  body.put_le64s(image.code, instruction => instruction.encode())

  leb128.put(edit body, u64(image.arrays.size))
  for array in image.arrays {
    cursor.put_length_prefixed(edit body, array.name)
    leb128.put(edit body, u64(array.words.size))
    for word in array.words {
      (kind, bits) = word.encode()
      body.push(kind)
      body.put_le32(bits)
    }
  }

  leb128.put(edit body, u64(image.labels.size))
  for label in image.labels {
    cursor.put_length_prefixed(edit body, label.name)
    body.put_le32(label.address)
    body.push(if label.is_test { 1 } else { 0 })
  }

  var variables = List<u32>()
  for index, array in image.arrays {
    if array.is_variable { variables.push(u32(index)) }
  }

  if not variables.is_empty() {
    leb128.put(edit body, u64(variables.size))
    for index in variables { body.put_le32(index) }
  }

  envelope.wrap(:image, body)
}

pub fn decode(file: [u8]) -> Image fails Unreadable {
  body = envelope.unwrap(:image, file)
  decode_body(body) catch _ { fail :damaged(:image) }
}

fn decode_body(body: [u8]) -> Image {
  var input = cursor.new(body)

  // The lists grow as they're read, so a length that's too large can't use up the memory.
  var code = List<Instruction>(), arrays = List<Array>(), labels = List<Label>()
  for _ in 0..input.varint_size() {
    code.push(instructions.decode(input.le64()) else fail Malformed {})
  }

  for _ in 0..input.varint_size() { arrays.push(read_array(edit input)) }
  for _ in 0..input.varint_size() { labels.push(read_label(edit input)) }
  if not input.is_at_end() { mark_variables(edit input, edit arrays) }
  if not input.is_at_end() { fail Malformed {} }
  Image(code, arrays, labels)
}

fn read_array(edit input: Cursor) -> Array {
  name = read_name(edit input)
  var words = List<Word>()
  for _ in 0..input.varint_size() {
    kind = input.u8()
    words.push(instructions.decode_word(kind, input.le32()) else fail Malformed {})
  }

  Array { name, words }
}

fn read_label(edit input: Cursor) -> Label {
  name = read_name(edit input)
  address = input.le32()
  flag = input.u8()
  if flag > 1 { fail Malformed {} }
  Label { name, address, is_test: flag == 1 }
}

fn mark_variables(edit input: Cursor, edit arrays: [Array]) {
  count = input.varint_size()
  if count == 0 { fail Malformed {} }
  for _ in 0..count {
    index = input.le32()
    if index >= arrays.size or arrays[index].is_variable { fail Malformed {} }
    arrays[index].is_variable = true
  }
}

fn read_name(edit input: Cursor) -> Text { input.length_prefixed().utf8() else fail Malformed {} }
