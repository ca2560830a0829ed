import ./assembler { assemble }
import ./helpers { thermostat }

const small = "test t: push k\nret\nconst k: word 258, t"

test "the format, worked by hand" {
  code: List<u8> = [2, 13, 0, 0, 2, 0, 0, 0, 0, 21, 0, 0, 0, 0, 0, 0, 0]
  arrays: List<u8> = [1, 1, 'k', 2, 0, 2, 1, 0, 0, 1, 0, 0, 0, 0]
  labels: List<u8> = [1, 1, 't', 0, 0, 0, 0, 1]
  expect envelope.unwrap(:image, encode(assemble(small))) == code + arrays + labels
}

test "variables are listed after the labels, each once" {
  image = Image(
    [],
    [Array { name: "k", words: [] }, Array { name: "v", words: [], is_variable: true }],
    [],
  )
  start: List<u8> = [0, 2, 1, 'k', 0, 1, 'v', 0, 0]
  expect envelope.unwrap(:image, encode(image)) == start + [1, 1, 0, 0, 0]
  expect decode(encode(image)) == image

  wrong = each<List<u8>>(
    [0],
    [1, 2, 0, 0, 0],
    [2, 1, 0, 0, 0],
    [2, 1, 0, 0, 0, 1, 0, 0, 0],
    [1, 1, 0, 0, 0, 0],
  )
  expect decode(envelope.wrap(:image, start + wrong)) fails :damaged(:image)
}

test "decoding undoes encoding" {
  image = assemble(each("", small, thermostat))
  expect decode(encode(image)) == image
}

test "a flipped bit or a missing end is noticed" {
  file = encode(assemble(small))
  for at in 0..file.size {
    expect decode(file[..at]) fails _
    for bit in 0..8 {
      var damaged = copy file
      damaged[at] ^= u8(1) << bit
      expect decode(damaged) fails _
    }
  }
}

test "a body that's wrong under a right checksum is refused, or is another image" (
  position: u8,
  byte: u8,
) {
  var body = copy envelope.unwrap(:image, encode(assemble(small)))
  expect decode(envelope.wrap(:image, body + [byte])) fails :damaged(:image)

  body[Int(position) % body.size] = byte
  image = decode(envelope.wrap(:image, body)) catch _ { return }
  expect decode(encode(image)) == image
}
