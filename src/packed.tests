fn range(from: Size, to: Size) -> BitSet {
  var set = BitSet.new()
  _ = set.add_range(from, to)
  set
}

test "the format, worked by hand" {
  expect pack(BitSet.new()) == []
  expect pack(BitSet.of([0, 17, 200])) == [0, 0b101, 1, 2, 2, 0b10, 1]
  expect pack(range(63, 64 * 4 + 1)) == [0, 0x80, 0x80, 0, 0, 3, 0, 1, 1]
}

type Stretch = empty(u8) | ones(u8) | word(u64) | one_bit(u8)

test "unpacking undoes packing" (stretches: List<Stretch>) {
  words = stretches.flat_map(stretch => match stretch {
    :empty(count) => List.filled(count, u64(0))
    :ones(count) => List.filled(count, full)
    :word(word) => [word]
    :one_bit(bit) => [u64(1) << (bit % 64)]
  })

  set = BitSet.of_words(words)
  limit = (set.last() else -1) + 1

  expect unpack(pack(set), limit)?.key() == set.key()
  if limit > 0 { expect unpack(pack(set), limit - 1) is none }
}

test "a long gap or a long run takes a few bytes" {
  expect pack(BitSet.of([5, 1_000_000])).size == 7
  expect pack(range(0, 1 << 20)).size == 5
}

test "input that's cut short or runs past the limit is refused" {
  expect unpack([0], 128) is none
  expect unpack([0, 0b11, 1], 128) is none
  expect unpack([0, 0], 128) is none
  expect unpack([0x80], 128) is none
  expect unpack([2, 1, 1], 128) is none
  expect unpack([1, 0, 2], 128) is none
}
