// The packed format as plain definitions, one for writing and one for reading, and why they agree.
part of packed

spec fn is_bit_set(word: u64, bit: Int) -> Bool { 0 <= bit < 64 and (word >> bit) & 1 == 1 }

spec fn byte_of(word: u64, index: Int) -> u8 {
  if 0 <= index < 8 { u8.wrap(word >> (8 * index)) } else { 0 }
}

// The mask of a word's bytes from this one up.
spec fn mask_from(word: u64, index: Int) -> u8 {
  decreases 8 - index

  if not (0 <= index < 8) { return 0 }
  mask_from(word, index + 1) | if byte_of(word, index) != 0 { u8(1) << index } else { 0 }
}

// Those of a word's bytes that aren't 0, from this one up.
spec fn bytes_from(word: u64, index: Int) -> [u8] {
  decreases 8 - index

  if not (0 <= index < 8) { return [] }
  rest = bytes_from(word, index + 1)
  if byte_of(word, index) != 0 { [byte_of(word, index)] + rest } else { rest }
}

// The word that has these bytes where the mask has its bits.
spec fn spread(mask: u8, bytes: [u8]) -> u64 {
  if mask == 0 or bytes.is_empty() { return 0 }
  (u64(bytes[0]) <<% (8 * mask.trailing_zeros())) | spread(mask & (mask - 1), bytes[1..])
}

spec fn packing(words: [u64]) -> [u8] {
  opaque

  decreases words.size

  gap = words.find_where(word => word != 0) else return []
  word = words[gap]
  if word == full {
    count = words[gap..].find_where(other => other != full) else words.size - gap
    leb128.encoding(gap) + [0] + leb128.encoding(count) + packing(words[gap + count..])
  } else {
    leb128.encoding(gap) + [mask_from(word, 0)] + bytes_from(word, 0) + packing(words[gap + 1..])
  }
}

// The first `size` bytes of some input stand for `gap` empty words and `count` copies of `word`.
spec data Piece { gap: Int, count: Int, word: u64, size: Int }

spec fn first_piece(input: [u8]) -> Piece? {
  claim if result is some(piece) {
    0 < piece.size <= input.size and piece.gap >= 0 and piece.count >= 0
  }

  mask_at = leb128.end(input, 0)
  if mask_at == 0 or mask_at == input.size { return none }
  (gap, mask, rest) = (Int(leb128.first(input)), input[mask_at], input[mask_at + 1..])
  if mask == 0 {
    if leb128.end(rest, 0) == 0 { return none }
    Piece { gap, count: leb128.first(rest), word: full, size: mask_at + 1 + leb128.end(rest, 0) }
  } else {
    if rest.size < mask.count_ones() { return none }
    Piece { gap, count: 1, word: spread(mask, rest), size: mask_at + 1 + mask.count_ones() }
  }
}

spec fn word_at(input: [u8], index: Int) -> u64 {
  decreases input.size

  piece = first_piece(input) else return 0
  if index < piece.gap { return 0 }
  if index < piece.gap + piece.count { return piece.word }
  word_at(input[piece.size..], index - piece.gap - piece.count)
}

// Whether the input is whole, and stands for no more than `room` words.
spec fn fits(input: [u8], room: Int) -> Bool {
  decreases input.size

  if input.is_empty() { return true }
  piece = first_piece(input) else return false
  piece.gap < room
    and piece.gap + piece.count <= room
    and fits(input[piece.size..], room - piece.gap - piece.count)
}

proof fn word_reads_back(word: u64, index: Int, rest: [u8]) {
  require 0 <= index <= 8
  decreases 8 - index

  spec mask = mask_from(word, index)
  claim Int(mask) % (1 << index) == 0
  claim mask.count_ones() == bytes_from(word, index).size
  claim spread(mask, bytes_from(word, index) + rest) == without_low_bytes(word, index)

  if index < 8 {
    word_reads_back(word, index + 1, rest)
    (byte, higher) = (byte_of(word, index), mask_from(word, index + 1))
    prove without_low_bytes(word, index)
      == (u64(byte) <<% (8 * index)) | without_low_bytes(word, index + 1) by bits
    if byte != 0 {
      lowest_bit(higher, index)
      prove (bytes_from(word, index) + rest)[1..] == bytes_from(word, index + 1) + rest
      spread_step(0, mask, bytes_from(word, index) + rest)
    }
  }
}

spec fn without_low_bytes(word: u64, count: Int) -> u64 {
  if 0 <= count < 8 { (word >> (8 * count)) <<% (8 * count) } else { 0 }
}

proof fn lowest_bit(higher: u8, index: Int) {
  require 0 <= index < 8, Int(higher) % (1 << (index + 1)) == 0

  spec mask = higher | (u8(1) << index)
  claim mask != 0 and mask.trailing_zeros() == index and mask & (mask - 1) == higher
}

proof fn spread_step(word: u64, mask: u8, bytes: [u8]) {
  require mask != 0, not bytes.is_empty()
  claim word | spread(mask, bytes)
    == (word | (u64(bytes[0]) <<% (8 * mask.trailing_zeros())))
      | spread(mask & (mask - 1), bytes[1..])

  or_regroups(
    word,
    u64(bytes[0]) <<% (8 * mask.trailing_zeros()),
    spread(mask & (mask - 1), bytes[1..]),
  )
}

proof fn or_regroups(a: u64, b: u64, c: u64) { claim a | (b | c) == (a | b) | c }

proof fn one_word_reads_back(gap: u64, word: u64, rest: [u8]) {
  require word != 0

  spec written = leb128.encoding(gap) + [mask_from(word, 0)] + bytes_from(word, 0)
  claim first_piece(written + rest) == Piece { gap, count: 1, word, size: written.size }

  word_reads_back(word, 0, rest)
}

proof fn piece_reads_back(words: [u64]) {
  require words.size <= 1 << 56, words.any(word => word != 0)
  claim first_piece(packing(words)) is some(piece)
    and piece.word != 0
    and piece.count > 0
    and piece.gap + piece.count <= words.size
    and packing(words)[piece.size..] == packing(words[piece.gap + piece.count..])
    and every index in 0..piece.gap + piece.count {
      words[index] == if index < piece.gap { 0 } else { piece.word }
    }

  if words.find_where(word => word != 0) is some(gap) and words[gap] != full {
    one_word_reads_back(u64(gap), words[gap], packing(words[gap + 1..]))
  }
}

proof fn packing_reads_back(words: [u64], index: Int) {
  require words.size <= 1 << 56, index >= 0
  decreases words.size
  claim word_at(packing(words), index) == (words.get(index) else 0)

  if words.any(word => word != 0) {
    piece_reads_back(words)
    if first_piece(packing(words)) is some(piece) and index >= piece.gap + piece.count {
      packing_reads_back(words[piece.gap + piece.count..], index - piece.gap - piece.count)
    }
  }
}

proof fn packing_fits(words: [u64], room: Int) {
  require words.size <= 1 << 56, room >= 0, every index in room..words.size { words[index] == 0 }
  decreases words.size
  claim fits(packing(words), room)

  if words.any(word => word != 0) {
    piece_reads_back(words)
    if first_piece(packing(words)) is some(piece) {
      prove words[piece.gap + piece.count - 1] != 0
      packing_fits(words[piece.gap + piece.count..], room - piece.gap - piece.count)
    }
  }
}

proof fn packing_keeps_members(set: BitSet) {
  spec words = set.key()
  claim every number: Int { has(packing(words), number) == set.has(number) }
  claim every limit: Size {
    if every number: Int {
      if set.has(number) { number < limit }
    } {
      fits(packing(words), limit.ceil_div(64))
    }
  }

  prove every number: Int { has(packing(words), number) == set.has(number) } by {
    if number >= 0 { packing_reads_back(words, number / 64) }
  }

  prove every limit: Size {
    if every number: Int {
      if set.has(number) { number < limit }
    } {
      fits(packing(words), limit.ceil_div(64))
    }
  } by {
    prove every index in limit.ceil_div(64)..words.size { words[index] == 0 } by {
      prove if words[index] != 0 { set.has(64 * index + words[index].trailing_zeros()) }
    }

    packing_fits(words, limit.ceil_div(64))
  }
}
