// Compresses a bit set. A test touches a few clusters in a large image, and sometimes the whole of
// a long table, so the set is cut into 64-bit words, and those that aren't empty are written as:
//
//   LEB128    how many empty words come first
//   1 byte    a mask, with a bit for each byte of the word that isn't 0
//   the rest  those bytes, lowest first. A mask of 0 instead stands for a run of words that are all
//             ones, and is followed by their count as a LEB128 number
import bitset { BitSet }
import leb128

part proofs/packing

must not panic

const full = u64.max_value()

// Whether the packed set has this number.
pub spec fn has(input: [u8], number: Int) -> Bool {
  opaque
  number >= 0 and is_bit_set(word_at(input, number / 64), number % 64)
}

// Packing loses no member and adds none, and what's packed can always be unpacked.
pub proof fn unpacking_undoes_packing(set: BitSet, limit: Size) {
  require every number: Int {
    if set.has(number) { number < limit }
  }

  claim unpack(pack(set), limit) is some(unpacked)
    and every number: Int { unpacked.has(number) == set.has(number) }
}

pub fn pack(set: BitSet) -> List<u8> {
  claim every number: Int { has(result, number) == set.has(number) }
  claim every limit: Size {
    if every number: Int {
      if set.has(number) { number < limit }
    } {
      fits(result, limit.ceil_div(64))
    }
  }

  words = set.key()
  var output = List<u8>(), at: Size = 0
  while words[at..].find_where(word => word != 0) is some(gap) {
    invariant at <= words.size and output + packing(words[at..]) == packing(words)

    spec (written, rest) = (output, words[at..])
    leb128.put(edit output, u64(gap))
    at += gap
    if words[at] == full {
      count = words[at..].find_where(word => word != full) else words.size - at
      output.push(0)
      leb128.put(edit output, u64(count))
      at += count
    } else {
      put_word(edit output, words[at])
      at += 1
    }

    prove written + packing(rest) == output + packing(words[at..])
  }

  prove output == packing(words)
  proof packing_keeps_members(set)
  output
}

fn put_word(edit output: List<u8>, word: u64) {
  claim output == old output + [mask_from(word, 0)] + bytes_from(word, 0)

  var mask = u8(0)
  for index, byte in word.le_bytes() { mask |= u8(Int(byte != 0)) << index }
  prove mask == mask_from(word, 0)
  output.push(mask)
  for index, byte in word.le_bytes() {
    prove byte == byte_of(word, index)
    if byte != 0 { output.push(byte) }
  }
}

// Returns none unless the input is a whole set, all of whose members are below `limit`.
pub fn unpack(input: [u8], limit: Size) -> BitSet? {
  claim if result is some(set) {
    every number: Int { set.has(number) == has(input, number) }
  }

  claim if fits(input, limit.ceil_div(64)) and every number: Int {
    if has(input, number) { number < limit }
  } {
    result is not none
  }

  var words = List.filled(limit.ceil_div(64), u64(0))
  var at = 0, done: Size = 0
  while at < input.size {
    invariant 0 <= at <= input.size and done <= words.size == limit.ceil_div(64)
    invariant fits(input, words.size) == fits(input[at..], words.size - done)
    invariant every index in done..words.size { words[index] == 0 }
    invariant every index in 0..done { words[index] == word_at(input, index) }
    invariant every index: Int {
      if index >= done { word_at(input, index) == word_at(input[at..], index - done) }
    }

    gap = try leb128.read(input, edit at)
    if gap >= u64(words.size - done) { return none }
    done += Int(gap)

    var mask = try input.get(at)
    at += 1
    if mask == 0 {
      count = try leb128.read(input, edit at)
      if count > u64(words.size - done) { return none }
      words[done..done + Int(count)].fill(full)
      done += Int(count)
    } else {
      spec (whole_mask, start, before) = (mask, at, words)
      while mask != 0 {
        invariant start <= at <= input.size
        invariant at + mask.count_ones() == start + whole_mask.count_ones()
        invariant words == before.with_item_at(done, words[done])
        invariant words[done] | spread(mask, input[at..]) == spread(whole_mask, input[start..])

        proof if at < input.size { spread_step(words[done], mask, input[at..]) }
        words[done] |= u64(try input.get(at)) <<% (8 * mask.trailing_zeros())
        at += 1
        mask &= mask - 1
      }

      done += 1
    }
  }

  prove every index: Int {
    if index >= 0 { word_at(input, index) == (words.get(index) else 0) }
  }

  spec all_words = words
  set = BitSet.of_words(words)
  prove every number: Int { set.has(number) == has(input, number) } by {
    prove if number >= 0 {
      word_at(input, number / 64) == (all_words.get(number / 64) else 0)
    }
  }

  if set.first_from(limit) is none { set } else { none }
}
