// Compresses a bit set. A test touches a few clusters in a large image, and sometimes the whole of
// a long table, so the set is cut into 64-bit words, and those that aren't empty are written as:
//
//   LEB128    how many empty words come first
//   1 byte    a mask, with a bit for each byte of the word that isn't 0
//   the rest  those bytes, lowest first. A mask of 0 instead stands for a run of words that are all
//             ones, and is followed by their count as a LEB128 number
import bitset { BitSet }
import leb128

must not panic

const full = u64.max_value()

pub fn pack(set: BitSet) -> List<u8> {
  words = set.key()
  var output = List<u8>(), at: Size = 0
  while words[at..].find_where(word => word != 0) is some(gap) {
    leb128.put(edit output, u64(gap))
    at += gap
    if words[at] == full {
      count = words[at..].find_where(word => word != full) else words.size - at
      output.push(0)
      leb128.put(edit output, u64(count))
      at += count
    } else {
      put_word(edit output, words[at])
      at += 1
    }
  }

  output
}

fn put_word(edit output: List<u8>, word: u64) {
  var mask = u8(0)
  for index, byte in word.le_bytes() { mask |= u8(Int(byte != 0)) << index }
  output.push(mask)
  for byte in word.le_bytes() {
    if byte != 0 { output.push(byte) }
  }
}

// Returns none unless the input is a whole set, all of whose members are below `limit`.
pub fn unpack(input: [u8], limit: Size) -> BitSet? {
  var words = List.filled(limit.ceil_div(64), u64(0))
  var at = 0, done: Size = 0
  while at < input.size {
    gap = try leb128.read(input, edit at)
    if gap >= u64(words.size - done) { return none }
    done += Int(gap)

    var mask = try input.get(at)
    at += 1
    if mask == 0 {
      count = try leb128.read(input, edit at)
      if count > u64(words.size - done) { return none }
      words[done..done + Int(count)].fill(full)
      done += Int(count)
    } else {
      while mask != 0 {
        words[done] |= u64(try input.get(at)) <<% (8 * mask.trailing_zeros())
        at += 1
        mask &= mask - 1
      }

      done += 1
    }
  }

  set = BitSet.of_words(words)
  if set.first_from(limit) is none { set } else { none }
}
