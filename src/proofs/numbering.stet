// What an image's tables hold, and what follows about its units.
part of images

spec fn has_no_flaw(code: [Instruction]) -> Bool {
  opaque
  every instruction in code { instruction.flaw() is none }
}

spec fn have_own_names(labels: [Label]) -> Bool {
  every later in 0..labels.size {
    every earlier in 0..later { labels[earlier].name != labels[later].name }
  }
}

spec fn are_named_apart(arrays: [Array]) -> Bool {
  opaque
  every later in 0..arrays.size {
    every earlier in 0..later { arrays[earlier].name != arrays[later].name }
  }
}

spec fn are_names_indexed(labels: [Label], arrays: [Array], places: Map<Text, Place>) -> Bool {
  opaque
  every label in labels { places.has(label.name) }
    and every array in arrays { places.has(array.name) }
}

spec fn are_tests_indexed(labels: [Label], entries: Map<Text, u32>) -> Bool {
  opaque
  every label in labels {
    if label.is_test { entries.get(label.name) == label.address }
  }
}

spec fn has_forced_starts(code: [Instruction], is_start: [Bool]) -> Bool {
  is_start.size == code.size and every at in 0..code.size {
    if at == 0 or code[at - 1].op.flow is not :continues { is_start[at] }
  }
}

// The last block that `starts` has ends at `end`, unless `starts` says where.
spec fn is_in_block(
  code: [Instruction],
  block_at: [u32],
  starts: [u32],
  end: Int,
  at: Int,
) -> Bool {
  block = block_at.get(at) else return false
  start = starts.get(block) else return false
  block_end = if block + 1 < starts.size { Int(starts[block + 1]) } else { end }
  start <= at < block_end <= end <= code.size
    and if at + 1 < block_end {
      block_at.get(at + 1) == block and code[at].op.flow is :continues
    } else {
      at + 1 == end or (at + 1 < block_at.size and block_at[at + 1] == block + 1)
    }
}

spec fn is_divided(code: [Instruction], block_at: [u32], starts: [u32]) -> Bool {
  opaque
  block_at.size == code.size and starts.size > 0 and every at in 0..code.size {
    block_at[at] < starts.size - 1 and is_in_block(code, block_at, starts, code.size, at)
  }
}

pub spec fn words_before(arrays: [Array], index: Int) -> Int {
  claim result >= 0
  decreases index

  if not (0 < index <= arrays.size) { return 0 }
  words_before(arrays, index - 1) + arrays[index - 1].words.size
}

spec fn are_words_numbered(arrays: [Array], first_units: [Size], block_count: Int) -> Bool {
  opaque
  first_units.size == arrays.size + 1
    and every at in 0..=arrays.size { first_units[at] == block_count + words_before(arrays, at) }
}

// How many words the variables before this array have.
pub spec fn stores_before(arrays: [Array], index: Int) -> Int {
  claim result >= 0
  decreases index

  if not (0 < index <= arrays.size) { return 0 }
  last = arrays[index - 1]
  stores_before(arrays, index - 1) + if last.is_variable { last.words.size } else { 0 }
}

spec fn are_stores_numbered(arrays: [Array], first_stores: [Size], block_count: Int) -> Bool {
  opaque
  first_stores.size == arrays.size + 1 and every at in 0..=arrays.size {
    first_stores[at] == block_count + words_before(arrays, arrays.size) + stores_before(arrays, at)
  }
}

// How many units lie between the blocks and the edges.
spec fn data_units(arrays: [Array]) -> Int {
  words_before(arrays, arrays.size) + stores_before(arrays, arrays.size)
}

spec fn address_count(word: Word) -> Int {
  if word is :address(:code(_)) { 1 } else { 0 }
}

spec fn edge_count(instruction: Instruction) -> Int {
  address_count(instruction.word) + if instruction.op.flow is :may_continue { 1 } else { 0 }
}

spec fn counts_instruction(code: [Instruction], first_edges: [u32], at: Int) -> Bool {
  0 <= at < code.size
    and at + 1 < first_edges.size
    and first_edges[at + 1] == first_edges[at] + edge_count(code[at])
}

// Whether `first_edges` counts the edges in an array's first `size` words.
spec fn counts_words(
  arrays: [Array],
  first_edges: [u32],
  code_size: Int,
  index: Int,
  size: Int,
) -> Bool {
  array = arrays.get(index) else return false
  start = code_size + words_before(arrays, index)
  start >= 0
    and size <= array.words.size
    and start + size < first_edges.size
    and every offset in 0..size {
      first_edges[start + offset + 1]
        == first_edges[start + offset] + address_count(array.words[offset])
    }
}

spec fn are_edges_numbered(
  code: [Instruction],
  arrays: [Array],
  first_edges: [u32],
  block_count: Int,
) -> Bool {
  opaque
  word_count = words_before(arrays, arrays.size)
  first_edges.size == code.size + word_count + 1
    and first_edges[0] == block_count + data_units(arrays)
    and first_edges.is_sorted()
    and every at in 0..code.size { counts_instruction(code, first_edges, at) }
    and every index in 0..arrays.size {
      counts_words(arrays, first_edges, code.size, index, arrays[index].words.size)
    }
}

proof fn words_are_in_order(arrays: [Array], earlier: Int, later: Int) {
  decreases later
  claim if 0 <= earlier < later <= arrays.size {
    words_before(arrays, earlier) + arrays[earlier].words.size <= words_before(arrays, later)
  }

  if 0 <= earlier < later - 1 { words_are_in_order(arrays, earlier, later - 1) }
}

proof fn stores_are_in_order(arrays: [Array], earlier: Int, later: Int) {
  decreases later
  claim if 0 <= earlier < later <= arrays.size and arrays[earlier].is_variable {
    stores_before(arrays, earlier) + arrays[earlier].words.size <= stores_before(arrays, later)
  }

  if 0 <= earlier < later - 1 { stores_are_in_order(arrays, earlier, later - 1) }
}

// The blocks come first, then the words, the stores and the edges.
pub proof fn unit_is_in_its_range(image: Image, part: Part) {
  require image.has(part)

  spec unit = image.unit_of(part)
  claim match part {
    :instruction(_) => unit < image.block_count()
    :word(array, offset) => image.block_count() <= unit < image.first_store(0)
      and unit == image.block_count() + words_before(image.arrays, array) + offset
    :store(array, offset) => image.first_store(0) <= unit < image.edges_start()
      and unit == image.first_store(0) + stores_before(image.arrays, array) + offset
    :edge(_) => image.edges_start() <= unit
  }

  claim image.block_count() <= image.first_store(0) <= image.edges_start()
    and unit < image.unit_count()

  match part {
    :instruction(_) => {}
    :word(array, _) => words_are_in_order(image.arrays, array, image.arrays.size)
    :store(array, _) => stores_are_in_order(image.arrays, array, image.arrays.size)
    :edge(edge) => edge_is_at_its_site(image, edge)
  }
}

// An edge's position in `first_edges`.
spec fn Image.site_of(self, edge: Edge) -> Int {
  match edge {
    :by_instruction(address) | :onward(address) => address
    :by_word(array, offset) => @code.size + words_before(@arrays, array) + offset
  }
}

proof fn edge_is_at_its_site(image: Image, edge: Edge) {
  require image.has(:edge(edge))

  spec site = image.site_of(edge)
  claim 0 <= site < image.first_edges.size - 1
    and image.first_edges[site] <= image.unit_of(:edge(edge)) < image.first_edges[site + 1]

  match edge {
    :by_instruction(address) | :onward(address) => prove counts_instruction(image.code, image.first_edges, address)
    :by_word(index, _) => prove counts_words(image.arrays, image.first_edges, image.code.size, index, image.arrays[index].words.size)
  }
}

proof fn edges_are_distinct(image: Image, a: Edge, b: Edge) {
  require image.has(:edge(a)), image.has(:edge(b))
  require image.unit_of(:edge(a)) == image.unit_of(:edge(b))
  claim a == b

  // The units of two sites don't overlap.
  edge_is_at_its_site(image, a)
  edge_is_at_its_site(image, b)
  prove image.site_of(a) == image.site_of(b)
}

// Whether a run that comes to the end of this block always goes on into the next.
pub spec fn Image.runs_on(self, block: Int) -> Bool {
  end = @block_starts.get(block + 1) else return false
  @code.get(end - 1) is some(last) and last.op.flow is :continues
}

pub proof fn block_after(image: Image, address: Int) {
  require 0 <= address < image.code.size - 1, image.code[address].op.flow is :continues

  spec (block, next) =
    (image.unit_of(:instruction(address)), image.unit_of(:instruction(address + 1)))
  claim next == block or (next == block + 1 and image.runs_on(block))
}

// The address after the last instruction of the block that has this one.
pub spec fn Image.end_of_block_at(self, address: Int) -> u32 {
  @block_starts.get(@unit_of(:instruction(address)) + 1) else 0
}

// From any instruction, a run goes straight on to the end of its block.
pub proof fn block_goes_on(image: Image, start: Int, address: Int) {
  spec end = image.end_of_block_at(start)

  require image.has(:instruction(start)), address == start or start < address < end
  decreases address

  claim address < end <= image.code.size
  claim image.unit_of(:instruction(address)) == image.unit_of(:instruction(start))
  claim address + 1 == end or image.code[address].op.flow is :continues

  if address > start { block_goes_on(image, start, address - 1) }
}

pub proof fn blocks_are_in_order(image: Image, earlier: Int, later: Int) {
  require 0 <= earlier <= later < image.code.size
  decreases later
  claim image.unit_of(:instruction(earlier)) <= image.unit_of(:instruction(later))

  if earlier < later { blocks_are_in_order(image, earlier, later - 1) }
}

// The unit of the first edge at or after this instruction.
pub spec fn Image.edges_before(self, address: Int) -> u32 { @first_edges.get(address) else 0 }

pub spec fn has_same_edges(a: Image, a_address: Int, b: Image, b_address: Int) -> Bool {
  was = a.code.get(a_address) else return false
  now = b.code.get(b_address) else return false
  was.op == now.op and address_count(was.word) == address_count(now.word)
}

pub spec fn have_same_edges(a: Image, a_start: Int, b: Image, b_start: Int, size: Int) -> Bool {
  every offset in 0..size { has_same_edges(a, a_start + offset, b, b_start + offset) }
}

// In two runs of code that have the same edges, their units differ by one amount.
pub proof fn edges_line_up(a: Image, a_start: u32, b: Image, b_start: u32, size: Int, offset: Int) {
  require have_same_edges(a, a_start, b, b_start, size), 0 <= offset < size
  decreases offset

  spec (a_at, b_at) = (a_start + offset, b_start + offset)
  spec shift = b.edges_before(b_start) - a.edges_before(a_start)
  claim has_same_edges(a, a_at, b, b_at)
  claim b.edges_before(b_at) == a.edges_before(a_at) + shift
  claim b.edges_before(b_at + 1) == a.edges_before(a_at + 1) + shift
  claim a.edges_before(a_at + 1) == a.edges_before(a_at) + edge_count(a.code[a_at])
  claim a.edges_before(a_start) <= a.edges_before(a_at)
    and a.edges_before(a_at + 1) <= a.edges_before(a_start + size)

  prove counts_instruction(a.code, a.first_edges, a_at)
    and counts_instruction(b.code, b.first_edges, b_at)
  if offset > 0 { edges_line_up(a, a_start, b, b_start, size, offset - 1) }
}
