// A program image: code, arrays and the names of both, checked and divided into blocks.
//
// An *array* is a constant or a variable. A variable's words are its first values. What a run
// stores lies over those, so it only reads such a word if it hasn't stored there yet.
//
// A block is a run of instructions that's entered only at its first and left only at its last. What
// a test touched is a set of *units*. Each block is a unit, numbered in the order of the code.
// After those comes one for reading each word of each array, one for storing to each word of each
// variable, and then one for each edge.
//
// An *edge* is a way into a block that a run may or may not take. Each address of code is one, in
// the instruction or the array where it's written. So is going on to the next instruction after
// a branch, a call or an `expect`. Histories hold these numbers, so their order can't change.
import ./instructions { Flaw, Instruction, Place, Word }

part proofs/numbering

pub data Array { name: Text, words: List<Word>, is_variable: Bool = false }

// A name for an address in the code. A test starts at its label.
pub data Label { name: Text, address: u32, is_test: Bool = false }

pub type Image {
  pub readonly code: List<Instruction>,
  pub readonly arrays: List<Array>,
  pub readonly labels: List<Label>,       // in order of address
  pub readonly places: Map<Text, Place>,  // by the name of a label or an array
  pub readonly block_at: List<u32>,       // for each instruction
  test_entries: Map<Text, u32>,
  block_starts: List<u32>,   // for each block, and then the end of the code
  first_units: List<Size>,   // for each array, and then the unit of the first store
  first_stores: List<Size>,  // for each array, and then the unit of the first edge
  first_edges: List<u32>,    // for each instruction and each word, and then the number of units
}
  claim has_no_flaw(@code)
  claim are_named_apart(@arrays)
  claim are_names_indexed(@labels, @arrays, @places)
  claim are_tests_indexed(@labels, @test_entries)
  claim is_divided(@code, @block_at, @block_starts)
  claim are_words_numbered(@arrays, @first_units, @block_starts.size - 1)
  claim are_stores_numbered(@arrays, @first_stores, @block_starts.size - 1)
  claim are_edges_numbered(@code, @arrays, @first_edges, @block_starts.size - 1)

// An edge, by where it's written.
pub spec type Edge =
  | by_instruction(address: Int)
  | onward(address: Int)
  | by_word(array: Int, offset: Int)

// Something that a run can touch.
pub spec type Part =
  | instruction(address: Int)
  | word(array: Int, offset: Int)
  | store(array: Int, offset: Int)
  | edge(Edge)

pub spec fn Image.is_variable(self, array: Int) -> Bool {
  @arrays.get(array) is some(found) and found.is_variable
}

// Whether a label or an array has this name.
pub spec fn Image.has_name(self, name: Str) -> Bool {
  opaque

  claim if result { @places.has(name) }

  any label in @labels { label.name == name } or any array in @arrays { array.name == name }
}

pub spec fn Image.word_at(self, array: Int, offset: Int) -> Word? {
  (try @arrays.get(array)).words.get(offset)
}

pub spec fn Image.has(self, part: Part) -> Bool {
  match part {
    :instruction(address) => 0 <= address < @code.size
    :word(array, offset) => @word_at(array, offset) is not none
    :store(array, offset) => @is_variable(array) and @word_at(array, offset) is not none
    :edge(edge) => @target_of(edge) is not none
  }
}

// The address that an edge leads to, or none if the image has no such edge.
pub spec fn Image.target_of(self, edge: Edge) -> Int? {
  match edge {
    :by_instruction(address) => code_address((try @code.get(address)).word)
    :onward(address) => if (try @code.get(address)).op.flow is :may_continue {
      address + 1
    } else {
      none
    }
    :by_word(array, offset) => code_address(try @word_at(array, offset))
  }
}

pub spec fn code_address(word: Word) -> Int? {
  if word is :address(:code(address)) { Int(address) } else { none }
}

// The number that stands for this part in a record.
pub spec fn Image.unit_of(self, part: Part) -> Int {
  claim 0 <= result <= 1 << 56

  match part {
    :instruction(address) => @block_at.get(address) else 0
    :word(array, offset) => ((@first_units.get(array) else 0) + offset).clamp(0, 1 << 56)
    :store(array, offset) => ((@first_stores.get(array) else 0) + offset).clamp(0, 1 << 56)
    :edge(:by_instruction(address)) => @first_edges.get(address) else 0
    :edge(:onward(address)) => max((@first_edges.get(address + 1) else 0) - 1, 0)
    :edge(:by_word(array, offset)) =>
      @first_edges.get(@code.size + words_before(@arrays, array) + offset) else 0
  }
}

// Whether `unit` is this edge's number, or is none because there's no such edge.
pub spec fn Image.is_unit_of(self, edge: Edge, unit: u32?) -> Bool {
  if unit is some(number) {
    @has(:edge(edge)) and number == @unit_of(:edge(edge))
  } else {
    not @has(:edge(edge))
  }
}

pub spec fn Image.is_edge_unit(self, unit: Int) -> Bool {
  (@first_edges.first() else 0) <= unit < (@first_edges.last() else 0)
}

// Each edge, word and store has a number of its own. Only the instructions of one block share
// theirs.
pub proof fn units_are_distinct(image: Image, a: Part, b: Part) {
  require image.has(a), image.has(b), image.unit_of(a) == image.unit_of(b)

  claim a == b or (a is :instruction(_) and b is :instruction(_))

  // Blocks, words, stores and edges have separate ranges, so the two are of one kind.
  unit_is_in_its_range(image, a)
  unit_is_in_its_range(image, b)
  if (a, b) is (:edge(first), :edge(second)) { edges_are_distinct(image, first, second) }
}

pub type Invalid =
  | flawed(address: Size, Flaw)
  | points_outside
  | runs_off_the_end
  | bad_name
  | repeated_name(Text)
  | labels_out_of_order
  | too_large
  | too_many_variable_words

Invalid is Shown {
  fn text(self) -> Text {
    match self {
      :flawed(address, flaw) => "the instruction at address {address} is invalid: {flaw.message}"
      :points_outside => "an address is outside the image"
      :runs_off_the_end => "the last instruction has to be a ret or a jump"
      :bad_name => "a name is empty, or has more than letters, digits, dots and underscores"
      :repeated_name(name) => "the name {name} is used twice"
      :labels_out_of_order => "the labels aren't in order of address"
      :too_large => "it doesn't fit in the machine's flash"
      :too_many_variable_words => "too many words in variables"
    }
  }
}

// The most instructions, and the most arrays, that the machine can address.
const max_count = 1 << 31

pub const max_variable_words = 1 << 16  // in all variables together

pub const name_bytes = ascii_set_where(c => c is 'a'..='z' | 'A'..='Z' | '0'..='9' | '_' | '.')

pub fn Image.new(
  take code: List<Instruction>,
  take arrays: List<Array>,
  take labels: List<Label>,
) -> Image fails Invalid {
  if code.size > max_count or arrays.size > max_count { fail :too_large }
  for address, instruction in code {
    if instruction.flaw() is some(flaw) { fail :flawed(address, flaw) }
  }

  if code.last() is some(last) and last.op.flow is not :leaves { fail :runs_off_the_end }
  if not labels.is_sorted_by(label => label.address) { fail :labels_out_of_order }

  (block_at, block_starts) = divide(code, find_block_starts(code, arrays, labels))
  first_units = number_words(arrays, block_starts.size - 1)
  first_stores = number_stores(arrays, first_units[arrays.size])
  if first_stores[arrays.size] - first_stores[0] > max_variable_words {
    fail :too_many_variable_words
  }

  first_edges = number_edges(code, arrays, u32(first_stores[arrays.size]))
  places = index_names(arrays, labels)
  test_entries = index_tests(labels)
  Image {
    code,
    arrays,
    labels,
    places,
    block_at,
    test_entries,
    block_starts,
    first_units,
    first_stores,
    first_edges,
  }
}

// Returns whether a block starts at each instruction. This looks at every address in the image, so
// it's also where they're checked.
fn find_block_starts(code: [Instruction], arrays: [Array], labels: [Label]) -> List<Bool>
    fails Invalid {
  claim if succeeds { has_forced_starts(code, result) }

  var is_start = List.filled_by(code.size, at => at == 0 or code[at - 1].op.flow is not :continues)
  for instruction in code { mark_target(instruction.word, arrays.size, edit is_start) }
  for array in arrays {
    for word in array.words { mark_target(word, arrays.size, edit is_start) }
  }

  for label in labels {
    mark_target(:address(:code(label.address)), arrays.size, edit is_start)
  }

  is_start
}

fn mark_target(word: Word, array_count: Size, edit is_start: [Bool]) fails Invalid {
  match word {
    :number(_) => {}
    :address(:array(index)) => if index >= array_count { fail :points_outside }
    :address(:code(address)) => {
      if address >= is_start.size { fail :points_outside }
      is_start[address] = true
    }
  }
}

// Returns each instruction's block, and where each block starts.
fn divide(code: [Instruction], is_start: [Bool]) -> (List<u32>, List<u32>) {
  proved require has_forced_starts(code, is_start)
  claim is_divided(code, result.0, result.1)

  var block_starts = List<u32>(), block_at = List<u32>()
  for address, starts_here in is_start {
    if starts_here { block_starts.push(u32(address)) }
    block_at.push(u32(block_starts.size - 1))
  }

  block_starts.push(u32(code.size))
  (block_at, block_starts)
}

fn number_words(arrays: [Array], first: Size) -> List<Size> {
  claim are_words_numbered(arrays, result, first)

  var first_units: List<Size> = [first]
  for index, array in arrays { first_units.push(first_units[index] + array.words.size) }

  first_units
}

fn number_stores(arrays: [Array], first: Size) -> List<Size> {
  claim are_stores_numbered(arrays, result, first - words_before(arrays, arrays.size))

  var first_stores: List<Size> = [first]
  for index, array in arrays {
    first_stores.push(first_stores[index] + if array.is_variable { array.words.size } else { 0 })
  }

  first_stores
}

fn number_edges(code: [Instruction], arrays: [Array], first: u32) -> List<u32> {
  claim are_edges_numbered(code, arrays, result, first - data_units(arrays))

  var first_edges: List<u32> = [first], next = first
  for instruction in code {
    if instruction.word is :address(:code(_)) { next += 1 }
    if instruction.op.flow is :may_continue { next += 1 }
    first_edges.push(next)
  }

  spec of_code = first_edges
  for index, array in arrays {
    for offset, word in array.words {
      invariant first_edges.size == code.size + words_before(arrays, index) + offset + 1
      invariant of_code.is_prefix_of(first_edges)
        and first_edges.last() == next
        and first_edges.is_sorted()

      // Each address of code before `offset` has been given an edge.
      invariant counts_words(arrays, first_edges, code.size, index, offset)

      if word is :address(:code(_)) { next += 1 }
      first_edges.push(next)
    }
  }

  first_edges
}

fn index_names(arrays: [Array], labels: [Label]) -> Map<Text, Place> fails Invalid {
  claim if succeeds { have_own_names(labels) and are_named_apart(arrays) }
  claim if succeeds { are_names_indexed(labels, arrays, result) }

  var places = Map<Text, Place>()
  for at, label in labels {
    invariant have_own_names(labels[..at])
      and every earlier in 0..at { places.has(labels[earlier].name) }

    add_name(edit places, label.name, :code(label.address))
  }

  for index, array in arrays {
    invariant are_named_apart(arrays[..index])
      and every earlier in 0..index { places.has(arrays[earlier].name) }

    add_name(edit places, array.name, :array(u32(index)))
  }

  places
}

fn index_tests(labels: [Label]) -> Map<Text, u32> {
  claim if have_own_names(labels) { are_tests_indexed(labels, result) }

  var entries = Map<Text, u32>()
  for label in labels {
    if label.is_test { entries[label.name] = label.address }
  }

  entries
}

// Names are printed as they are, so one can't hold anything that a terminal or a shell acts on.
fn add_name(edit places: Map<Text, Place>, name: Str, place: Place) fails Invalid {
  if name.is_empty() or name.skip(0, name_bytes) < name.size { fail :bad_name }
  if places.has(name) { fail :repeated_name(name) }
  places[name] = place
}

pub fn Image.tests(self) -> List<Label> {
  claim every label in @labels { result.has(label) == label.is_test }
  claim every label in result { @test_entry(label.name) == label.address }

  @labels.filter(label => label.is_test)
}

pub fn Image.has_tests(self) -> Bool { @labels.any(label => label.is_test) }

pub fn Image.test_entry(self, name: Str) -> u32? { try @test_entries.get(name) }

pub fn Image.is_variable_at(self, place: Place) -> Bool {
  place is :array(index) and @arrays[index].is_variable
}

pub fn Image.block_count(self) -> Size { @block_starts.size - 1 }

pub fn Image.unit_count(self) -> Size { @first_edges[@first_edges.size - 1] }

pub fn Image.block_start(self, block: Int) -> u32 { @block_starts[block] }

// Returns the address after the block's last instruction.
pub fn Image.block_end(self, block: Int) -> u32 { @block_starts[block + 1] }

// Returns the unit of the array's first word. One past the last array gives the end.
pub fn Image.first_unit(self, array: Int) -> Size { @first_units[array] }

// Returns the unit for storing to a variable's first word. One past the last array gives the end.
pub fn Image.first_store(self, array: Int) -> Size { @first_stores[array] }

// Returns the unit after the blocks, the words and the stores.
pub fn Image.edges_start(self) -> Size { @first_edges[0] }

// Returns the unit of the first edge at or after this instruction.
pub fn Image.first_edge(self, address: Int) -> u32 { @first_edges[address] }

// Returns the unit for jumping to the address in this instruction, if it holds one of code.
pub fn Image.address_edge(self, address: Int) -> u32? {
  claim @is_unit_of(:by_instruction(address), result)

  if @code[address].word is :address(:code(_)) { @first_edges[address] } else { none }
}

// Returns the unit for going on after this instruction, if a run may or may not.
pub fn Image.onward_edge(self, address: Int) -> u32? {
  claim @is_unit_of(:onward(address), result)

  if @code[address].op.flow is :may_continue { @first_edges[address + 1] - 1 } else { none }
}

// Returns the unit for jumping to the address in this word, if it's one of code.
pub fn Image.word_edge(self, array: Int, offset: Int) -> u32? {
  claim @is_unit_of(:by_word(array, offset), result)

  if @arrays[array].words[offset] is not :address(:code(_)) { return none }
  @first_edges[@code.size + @first_units[array] - @block_count() + offset]
}
