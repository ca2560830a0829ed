const ret = Instruction { op: :ret }
const set = Instruction { op: :set, a: 1 }

fn with_address(op: instructions.Op, address: u32) -> Instruction {
  Instruction { op, word: :address(:code(address)) }
}

test "a block starts after a way out, at a label, and wherever an address points" {
  code = [set, set, with_address(:call, 4), set, set, set, set, set, ret]
  handlers = Array { name: "handlers", words: [:number(1), :address(:code(6))] }
  image = Image(code, [handlers], [Label { name: "end", address: 8 }])

  expect image.block_at == [0, 0, 0, 1, 2, 2, 3, 3, 4]
  expect image.block_count() == 5
  expect image.block_start(2) == 4 and image.block_end(2) == 6 and image.block_end(4) == 9
}

test "the words of arrays are numbered after the blocks" {
  arrays = [
    Array { name: "a", words: [:number(1), :number(2)] },
    Array { name: "empty", words: [] },
    Array { name: "b", words: [:number(3)] },
  ]
  image = Image([ret, ret], arrays, [])

  expect [0, 1, 2].map(index => image.first_unit(index)) == [2, 4, 4]
  expect image.unit_count() == 5
  expect Image([], [], []).unit_count() == 0
}

test "the edges are numbered after the words" {
  code = [with_address(:call, 1), set, Instruction { op: :assert_equal }, with_address(:jump, 0)]
  image = Image(code, [Array { name: "a", words: [:number(1), :address(:code(0))] }], [])

  expect image.edges_start() == 5 and image.unit_count() == 10
  expect image.address_edge(0) == 5 and image.onward_edge(0) == 6
  expect image.onward_edge(2) == 7 and image.address_edge(3) == 8
  expect image.word_edge(0, 1) == 9
  expect [image.address_edge(2), image.onward_edge(1), image.word_edge(0, 0)] == [none, none, none]
}

fn variable(name: Str, size: Size) -> Array {
  Array { name, words: List.filled(size, Word.number(0)), is_variable: true }
}

test "the stores to variables are numbered between the words and the edges" {
  arrays = [variable("a", 2), Array { name: "k", words: [:number(1)] }, variable("b", 1)]
  image = Image([with_address(:jump, 0)], arrays, [])

  expect [0, 1, 2].map(index => image.first_unit(index)) == [1, 3, 4]
  expect [0, 1, 2].map(index => image.first_store(index)) == [5, 7, 7]
  expect image.address_edge(0) == 8 and image.unit_count() == 9
}

test "all variables together may have 65,536 words" {
  full = [variable("a", 65_535), Array { name: "k", words: [:number(1)] }, variable("b", 1)]
  expect Image([], full, []).arrays == full
  expect Image([], full + [variable("c", 1)], []) fails :too_many_variable_words
}

test "code that the machine couldn't run is refused" {
  expect Image([ret, Instruction { op: :pop }, ret], [], []) fails :flawed(1, :writes_zero)
  expect Image([each(set, with_address(:call, 0))], [], []) fails :runs_off_the_end
}

test "every address has to be inside the image" {
  outside = each(Word.address(:code(2)), Word.address(:array(1)))
  expect Image([Instruction { ..set, word: outside }, ret], [], []) fails :points_outside
  expect Image([ret, ret], [Array { name: "a", words: [outside] }], []) fails :points_outside
  expect Image([ret], [], [Label { name: "a", address: 1 }]) fails :points_outside
}

test "names are plain, different and in order" {
  a = Label { name: "a", address: 1 }
  expect Image([ret, ret], [], [Label { ..a, name: each("", "a b", "a\n") }]) fails :bad_name
  expect Image([ret, ret], [Array { name: "a", words: [] }], [a]) fails :repeated_name("a")
  expect Image([ret, ret], [], [a, Label { name: "b", address: 0 }]) fails :labels_out_of_order
}
