// What a Flash holds, in terms of its image.
part of machine

// The bits that stand for a value, or -1 if it's the address of code that the image doesn't have.
spec fn bits_of(image: Image, value: semantics.Value) -> Int {
  match value {
    :number(number) => number
    :code(edge) => {
      unit = image.unit_of(:edge(edge))
      if image.has(:edge(edge)) and unit < 1 << 32 { (1 << 32) + unit } else { -1 }
    }
    :array(index, offset) => (index + 2) * (1 << 32) + offset
  }
}

pub spec fn Flash.is_of(self, image: Image) -> Bool {
  opaque
  identical(@image, image)
    and @block_count == image.block_count()
    and @stores_start == image.first_store(0)
    and @edges_start == image.edges_start()
    and @steps.size == image.code.size
    and @extents.size == image.arrays.size
    and every address, step in @steps { is_step_at(image, address, step) }
    and every index, extent in @extents {
      extent.size == image.arrays[index].words.size
        and holds_words(image, @words, index, extent.start, extent.size)
        and has_slots(image, index, extent)
    }
    and every edge: Edge { knows_target(image, @targets, edge) }
}

spec fn is_step_at(image: Image, address: Int, step: Step) -> Bool {
  it = image.code.get(address) else return false
  step.op == it.op
    and step.a == it.a
    and step.b == it.b
    and step.c == it.c
    and step.word == bits_of(image, semantics.value_of(it.word, :by_instruction(address)))
    and step.onward
      == if it.op.flow is :may_continue { image.unit_of(:edge(:onward(address))) } else { no_edge }
}

// Whether an array's first `size` words are in `words`, from `start` on.
spec fn holds_words(image: Image, words: [Value], index: Int, start: Int, size: Int) -> Bool {
  start == images.words_before(image.arrays, index)
    and start + size <= words.size
    and every offset in 0..size {
      image.word_at(index, offset) is some(word)
        and words[start + offset]
          == bits_of(image, semantics.value_of(word, :by_word(index, offset)))
    }
}

spec fn has_slots(image: Image, index: Int, extent: Extent) -> Bool {
  match extent.first_slot {
    some(first) => image.is_variable(index) and first == images.stores_before(image.arrays, index)
    none => not image.is_variable(index)
  }
}

spec fn knows_target(image: Image, targets: [u32], edge: Edge) -> Bool {
  opaque
  target = image.target_of(edge) else return true
  targets.get(image.unit_of(:edge(edge)) - image.edges_start()) is some(known) and known == target
}

// Whether the targets are known of the edges in the first `address` instructions, the first `index`
// arrays, and the first `offset` words of the next.
spec fn knows_targets(image: Image, targets: [u32], address: Int, index: Int, offset: Int) -> Bool {
  every edge: Edge {
    knows_target(image, targets, edge) or match edge {
      :by_instruction(at) | :onward(at) => at >= address
      :by_word(array, at) => array > index or (array == index and at >= offset)
    }
  }
}

spec fn Flash.learned_target(self, before: [u32], edge: Edge) -> Bool {
  every other: Edge {
    if other == edge or knows_target(@image, before, other) {
      knows_target(@image, @targets, other)
    }
  }
}
