// Why a record that's carried has all that its pairs stand for in the new image.
part of walk

spec fn Walk.has_carried(self, pair: Pair, touched: BitSet, moved: BitSet) -> Bool {
  Pairing { old_image: @old_image, new_image: @new_image, touched, pairs: [] }.is_carried_to(
    pair, moved,
  )
}

spec fn includes(larger: BitSet, set: BitSet) -> Bool {
  every unit: Int {
    if set.has(unit) { larger.has(unit) }
  }
}

// Whether the new code has the old block's edges, in the same places.
spec fn Walk.has_same_shape(self, old_start: u32, new_start: u32) -> Bool {
  size = @old_image.end_of_block_at(old_start) - old_start
  old_start < @old_image.code.size
    and images.have_same_edges(@old_image, old_start, @new_image, new_start, size)
}

proof fn pair_has_same_shape(walk: Walk, test_name: Str, touched: BitSet, ids: BitSet, id: Int) {
  require 0 <= id < walk.pairs.size, ids.has(id)

  spec (pairing, pair) = (walk.pairing(touched, ids), walk.pairs[id])

  require walk.pairs_off(test_name, touched, ids)

  claim if (pair.old_place, pair.new_place) is (:code(old_start), :code(new_start)) {
    walk.has_same_shape(old_start, new_start)
  }

  claim if (pair.old_place, pair.new_place) is (:array(old_index), :array(new_index)) {
    walk.has_same_edges(old_index, new_index, touched)
  }

  prove pairing.pairs.has(pair) and pairing.matches(pair)
  if (pair.old_place, pair.new_place) is (:code(old_start), :code(new_start)) {
    prove every offset in 0..walk.old_image.end_of_block_at(old_start) - old_start {
      images.has_same_edges(walk.old_image, old_start + offset, walk.new_image, new_start + offset)
    } by {
      prove pairing.instructions_match(old_start + offset, new_start + offset)
    }
  }
}

proof fn block_is_carried(
  walk: Walk,
  old_start: u32,
  new_start: u32,
  touched: BitSet,
  moved: BitSet,
) {
  spec (old_image, new_image) = (walk.old_image, walk.new_image)
  spec size = old_image.end_of_block_at(old_start) - old_start
  spec (from, to) = (old_image.edges_before(old_start), new_image.edges_before(new_start))

  require walk.has_same_shape(old_start, new_start)
  require every block in new_image.unit_of(:instruction(new_start))..=new_image.unit_of(
    :instruction(new_start + size - 1)
  ) {
    moved.has(block)
  }

  require every edge in from..old_image.edges_before(old_start + size) {
    if touched.has(edge) { moved.has(edge - from + to) }
  }

  spec pair = Pair { old_place: :code(old_start), new_place: :code(new_start) }
  claim walk.has_carried(pair, touched, moved)

  pairing = Pairing { old_image, new_image, touched, pairs: [] }
  prove every part: Part {
    if new_image.has(part) and pairing.carries(pair, part) { moved.has(new_image.unit_of(part)) }
  } by {
    match part {
      :instruction(at) => {
        images.blocks_are_in_order(new_image, new_start, at)
        images.blocks_are_in_order(new_image, at, new_start + size - 1)
      }
      :edge(:by_instruction(at)) | :edge(:onward(at)) =>
        images.edges_line_up(old_image, old_start, new_image, new_start, size, at - new_start)
      else => {}
    }
  }
}

// Whether a word that was read is in the carried record, with its edge if that was taken.
spec fn Walk.has_carried_word(
  self,
  old_index: Int,
  new_index: Int,
  offset: Int,
  touched: BitSet,
  moved: BitSet,
) -> Bool {
  (word, edge) = (Part.word(new_index, offset), Part.edge(:by_word(new_index, offset)))
  was_taken = touched.has(@old_image.unit_of(:edge(:by_word(old_index, offset))))
  (not @new_image.has(word) or moved.has(@new_image.unit_of(word)))
    and (not (@new_image.has(edge) and was_taken) or moved.has(@new_image.unit_of(edge)))
}

// Whether each word that was read is an address of code in both arrays, or in neither.
spec fn Walk.has_same_edges(self, old_index: u32, new_index: u32, touched: BitSet) -> Bool {
  every offset: Size {
    if has_read(@old_image, touched, old_index, offset) {
      @old_image.has(:edge(:by_word(old_index, offset)))
        == @new_image.has(:edge(:by_word(new_index, offset)))
    }
  }
}

proof fn array_is_carried(
  walk: Walk,
  old_index: u32,
  new_index: u32,
  touched: BitSet,
  moved: BitSet,
) {
  require every offset: Size {
    if has_read(walk.old_image, touched, old_index, offset) {
      walk.has_carried_word(old_index, new_index, offset, touched, moved)
    }
  }

  require every offset: Size {
    if has_stored(walk.old_image, touched, old_index, offset) {
      moved.has(walk.new_image.unit_of(:store(new_index, offset)))
    }
  }

  spec pair = Pair { old_place: :array(old_index), new_place: :array(new_index) }
  claim walk.has_carried(pair, touched, moved)
}
