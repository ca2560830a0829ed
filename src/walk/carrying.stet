// Carries the record of a test that came to no change over to the new image.
part of walk

// Returns the units that the test would touch in the new image, or none if it came to a change.
// If it comes to several partners of one old place, each is given all that it did in that place.
pub fn Walk.touched_in_new(self, test_name: Str, touched: BitSet) -> BitSet? {
  proved require @is_of(@old_image, @new_image)

  // A true record is carried to a true record.
  claim if result is some(moved) {
    every has_passed: Bool {
      if is_record(@old_image, test_name, touched, has_passed) {
        is_record(@new_image, test_name, moved, has_passed)
      }
    }
  }

  var seen = BitSet.new(), moved = BitSet.new()
  if @retrace(test_name, touched, edit seen) is not none { return none }

  (bits, ids) = (touched.key(), seen.list())
  for at, id in ids {
    invariant every earlier in 0..at {
      ids[earlier] < @pairs.size and @has_carried(@pairs[ids[earlier]], touched, moved)
    }

    proof if id < @pairs.size { pair_has_same_shape(self, test_name, touched, seen, id) }
    match (@pairs[id].old_place, @pairs[id].new_place) {
      (:code(old_start), :code(new_start)) =>
        @carry_block(old_start, new_start, touched, edit moved)
      (:array(old_index), :array(new_index)) =>
        @carry_array(old_index, new_index, touched, bits, edit moved)
      else => panic("code is only paired with code, and an array with an array")
    }
  }

  proof pairing_is_enough(self, test_name, touched, seen, moved)
  moved
}

fn Walk.carry_block(self, old_start: u32, new_start: u32, touched: BitSet, edit moved: BitSet) {
  proved require @has_same_shape(old_start, new_start)
  claim includes(moved, old moved)
  claim @has_carried(
    Pair { old_place: :code(old_start), new_place: :code(new_start) },
    touched,
    moved,
  )

  size = @old_image.block_end(@old_image.block_at[old_start]) - old_start
  blocks = @new_image.block_at[new_start..new_start + size]
  for block in Int(blocks[0])..blocks[size - 1] + 1 {
    invariant includes(moved, old moved)
      and every earlier in Int(blocks[0])..block { moved.has(earlier) }

    moved.add(block)
  }

  // The instructions match, so they have the same edges in the same order.
  (from, to) = (@old_image.first_edge(old_start), @new_image.first_edge(new_start))
  for edge in Int(from)..@old_image.first_edge(old_start + size) {
    invariant every earlier in Int(from)..edge {
      if touched.has(earlier) { moved.has(earlier - from + to) }
    }

    if touched.has(edge) { moved.add(edge - from + to) }
  }

  proof block_is_carried(self, old_start, new_start, touched, moved)
}

fn Walk.carry_array(
  self,
  old_index: u32,
  new_index: u32,
  touched: BitSet,
  bits: [u64],
  edit moved: BitSet,
) {
  proved require bits == touched.key() and @has_same_edges(old_index, new_index, touched)
  claim includes(moved, old moved)
  claim @has_carried(
    Pair { old_place: :array(old_index), new_place: :array(new_index) },
    touched,
    moved,
  )

  (first, offsets) = (@new_image.first_unit(new_index), @words_read(old_index, bits))
  prove every offset: Size {
    offsets.has(offset) == has_read(@old_image, touched, old_index, offset)
  }

  for at, offset in offsets {
    invariant includes(moved, old moved)
    invariant every earlier in 0..at {
      @has_carried_word(old_index, new_index, offsets[earlier], touched, moved)
    }

    moved.add(first + offset)
    if @old_image.word_edge(old_index, offset) is some(edge) and touched.has(edge) {
      moved.add(@new_image.word_edge(new_index, offset) else panic("the words match"))
    }
  }

  spec with_reads = moved
  stored = @words_stored(old_index, bits)
  for at, offset in stored {
    invariant includes(moved, with_reads)
    invariant every earlier in 0..at {
      moved.has(@new_image.unit_of(:store(new_index, stored[earlier])))
    }

    moved.add(@new_image.first_store(new_index) + offset)
  }

  proof array_is_carried(self, old_index, new_index, touched, moved)
}
