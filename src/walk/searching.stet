// Retraces a test's record through the graph, to find a change that the test came to.
part of walk

// Returns a change that the test came to, or none if it would run just as before on the new image.
// `touched` is from its run on the old image, and the test has to be in both.
pub fn Walk.change_for(self, test_name: Str, touched: BitSet) -> Change? {
  proved require @is_of(@old_image, @new_image)

  // A test that ran a changed instruction or read a changed word is never given none.
  claim if result is none {
    every has_passed: Bool {
      if is_record(@old_image, test_name, touched, has_passed) {
        is_unaffected(@old_image, @new_image, test_name, has_passed)
      }
    }
  }

  claim if result is some(change) { change.is_in(@old_image, @new_image, touched) }

  var seen = BitSet.new()
  change = @retrace(test_name, touched, edit seen)
  proof if change is none { pairing_is_enough(self, test_name, touched, seen, touched) }
  change
}

// Searches the pairs that the test touched for a change, and adds their ids to `seen`. It goes into
// a call before going past it, so the change is usually the first that the test met.
fn Walk.retrace(self, test_name: Str, touched: BitSet, edit seen: BitSet) -> Change? {
  proved require @is_of(@old_image, @new_image) and every id: Int { not seen.has(id) }
  claim match result {
    some(change) => change.is_in(@old_image, @new_image, touched)
    none => @pairs_off(test_name, touched, seen)
  }

  (entry, bits) = (@entries[test_name], touched.key())
  var pending: List<u32> = [entry]
  loop {
    invariant @is_under_way(Search { touched, seen, pending }, entry)
    invariant @are_undisputed(pending) and every id: Int {
      if seen.has(id) { not @disputed.has(id) }
    }

    spec was = Search { touched, seen, pending }
    id = pending.pop() else break
    pair = @pairs[id]
    is_reached = match pair.old_place {
      :code(start) => touched.has(@old_image.block_at[start])
      :array(_) => true
    }

    if is_reached and seen.add(id) {
      if @search(id, touched, bits, proof_only(seen), edit pending) is some(change) {
        return change
      }
    }

    proof search_goes_on(self, was, Search { touched, seen, pending }, entry, id)
  }

  proof search_is_complete(self, test_name, Search { touched, seen, pending })
  none
}

// Returns a change that the test met in this pair, or else adds the pairs that it went on to.
fn Walk.search(
  self,
  id: u32,
  touched: BitSet,
  bits: [u64],
  seen: ProofOnly<BitSet>,
  edit pending: List<u32>,
) -> Change? {
  proved require @has_true_findings() and bits == touched.key() and id < @pairs.size
  proved require @are_first_disputes(@first_disputes, @pairs.size) and @are_undisputed(pending)
  proved require if @pairs[id].old_place is :code(start) {
    touched.has(@old_image.unit_of(:instruction(start)))
  }

  claim (old pending).is_prefix_of(pending) and @are_undisputed(pending)
  claim match result {
    some(change) => change.is_in(@old_image, @new_image, touched)
    none => @is_searched(Search { touched, seen, pending }, id)
  }

  (pair, finding) = (@pairs[id], @findings[id])
  proof if (pair.old_place, finding.verdict) is (:code(start), :stopped(:instruction(address, _))) {
    images.block_goes_on(@old_image, start, address)
  }

  proof if (pair.old_place, @first_disputes.get(id))
      is (:code(start), some(:instruction(address, _))) {
    images.block_goes_on(@old_image, start, address)
  }

  if @first_disputes.get(id) is some(change) { return change }
  match finding.verdict {
    :compared => {}
    :stopped(change) => return change
    :postponed => panic("variables that were never accepted are disputed")
  }

  links = @links[finding.first_link..finding.end_link]
  match pair.old_place {
    :code(_) => for at, link in reverse links {
      invariant every later in at..links.size { is_pending(links[later], touched, pending) }

      if link.followed_in(touched) is some(next) { pending.push(next) }
    }
    :array(index) => {
      offsets = @words_read(index, bits)
      prove every offset: Size {
        offsets.has(offset) == has_read(@old_image, touched, index, offset)
      }

      for at, offset in offsets {
        invariant every earlier in 0..at {
          links.get(offsets[earlier]) is some(link)
            and link is not :differs
            and is_pending(link, touched, pending)
        }

        if @is_change(links[offset]) { return word_change(pair, offset) }
        if links[offset].followed_in(touched) is some(next) { pending.push(next) }
      }

      if @first_lost_store(pair, proof_only(touched), bits) is some(offset) {
        return word_change(pair, offset)
      }
    }
  }

  none
}

fn word_change(pair: Pair, offset: Size) -> Change {
  (:array(old_index), :array(new_index)) =
    (pair.old_place, pair.new_place) else panic("only an array has a link that differs")
  :word(old_index, new_index, offset)
}

// Returns the offset of the first word that was stored to in the old variable, and that the new one
// lacks.
fn Walk.first_lost_store(self, pair: Pair, touched: ProofOnly<BitSet>, bits: [u64]) -> Size? {
  proved require bits == touched.key()
  claim match result {
    some(offset) => (pair.old_place, pair.new_place) is (:array(old_index), :array(new_index))
      and has_stored(@old_image, touched, old_index, offset)
      and not @new_image.has(:word(new_index, offset))
    none => keeps_stores(@old_image, @new_image, touched, pair)
  }

  (:array(old_index), :array(new_index)) = (pair.old_place, pair.new_place) else return none
  size = @new_image.arrays[new_index].words.size
  if size >= @old_image.arrays[old_index].words.size { return none }
  try @words_stored(old_index, bits).first_where(offset => offset >= size)
}

// Returns the pair that the link leads to, unless that's by an edge that the run didn't take.
fn Link.followed_in(self, touched: BitSet) -> u32? {
  :leads_to(pair, edge) = self else return none
  if edge is some(unit) and not touched.has(unit) { none } else { pair }
}

// Returns the offsets that were read in an array of the old image. `bits` is the record's `key()`.
fn Walk.words_read(self, array: u32, bits: [u64]) -> List<Size> {
  claim every offset: Size {
    result.has(offset)
      == (@old_image.has(:word(array, offset))
        and has_bit(bits, @old_image.unit_of(:word(array, offset))))
  }

  offsets_set(bits, @old_image.first_unit(array), @old_image.first_unit(array + 1))
}

// The same, for the offsets that were stored to.
fn Walk.words_stored(self, array: u32, bits: [u64]) -> List<Size> {
  claim every offset: Size {
    result.has(offset)
      == (@old_image.has(:store(array, offset))
        and has_bit(bits, @old_image.unit_of(:store(array, offset))))
  }

  if not @old_image.arrays[array].is_variable { return [] }
  offsets_set(bits, @old_image.first_store(array), @old_image.first_store(array + 1))
}

// Returns which bits are set in this range, counted from its start.
fn offsets_set(bits: [u64], from: Size, to: Size) -> List<Size> {
  claim lists_bits(result, bits, from, to, to)

  var offsets = List<Size>()
  for index in from / 64..min(to.ceil_div(64), bits.size) {
    var rest = bits[index]
    while rest != 0 {
      invariant lists_bits(offsets, bits, from, to, 64 * index + rest.trailing_zeros())

      proof next_bit(rest, bits[index])
      number = 64 * index + rest.trailing_zeros()
      if from <= number < to { offsets.push(number - from) }
      rest &= rest - 1
    }
  }

  offsets
}
