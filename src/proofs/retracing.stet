// Why a search that meets no change has found a complete pairing.
part of walk

// The pairs that have these ids, with what the test touched.
spec fn Walk.pairing(self, touched: BitSet, ids: BitSet) -> Pairing {
  Pairing {
    old_image: @old_image,
    new_image: @new_image,
    touched,
    pairs: pairs_in(@pairs, ids, @pairs.size),
  }
}

spec fn pairs_in(pairs: [Pair], ids: BitSet, end: Size) -> [Pair] {
  opaque

  decreases end
  claim every id in 0..min(end, pairs.size) {
    if ids.has(id) { result.has(pairs[id]) }
  }

  claim every pair in result {
    any id in 0..min(end, pairs.size) { ids.has(id) and pairs[id] == pair }
  }

  if end == 0 { return [] }
  earlier = pairs_in(pairs, ids, end - 1)
  if end <= pairs.size and ids.has(end - 1) { earlier + [pairs[end - 1]] } else { earlier }
}

// How far a search has got.
spec data Search { touched: BitSet, seen: BitSet, pending: List<u32> }

// Whether the search has been to this pair, will go to it, or has no need to.
spec fn Walk.awaits(self, search: Search, id: u32) -> Bool {
  search.seen.has(id)
    or search.pending.has(id)
    or (@pairs.get(id) is some(pair)
      and pair.old_place is :code(start)
      and not search.touched.has(@old_image.unit_of(:instruction(start))))
}

spec fn Walk.is_followed(self, search: Search, link: Link) -> Bool {
  if link.followed_in(search.touched) is some(next) { @awaits(search, next) }
}

spec fn is_pending(link: Link, touched: BitSet, pending: [u32]) -> Bool {
  if link.followed_in(touched) is some(next) { pending.has(next) }
}

// Whether the pair has no change where the test went, and the search awaits all that it leads to.
spec fn Walk.is_searched(self, search: Search, id: Int) -> Bool {
  opaque
  finding = @findings.get(id) else return false
  pair = @pairs.get(id) else return false
  finding.verdict is :compared
    and keeps_stores(@old_image, @new_image, search.touched, pair)
    and finding.first_link <= finding.end_link <= @links.size
    and every offset, link in @links[finding.first_link..finding.end_link] {
      match pair.old_place {
        :code(_) => @is_followed(search, link)
        :array(index) => if has_read(@old_image, search.touched, index, offset) {
          link is not :differs and @is_followed(search, link)
        }
      }
    }
}

spec fn has_read(image: Image, touched: BitSet, array: Int, offset: Int) -> Bool {
  image.has(:word(array, offset)) and touched.has(image.unit_of(:word(array, offset)))
}

spec fn has_stored(image: Image, touched: BitSet, variable: Int, offset: Int) -> Bool {
  image.has(:store(variable, offset)) and touched.has(image.unit_of(:store(variable, offset)))
}

// Whether a pair's new variable has each word that was stored to in its old one.
spec fn keeps_stores(old_image: Image, new_image: Image, touched: BitSet, pair: Pair) -> Bool {
  opaque
  (:array(old_index), :array(new_index)) = (pair.old_place, pair.new_place) else return true
  every offset: Size {
    if has_stored(old_image, touched, old_index, offset) { new_image.has(:word(new_index, offset)) }
  }
}

spec fn Walk.is_under_way(self, search: Search, entry: u32) -> Bool {
  opaque
  @awaits(search, entry) and every id: Int {
    if search.seen.has(id) { @is_searched(search, id) }
  }
}

// A pass takes the last pair from `pending`, and may add more.
proof fn search_goes_on(walk: Walk, was: Search, now: Search, entry: u32, id: u32) {
  require walk.is_under_way(was, entry), identical(now.touched, was.touched)
  require was.pending.last() == id, was.pending[..was.pending.size - 1].is_prefix_of(now.pending)
  require every other: Int {
    if other != id { now.seen.has(other) == was.seen.has(other) }
  }

  require walk.awaits(now, id),
    was.seen.has(id) or not now.seen.has(id) or walk.is_searched(now, id)
  claim walk.is_under_way(now, entry)

  prove every other: u32 {
    if walk.awaits(was, other) { walk.awaits(now, other) }
  }
}

proof fn link_is_paired(
  walk: Walk,
  search: Search,
  link: Link,
  from: Place,
  to: Place,
  edge: Edge,
) {
  spec pairing = walk.pairing(search.touched, search.seen)

  require search.pending.is_empty(), walk.is_followed(search, link)
  require is_link(walk.old_image, walk.pairs, link, from, to, edge)

  claim pairing.leads_to(from, to)
    or (walk.old_image.has(:edge(edge)) and not pairing.has(:edge(edge)))
}

proof fn searched_pair_matches(walk: Walk, search: Search, id: Int) {
  spec (old_image, new_image, pairing) =
    (walk.old_image, walk.new_image, walk.pairing(search.touched, search.seen))

  require walk.has_true_findings(),
    search.pending.is_empty(),
    0 <= id < walk.pairs.size,
    walk.is_searched(search, id)

  claim pairing.matches(walk.pairs[id])

  (finding, pair) = (walk.findings[id], walk.pairs[id])
  links = walk.links[finding.first_link..finding.end_link]
  prove walk.is_true(finding, pair) and explains(old_image, new_image, walk.pairs, links, pair)
  if (pair.old_place, pair.new_place) is (:code(old_start), :code(new_start)) {
    old_end = old_image.end_of_block_at(old_start)
    prove every at in Int(old_start)..old_end {
      pairing.instructions_match(at, at - old_start + new_start)
    } by {
      prove explains_instruction(
        old_image,
        new_image,
        walk.pairs,
        links,
        at,
        at - old_start + new_start,
      )
      if (old_image.code[at].word, new_image.code[at - old_start + new_start].word)
          is (:address(from), :address(to)) {
        some_link_is_paired(walk, search, links, from, to, :by_instruction(at))
      }
    }

    if old_image.code[old_end - 1].op.flow is not :leaves {
      some_link_is_paired(
        walk,
        search,
        links,
        :code(old_end),
        :code(u32(new_start + old_end - old_start)),
        :onward(old_end - 1),
      )
    }
  } else if (pair.old_place, pair.new_place) is (:array(old_index), :array(new_index)) {
    prove every offset: Size {
      if old_image.word_at(old_index, offset) is some(was)
          and pairing.has(:word(old_index, offset)) {
        new_image.word_at(new_index, offset) is some(now)
          and pairing.words_match(was, now, :by_word(old_index, offset))
      }
    } by {
      if (old_image.word_at(old_index, offset), new_image.word_at(new_index, offset))
          is (some(:address(from)), some(:address(to))) {
        link_is_paired(walk, search, links[offset], from, to, :by_word(old_index, offset))
      }
    }
  }
}

proof fn some_link_is_paired(
  walk: Walk,
  search: Search,
  links: [Link],
  from: Place,
  to: Place,
  edge: Edge,
) {
  spec pairing = walk.pairing(search.touched, search.seen)

  require search.pending.is_empty(), every link in links { walk.is_followed(search, link) }
  require any link in links { is_link(walk.old_image, walk.pairs, link, from, to, edge) }

  claim pairing.leads_to(from, to)
    or (walk.old_image.has(:edge(edge)) and not pairing.has(:edge(edge)))
}

spec fn Walk.pairs_off(self, test_name: Str, touched: BitSet, ids: BitSet) -> Bool {
  @old_image.test_entry(test_name) is some(old_entry)
    and @new_image.test_entry(test_name) is some(new_entry)
    and @pairing(touched, ids).is_complete(old_entry, new_entry)
}

spec fn Walk.are_undisputed(self, ids: [u32]) -> Bool {
  every id in ids { not @disputed.has(id) }
}

proof fn search_is_complete(walk: Walk, test_name: Str, search: Search) {
  require walk.is_of(walk.old_image, walk.new_image), search.pending.is_empty()
  require walk.entries.get(test_name) is some(entry) and walk.is_under_way(search, entry)
  require every id: Int {
    if search.seen.has(id) { not walk.disputed.has(id) }
  }

  claim walk.pairs_off(test_name, search.touched, search.seen)

  prove walk.has_true_entries() and walk.has_true_findings()

  pairing = walk.pairing(search.touched, search.seen)
  prove every id in 0..walk.pairs.size {
    if search.seen.has(id) { pairing.matches(walk.pairs[id]) }
  } by {
    searched_pair_matches(walk, search, id)
  }
}

proof fn pairing_is_enough(
  walk: Walk,
  test_name: Str,
  touched: BitSet,
  ids: BitSet,
  moved: BitSet,
) {
  spec pairing = walk.pairing(touched, ids)

  require walk.pairs_off(test_name, touched, ids)

  claim every has_passed: Bool {
    if is_record(walk.old_image, test_name, touched, has_passed) {
      is_unaffected(walk.old_image, walk.new_image, test_name, has_passed)
        and if every pair in pairing.pairs { pairing.is_carried_to(pair, moved) } {
          is_record(walk.new_image, test_name, moved, has_passed)
        }
    }
  } by {
    if (walk.old_image.test_entry(test_name), walk.new_image.test_entry(test_name))
        is (some(old_entry), some(new_entry)) {
      lockstep.runs_go_in_step(pairing, old_entry, new_entry, has_passed, moved)
    }
  }
}

spec fn has_bit(bits: [u64], number: Int) -> Bool {
  0 <= number < 64 * bits.size and is_set(bits[number / 64], number % 64)
}

spec fn is_set(word: u64, bit: Int) -> Bool { 0 <= bit < 64 and (word >> bit) & 1 == 1 }

// Whether `offsets` lists the bits that are set in a range, as far as `done`.
spec fn lists_bits(offsets: [Size], bits: [u64], from: Int, to: Int, done: Int) -> Bool {
  every offset: Size {
    offsets.has(offset) == (from + offset < min(to, done) and has_bit(bits, from + offset))
  }
}

// Whether `rest` is the word with none, some or all of its lowest bits cleared.
spec fn is_top_of(rest: u64, word: u64) -> Bool { rest == word & (rest | (u64(0) -% rest)) }

proof fn next_bit(rest: u64, word: u64) {
  require rest != 0, is_top_of(rest, word)

  spec (lowest, next) = (rest.trailing_zeros(), rest & (rest - 1))
  claim is_top_of(next, word) by bits
  claim lowest < next.trailing_zeros() by bits
  claim every bit in 0..64 {
    if lowest <= bit < next.trailing_zeros() { is_set(word, bit) == (bit == lowest) }
  } by {
    no_bit_between(rest, word, bit)
  }
}

proof fn no_bit_between(rest: u64, word: u64, bit: Int) {
  require rest != 0, is_top_of(rest, word), 0 <= bit < 64
  claim if rest.trailing_zeros() <= bit < (rest & (rest - 1)).trailing_zeros() {
    is_set(word, bit) == (bit == rest.trailing_zeros())
  } by bits
}
