// What the graph says about the two images.
part of walk

pub spec fn Walk.is_of(self, old_image: Image, new_image: Image) -> Bool {
  opaque
  @is_graph_of(old_image, new_image)
    and @findings.size == @pairs.size
    and @has_true_disputes()
    and @are_first_disputes(@first_disputes, @pairs.size)
}

spec fn Walk.is_graph_of(self, old_image: Image, new_image: Image) -> Bool {
  identical(@old_image, old_image)
    and identical(@new_image, new_image)
    and @has_true_entries()
    and @has_true_findings()
}

spec fn Walk.has_true_disputes(self) -> Bool {
  renaming.settles_rivals(@disputed, @old_image, @pairs)
}

// Whether these have an instruction of each block that leads to a disputed pair, as far as `end`.
spec fn Walk.are_first_disputes(self, found: Map<Size, Change>, end: Int) -> Bool {
  every id, change in found {
    @pairs.get(id) is some(pair) and change.is_in_block(@old_image, pair)
  }
    and every id in 0..end {
      if @pairs.get(id) is some(pair) and pair.old_place is :code(_) and not found.has(id) {
        @findings.get(id) is some(finding) and has_no_disputed_link(@links, finding, @disputed)
      }
    }
}

spec fn has_no_disputed_link(links: [Link], finding: Finding, disputed: BitSet) -> Bool {
  finding.first_link <= finding.end_link <= links.size
    and every link in links[finding.first_link..finding.end_link] {
      if link is :leads_to(id, _) { not disputed.has(id) }
    }
}

spec fn Change.is_in_block(self, old_image: Image, pair: Pair) -> Bool {
  self is :instruction(address, _)
    and pair.old_place is :code(start)
    and start < old_image.code.size
    and start <= address < old_image.end_of_block_at(start)
}

spec fn Walk.has_true_entries(self) -> Bool {
  every name, id in @entries {
    @old_image.test_entry(name) is some(old_entry)
      and @new_image.test_entry(name) is some(new_entry)
      and @pairs.get(id) == Pair { old_place: :code(old_entry), new_place: :code(new_entry) }
  }
}

spec fn Walk.has_true_findings(self) -> Bool {
  @findings.size <= @pairs.size and every id, finding in @findings { @is_true(finding, @pairs[id]) }
}

spec fn Walk.is_true(self, finding: Finding, pair: Pair) -> Bool {
  opaque
  finding.first_link <= finding.end_link <= @links.size and match finding.verdict {
    :compared =>
      explains(@old_image, @new_image, @pairs, @links[finding.first_link..finding.end_link], pair)
    :stopped(:instruction(address, _)) => pair.old_place is :code(start)
      and start < @old_image.code.size
      and start <= address < @old_image.end_of_block_at(start)
    :stopped(:split(place)) => place == pair.old_place
    :stopped(:word(_, _, _)) => false
    :postponed => true
  }
}

// Whether a pair's places match, and these links have all that they lead to.
spec fn explains(
  old_image: Image,
  new_image: Image,
  pairs: [Pair],
  links: [Link],
  pair: Pair,
) -> Bool {
  opaque
  match (pair.old_place, pair.new_place) {
    (:code(old_start), :code(new_start)) => {
      old_end = old_image.end_of_block_at(old_start)
      last = old_image.code.get(old_end - 1) else return false
      old_start < old_image.code.size
        and every at in Int(old_start)..old_end {
          explains_instruction(old_image, new_image, pairs, links, at, at - old_start + new_start)
        }
        and if last.op.flow is not :leaves {
          u32.of(new_start + old_end - old_start) is some(next) and any link in links {
            is_link(old_image, pairs, link, :code(old_end), :code(next), :onward(old_end - 1))
          }
        }
    }
    (:array(old_index), :array(new_index)) => old_image.arrays.get(old_index) is some(array)
      and links.size == array.words.size
      and every offset, link in links {
        explains_word(old_image, new_image, pairs, link, old_index, new_index, offset)
      }
    else => false
  }
}

spec fn explains_instruction(
  old_image: Image,
  new_image: Image,
  pairs: [Pair],
  links: [Link],
  old_address: Int,
  new_address: Int,
) -> Bool {
  opaque
  was = old_image.code.get(old_address) else return false
  now = new_image.code.get(new_address) else return false
  matching.is_same_but_for_address(old_image, was, new_image, now)
    and if (was.word, now.word) is (:address(from), :address(to)) {
      any link in links {
        is_link(old_image, pairs, link, from, to, :by_instruction(old_address))
      }
    }
}

spec fn explains_word(
  old_image: Image,
  new_image: Image,
  pairs: [Pair],
  link: Link,
  old_index: Int,
  new_index: Int,
  offset: Int,
) -> Bool {
  if link is :differs { return true }
  was = old_image.word_at(old_index, offset) else return false
  now = new_image.word_at(new_index, offset) else return false
  matching.is_alike(old_image, was, new_image, now)
    and if (was, now) is (:address(from), :address(to)) {
      is_link(old_image, pairs, link, from, to, :by_word(old_index, offset))
    }
}

spec fn is_link(
  old_image: Image,
  pairs: [Pair],
  link: Link,
  from: Place,
  to: Place,
  edge: Edge,
) -> Bool {
  link is :leads_to(id, unit)
    and pairs.get(id) == Pair { old_place: from, new_place: to }
    and old_image.is_unit_of(edge, unit)
}

// Whether pairs and links have been added, and nothing else has changed.
spec fn Walk.extends(self, earlier: Walk) -> Bool {
  identical(self, Walk { ..earlier, pairs: @pairs, links: @links })
    and earlier.pairs.is_prefix_of(@pairs)
    and earlier.links.is_prefix_of(@links)
}

// Whether the links from `first_link` on explain the first `size` instructions of a block.
spec fn Walk.explains_start(
  self,
  first_link: Int,
  old_start: u32,
  new_start: u32,
  size: Int,
) -> Bool {
  0 <= first_link <= @links.size and every at in Int(old_start)..old_start + size {
    explains_instruction(
      @old_image,
      @new_image,
      @pairs,
      @links[first_link..],
      at,
      at - old_start + new_start,
    )
  }
}

proof fn start_stays_explained(
  earlier: Walk,
  walk: Walk,
  first_link: Int,
  old_start: u32,
  new_start: u32,
  size: Int,
) {
  require walk.extends(earlier), earlier.explains_start(first_link, old_start, new_start, size)
  claim walk.explains_start(first_link, old_start, new_start, size)
}

proof fn stays_explained(
  old_image: Image,
  new_image: Image,
  pairs: [Pair],
  more: [Pair],
  links: [Link],
  pair: Pair,
) {
  require pairs.is_prefix_of(more), explains(old_image, new_image, pairs, links, pair)
  claim explains(old_image, new_image, more, links, pair)
}

proof fn findings_stay_true(earlier: Walk, walk: Walk) {
  require earlier.has_true_findings(),
    earlier.pairs.is_prefix_of(walk.pairs),
    earlier.links.is_prefix_of(walk.links)
  require identical(walk.old_image, earlier.old_image), identical(walk.new_image, earlier.new_image)
  claim every id, finding in earlier.findings { walk.is_true(finding, walk.pairs[id]) }

  prove every id, finding in earlier.findings { walk.is_true(finding, walk.pairs[id]) } by {
    if finding.verdict is :compared {
      links = earlier.links[finding.first_link..finding.end_link]
      stays_explained(
        walk.old_image,
        walk.new_image,
        earlier.pairs,
        walk.pairs,
        links,
        earlier.pairs[id],
      )
    }
  }
}
