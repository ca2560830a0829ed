// Builds the graph, by comparing each pair that the tests' entries lead to.
part of walk

// What's only needed while the graph is built.
type Walker {
  walk: Walk,
  matcher: Matcher,
  allowance: Allowance,
  poll: Poll,
  pair_ids: Map<Pair, u32> = Map(),
}
  claim @matcher.is_of(@walk.old_image, @walk.new_image)
  claim identical(@poll.old_image, @walk.old_image)
  claim every pair, id in @pair_ids { @walk.pairs.get(id) == pair }

pub fn Walk.new(old_image: Image, new_image: Image) -> Walk {
  claim result.is_of(old_image, new_image)

  var walk = settled_walk(old_image, new_image)
  walk.first_disputes = walk.find_first_disputes()
  walk
}

// Walks the images as many times as the poll needs to settle the renamings, which is usually once.
fn settled_walk(old_image: Image, new_image: Image) -> Walk {
  claim result.is_graph_of(old_image, new_image) and result.findings.size == result.pairs.size
  claim result.has_true_disputes()

  var matcher = Matcher(old_image, new_image), poll = Poll(old_image, new_image)
  loop {
    var walker = Walker {
      walk: Walk { old_image, new_image },
      matcher,
      allowance: Allowance(old_image, new_image),
      poll,
    }

    walker.explore()
    matcher = take walker.matcher
    poll = take walker.poll
    var walk = take walker.walk
    walk.disputed = poll.disputed(walk.pairs)
    if not poll.start_again(walk.pairs, walk.disputed) { return walk }
  }
}

// Builds the graph in rounds. Each goes as far as it can, while the poll counts its references to
// variables. The next starts from the words of the renamed variables that the poll accepts.
fn Walker.explore(edit self) {
  spec old_image = (old @walk).old_image
  spec new_image = (old @walk).new_image
  proved require @walk.entries.is_empty() and @walk.findings.is_empty()
  claim @walk.is_graph_of(old_image, new_image) and @walk.findings.size == @walk.pairs.size

  for label in @walk.new_image.tests() {
    old_entry = @walk.old_image.test_entry(label.name) else continue
    id = @pair_id(:code(old_entry), :code(label.address))
    @walk.entries[label.name] = id
  }

  while @poll.has_new_counts() or @walk.findings.size < @walk.pairs.size {
    invariant @walk.is_graph_of(old_image, new_image)

    @compare_new_pairs()
    for id in @poll.end_round(@walk.pairs) {
      (old_index, new_index) = renaming.indexes_of(@walk.pairs[id])

      spec earlier = @walk
      first_link = @walk.links.size
      @compare_array(old_index, new_index)
      @walk.findings[id] = Finding { verdict: :compared, first_link, end_link: @walk.links.size }
      proof findings_stay_true(earlier, @walk)
      prove @walk.is_true(@walk.findings[id], earlier.pairs[id])
    }
  }
}

// Comparing a pair adds those that it leads to, so the list is its own queue.
fn Walker.compare_new_pairs(edit self) {
  spec old_image = (old @walk).old_image
  spec new_image = (old @walk).new_image
  proved require @walk.has_true_entries() and @walk.has_true_findings()
  claim @walk.is_graph_of(old_image, new_image)

  while @walk.findings.size < @walk.pairs.size {
    // Adding pairs and links never spoils what was found for an earlier pair.
    invariant @walk.is_graph_of(old_image, new_image)

    spec earlier = @walk
    first_link = @walk.links.size
    verdict = @compare(@walk.pairs[@walk.findings.size])
    @walk.findings.push(Finding { verdict, first_link, end_link: @walk.links.size })
    proof findings_stay_true(earlier, @walk)
  }
}

fn Walker.pair_id(edit self, old_place: Place, new_place: Place) -> u32 {
  claim @walk.extends(old @walk) and @walk.links == old @walk.links
  claim @walk.pairs.get(result) == Pair { old_place, new_place }

  pair = Pair { old_place, new_place }
  id = @pair_ids.get_or_insert(pair, u32(@walk.pairs.size))
  if id == @walk.pairs.size { @walk.pairs.push(pair) }
  id
}

// Adds the pair's links.
fn Walker.compare(edit self, pair: Pair) -> Verdict {
  claim @walk.extends(old @walk)
  claim @walk.is_true(
    Finding { verdict: result, first_link: old @walk.links.size, end_link: @walk.links.size },
    pair,
  )

  if renaming.variables_of(@walk.old_image, pair) is some((old_index, new_index)) {
    if not renaming.keeps_name(@walk.old_image, @walk.new_image, pair) { return :postponed }

    @compare_array(old_index, new_index)
    return :compared
  }

  if not @allowance.admit(pair.old_place) { return :stopped(:split(pair.old_place)) }

  match (pair.old_place, pair.new_place) {
    (:code(old_start), :code(new_start)) => @compare_block(old_start, new_start)
    (:array(old_index), :array(new_index)) => {
      @allowance.spend(@walk.old_image.arrays[old_index].words.size)
      @compare_array(old_index, new_index)
      :compared
    }
    else => panic("code is only paired with code, and an array with an array")
  }
}

// The new code is read straight on, wherever its own blocks end.
fn Walker.compare_block(edit self, old_start: u32, new_start: u32) -> Verdict {
  spec first_link = (old @walk).links.size
  claim @walk.extends(old @walk)
  claim @walk.is_true(
    Finding { verdict: result, first_link, end_link: @walk.links.size },
    Pair { old_place: :code(old_start), new_place: :code(new_start) },
  )

  old_image = @walk.old_image
  old_end = old_image.block_end(old_image.block_at[old_start])
  old_code = old_image.code[old_start..old_end]
  new_code = @walk.new_image.code[new_start..]
  difference = @matcher.first_difference(old_code, new_code)
  matched = difference else old_code.size
  @allowance.spend(matched)
  for offset, instruction in old_code[..matched] {
    // Each address before `offset` has a link to the pair that it leads to.
    invariant @walk.extends(old @walk)
      and @walk.explains_start(first_link, old_start, new_start, offset)

    spec earlier = @walk
    if instruction.word is :address(_) {
      @add_link(instruction.word, new_code[offset].word, old_image.address_edge(old_start + offset))
    }

    proof start_stays_explained(earlier, @walk, first_link, old_start, new_start, offset)
  }

  if difference is some(offset) {
    return :stopped(:instruction(old_start + u32(offset), new_start + u32(offset)))
  }

  if old_code[old_code.size - 1].op.flow is not :leaves {
    spec earlier = @walk
    id = @pair_id(:code(old_end), :code(new_start + u32(old_code.size)))
    @walk.links.push(:leads_to(id, old_image.onward_edge(old_end - 1)))
    proof start_stays_explained(earlier, @walk, first_link, old_start, new_start, old_code.size)
  }

  :compared
}

// Words that have been added at the end select nothing, since a run that reaches past the end has
// no record.
fn Walker.compare_array(edit self, old_index: u32, new_index: u32) {
  spec first_link = (old @walk).links.size
  claim @walk.extends(old @walk)
  claim explains(@walk.old_image, @walk.new_image, @walk.pairs, @walk.links[first_link..], Pair {
    old_place: :array(old_index),
    new_place: :array(new_index),
  })

  new_words = @walk.new_image.arrays[new_index].words
  old_array = @walk.old_image.arrays[old_index]
  for offset, was in old_array.words {
    invariant @walk.extends(old @walk) and @walk.links.size == first_link + offset

    // Each word before `offset` has a link, which says that it differs or where it leads.
    invariant every at in 0..offset {
      explains_word(
        @walk.old_image,
        @walk.new_image,
        @walk.pairs,
        @walk.links[first_link + at],
        old_index,
        new_index,
        at,
      )
    }

    if new_words.get(offset) is some(now) and @matcher.is_same_word(was, now) {
      @add_link(was, now, @walk.old_image.word_edge(old_index, offset))
    } else {
      @walk.links.push(:differs)
    }
  }
}

// Adds the link for two words that match.
fn Walker.add_link(edit self, was: Word, now: Word, edge: u32?) {
  claim @walk.extends(old @walk) and @walk.links.size == old @walk.links.size + 1
  claim if (was, now) is (:address(old_place), :address(new_place)) {
    @walk.links.last() is some(:leads_to(id, unit))
      and unit == edge
      and @walk.pairs.get(id) == Pair { old_place, new_place }
  }

  if (was, now) is (:address(from), :address(to)) {
    id = @pair_id(from, to)
    @walk.links.push(:leads_to(id, edge))
    if @walk.old_image.is_variable_at(from) { @poll.count(id) }
  } else {
    @walk.links.push(:same)
  }
}

fn Walk.find_first_disputes(self) -> Map<Size, Change> {
  claim @are_first_disputes(result, @pairs.size)

  var found = Map<Size, Change>()
  for id, pair in @pairs {
    if pair.old_place is :code(_) and @links_of(id).any(link => @is_change(link)) {
      found[id] = @disputed_instructions(id)[0]
    }
  }

  found
}
