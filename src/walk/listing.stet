// Lists the changes in the graph for `diff`, which has no records to go by.
part of walk

// Returns every first difference that some test could come to, in the order of the old image, with
// the variables last.
pub fn Walk.changes(self) -> List<Change> {
  var changes = List<Change>(), split = Set<Place>()
  for id in @reachable_pairs() {
    changes.append(@changed_links(id))
    match @findings[id].verdict {
      :compared => if @first_added_word(@pairs[id]) is some(added) { changes.push(added) }
      :stopped(:split(place)) => if split.add(place) { changes.push(:split(place)) }
      :stopped(change) => changes.push(change)
      :postponed => panic("variables that were never accepted are disputed")
    }
  }

  changes.sort_by(change => @position_of(change))
  changes
}

// Where the change is in the old image.
pub fn Walk.position_of(self, change: Change) -> (Int, u32, Int) {
  match change {
    :instruction(address, _) | :split(:code(address)) => (0, address, 0)
    :word(index, _, offset) => @position_of_word(index, offset)
    :split(:constant(index)) => @position_of_word(index, 0)
  }
}

fn Walk.position_of_word(self, index: u32, offset: Int) -> (Int, u32, Int) {
  (if @old_image.constants[index].is_variable { 2 } else { 1 }, index, offset)
}

// Returns the ids of the pairs that a test could come to without passing a disputed one.
fn Walk.reachable_pairs(self) -> List<u32> {
  var seen = copy @disputed, ids = List<u32>(), done = 0
  for _, id in @entries {
    if seen.add(id) { ids.push(id) }
  }

  while done < ids.size {
    for link in @links_of(ids[done]) {
      if link is :leads_to(id, _) and seen.add(id) { ids.push(id) }
    }

    done += 1
  }

  ids
}

// Returns the instruction or the word for each of the pair's links that's a change.
fn Walk.changed_links(self, id: Size) -> List<Change> {
  claim if @pairs[id].old_place is :code(_) {
    every change in result { change.is_in_block(@old_image, @pairs[id]) }
  }

  (pair, links) = (@pairs[id], @links_of(id))
  if not links.any(link => @is_change(link)) { return [] }

  var changes = List<Change>()
  if (pair.old_place, pair.new_place) is (:code(old_start), :code(new_start)) {
    var done = 0
    for address in old_start..@old_image.block_end(@old_image.block_at[old_start]) {
      if @old_image.code[address].word is not :address(_) { continue }
      link = links.get(done) else break
      if @is_change(link) {
        changes.push(:instruction(address, address - old_start + new_start))
      }

      done += 1
    }
  } else {
    for offset, link in links {
      if @is_change(link) { changes.push(word_change(pair, offset)) }
    }
  }

  changes
}

// Only a run that crashed on the old image can come to such a word, so it has no link.
fn Walk.first_added_word(self, pair: Pair) -> Change? {
  (:constant(old_index), :constant(new_index)) = (pair.old_place, pair.new_place) else return none
  size = @old_image.constants[old_index].words.size
  if @new_image.constants[new_index].words.size <= size { return none }
  :word(old_index, new_index, size)
}
