// Lists the changes in the graph for `diff`, which has no records to go by.
part of walk

// In the order that they're listed.
type Section = code | constants | variables

// Where a change is in the old image. `index` is that of an instruction or an array.
pub type Position { section_number: Int, index: u32, offset: Size }

Position is Ordered

fn Position.new(section: Section, index: u32, offset: Size) -> Position {
  Position { section_number: Int(section), index, offset }
}

// Returns every first difference that some test could come to, in the order of the old image, with
// the variables last.
pub fn Walk.changes(self) -> List<Change> {
  var changes = List<Change>(), split = Set<Place>()
  for id in @reachable_pairs() {
    if @first_disputes.has(id) { changes.append(@disputed_instructions(id)) }

    match @findings[id].verdict {
      :compared => if (@pairs[id].old_place, @pairs[id].new_place) is (:array(from), :array(to)) {
        @list_words(from, to, @links_of(id), edit changes)
      }
      :stopped(:split(place)) => if split.add(place) { changes.push(:split(place)) }
      :stopped(change) => changes.push(change)
      :postponed => panic("variables that were never accepted are disputed")
    }
  }

  changes.sort_by(change => @position_of(change))
  changes
}

pub fn Walk.position_of(self, change: Change) -> Position {
  match change {
    :instruction(address, _) | :split(:code(address)) => Position(:code, address, 0)
    :word(index, _, offset) => Position(@section_of(index), index, offset)
    :split(:array(index)) => Position(@section_of(index), index, 0)
  }
}

fn Walk.section_of(self, index: u32) -> Section {
  if @old_image.arrays[index].is_variable { :variables } else { :constants }
}

// Returns the ids of the pairs that a test could come to without passing a disputed one.
fn Walk.reachable_pairs(self) -> List<u32> {
  var seen = copy @disputed, ids = List<u32>(), done = 0
  for _, id in @entries {
    if seen.add(id) { ids.push(id) }
  }

  while done < ids.size {
    for link in @links_of(ids[done]) {
      if link is :leads_to(id, _) and seen.add(id) { ids.push(id) }
    }

    done += 1
  }

  ids
}

// Adds the words that differ or name a disputed variable, and then the first that's been added.
// Only a run that crashed on the old image can come to that one, so it has no link.
fn Walk.list_words(
  self,
  old_index: u32,
  new_index: u32,
  links: [Link],
  edit changes: List<Change>,
) {
  for offset, link in links {
    if @is_change(link) { changes.push(:word(old_index, new_index, offset)) }
  }

  size = @old_image.arrays[old_index].words.size
  if @new_image.arrays[new_index].words.size > size {
    changes.push(:word(old_index, new_index, size))
  }
}
