// Walks two images side by side from each test's entry, and stops each path at its first
// difference.
//
// The result is a graph of *pairs*. A pair is a block or a constant of the old image, and the place
// that the new image has in its stead. It links to the pairs that the machine could come to next:
// by falling through, by returning from a call, or by any address that it holds. Following every
// address where it's written covers the jumps and loads that go through a register, since a program
// has no other way to come by one.
//
// An old block can be in several pairs. If a line is added before its label, falling into the block
// comes to that line, and jumping to it doesn't. So it isn't enough that a test ran the block: it
// comes to a pair only by the edges that it took.
//
// A variable is paired as a constant is, but only one of its pairs can be a renaming, as
// renaming.stet explains. A reference that leads to any other is a change, and its words are left
// alone. Storing to one of its words comes to a change only if that word is gone.
import bitset { BitSet }
import ./images { Edge, Image, Part }
import ./instructions { Place, Word }
import ./lockstep { Pair, Pairing }
import ./matching { Matcher }
import ./renaming { Poll }
import ./semantics

part proofs/graph, proofs/retracing, proofs/carrying

pub type Change =
  | instruction(old_address: u32, new_address: u32)
  | word(old_constant: u32, new_constant: u32, offset: Size)
  | split(old_place: Place)  // it has many partners, and the walk gave up on this one

// A place usually has one partner, or one for each label that shared it. But repetitive code could
// pair every place with every other. So once the walk has compared this many times what the images
// hold, it calls a place's partners changes after this many. That keeps it linear, and can only
// select more tests. Variables count neither for the limit nor against it, since each is compared
// once, and making room for one mustn't change what's selected. This also limits how often the walk
// starts again to settle the renamings.
const max_passes = 16

// What a word comes to in the new image. The edge is the old image's. There's none for the address
// of a constant, or for a block that always runs on into the next.
type Link = same | differs | leads_to(pair: u32, edge: u32?)

// What comparing a pair found. A block has a link for each address before its change, and with no
// change, then one for the block after it. A constant has a link for each word, unless it's split.
type Finding { change: Change?, first_link: Size, end_link: Size }

pub type Walk {
  pub readonly old_image: read Image,
  pub readonly new_image: read Image,
  entries: Map<Text, u32> = Map(),  // the first pair of each test that's in both images
  pairs: List<Pair> = [],
  findings: List<Finding> = [],  // for each pair
  links: List<Link> = [],
  disputed: BitSet = BitSet.new(),  // the ids of the pairs of variables that aren't a renaming
  // a block's first instruction that leads to one of those
  redirections: Map<Size, Change> = Map(),
}

// What's only needed while the graph is built.
type Walker {
  walk: Walk,
  matcher: Matcher,
  poll: Poll,
  reference_counts: List<Int> = [],  // for each pair, as of the last round
  new_counts: List<Int> = [],        // and what this round adds
  pair_ids: Map<Pair, u32> = Map(),
  partner_counts: Map<Place, Int> = Map(),
  allowance: Int,  // goes down by one for each pair, instruction or word, but not a variable's
}
  claim @matcher.is_of(@walk.old_image, @walk.new_image)
  claim every pair, id in @pair_ids { @walk.pairs.get(id) == pair }

pub fn Walk.new(old_image: Image, new_image: Image) -> Walk {
  claim result.is_of(old_image, new_image)

  var walk = settled_walk(old_image, new_image)
  walk.redirections = walk.find_redirections()
  walk
}

fn Walk.find_redirections(self) -> Map<Size, Change> {
  claim @are_redirections(result, @pairs.size)

  var found = Map<Size, Change>()
  for id, pair in @pairs {
    if pair.old_place is :code(_) and @links_of(id).any(link => @is_change(link)) {
      found[id] = @changed_links(id)[0]
    }
  }

  found
}

// A renamed variable's words can hold addresses, which count for or against other renamings. If
// they overturn one whose own words have been counted, the walk starts again, and bars the pairs
// that lost. A renaming that its own words overturn goes round in circles, and stays disputed.
fn settled_walk(old_image: Image, new_image: Image) -> Walk {
  claim result.is_graph_of(old_image, new_image) and result.findings.size == result.pairs.size
  claim result.has_true_disputes()

  var barred = Set<Pair>(), tried = List<Set<Pair>>()
  loop {
    var walker = Walker {
      walk: Walk { old_image, new_image },
      matcher: Matcher(old_image, new_image),
      poll: Poll(old_image, new_image),
      allowance: max_passes * (old_image.size() + new_image.size()),
    }

    walker.explore(barred)
    walker.walk.disputed = walker.find_disputed()
    disputed = walker.walk.disputed.list()
    is_settled = not disputed.any(id => walker.leads(id) or walker.is_compared(id))
    if is_settled { return take walker.walk }

    tried.push(barred)
    barred = Set.of(disputed.filter(id => not walker.leads(id)).map(id => walker.walk.pairs[id]))
    if tried.has(barred) or tried.size == max_passes { return take walker.walk }
  }
}

// Builds the graph in rounds. Each counts all the references that it can reach, and then compares
// the words of the pairs of variables that have come to lead, at most one for each old variable.
fn Walker.explore(edit self, barred: Set<Pair>) {
  spec old_image = (old @walk).old_image
  spec new_image = (old @walk).new_image
  proved require @walk.entries.is_empty() and @walk.findings.is_empty()
  claim @walk.is_graph_of(old_image, new_image) and @walk.findings.size == @walk.pairs.size

  for label in @walk.new_image.tests() {
    old_entry = @walk.old_image.test_entry(label.name) else continue
    id = @pair_id(:code(old_entry), :code(label.address))
    @walk.entries[label.name] = id
  }

  var renamed = BitSet.new(), counted = 0
  while counted < @walk.links.size or @walk.findings.size < @walk.pairs.size {
    invariant @walk.is_graph_of(old_image, new_image)

    @compare_new_pairs()
    leaders = @count_references(counted)
    counted = @walk.links.size
    for id in leaders {
      (old_index, new_index) = @variables_in(id) else panic("only variables are counted")
      if @is_compared(id) or barred.has(@walk.pairs[id]) or not renamed.add(old_index) { continue }

      spec earlier = @walk
      first_link = @walk.links.size
      @compare_constant(old_index, new_index)
      @walk.findings[id] = Finding { change: none, first_link, end_link: @walk.links.size }
      proof findings_stay_true(earlier, @walk)
      prove @walk.is_true(@walk.findings[id], earlier.pairs[id])
    }
  }
}

// Comparing a pair adds those that it leads to, so the list is its own queue.
fn Walker.compare_new_pairs(edit self) {
  spec old_image = (old @walk).old_image
  spec new_image = (old @walk).new_image
  proved require @walk.has_true_entries() and @walk.has_true_findings()
  claim @walk.is_graph_of(old_image, new_image)

  while @walk.findings.size < @walk.pairs.size {
    // Adding pairs and links never spoils what was found for an earlier pair.
    invariant @walk.is_graph_of(old_image, new_image)

    spec earlier = @walk
    first_link = @walk.links.size
    change = @compare(@walk.pairs[@walk.findings.size])
    @walk.findings.push(Finding { change, first_link, end_link: @walk.links.size })
    proof findings_stay_true(earlier, @walk)
  }
}

// Counts the links from this one on, and returns the pairs of variables that they lead to and that
// are now in the lead.
fn Walker.count_references(edit self, first_link: Size) -> List<u32> {
  claim identical(@walk, old @walk)

  @reference_counts.grow_to(@walk.pairs.size, 0)
  @new_counts.grow_to(@walk.pairs.size, 0)
  var ids = List<u32>()
  for link in @walk.links[first_link..] {
    :leads_to(id, _) = link else continue
    if @new_counts[id] == 0 { ids.push(id) }
    @new_counts[id] += 1
  }

  for id in ids {
    @reference_counts[id] += replace(edit @new_counts[id], 0)
    (old_index, new_index) = @variables_in(id) else continue
    @poll.raise(old_index, new_index, @reference_counts[id])
  }

  ids.filter(id => @leads(id))
}

fn Walker.variables_in(self, id: Size) -> (u32, u32)? {
  renaming.variables_of(@walk.old_image, @walk.pairs[id])
}

fn Walker.leads(self, id: Size) -> Bool {
  @variables_in(id) is some((old_index, new_index)) and @poll.has_lead(old_index, new_index)
}

// For a pair of variables.
fn Walker.is_compared(self, id: Size) -> Bool { @walk.findings[id].change is none }

fn Walker.find_disputed(self) -> BitSet {
  claim settles_rivals(result, @walk.old_image, @walk.pairs)

  var disputed = BitSet.new()
  for id in 0..@walk.pairs.size {
    invariant every other, pair in @walk.pairs {
      if pair.old_place is :code(_) { not disputed.has(other) }
    }

    invariant every done, pair in @walk.pairs[..id] {
      if lockstep.is_of_variables(@walk.old_image, pair) and not disputed.has(done) {
        (pair.old_place, pair.new_place) is (:constant(from), :constant(to))
          and @poll.has_lead(from, to)
      }
    }

    if @variables_in(id) is not none and not (@leads(id) and @is_compared(id)) { disputed.add(id) }
  }

  disputed
}

fn Walker.pair_id(edit self, old_place: Place, new_place: Place) -> u32 {
  claim @walk.extends(old @walk) and @walk.links == old @walk.links
  claim @walk.pairs.get(result) == Pair { old_place, new_place }

  pair = Pair { old_place, new_place }
  id = @pair_ids.get_or_insert(pair, u32(@walk.pairs.size))
  if id == @walk.pairs.size { @walk.pairs.push(pair) }
  id
}

// Adds the pair's links, and returns any change that ends the walk there.
fn Walker.compare(edit self, pair: Pair) -> Change? {
  claim @walk.extends(old @walk)
  claim @walk.is_true(
    Finding { change: result, first_link: old @walk.links.size, end_link: @walk.links.size },
    pair,
  )

  if renaming.variables_of(@walk.old_image, pair) is some((old_index, new_index)) {
    // A new name counts as one partner too many, until it's seen to lead.
    if @walk.old_image.constants[old_index].name != @walk.new_image.constants[new_index].name {
      return :split(pair.old_place)
    }

    @compare_constant(old_index, new_index)
    return none
  }

  @partner_counts.increment(pair.old_place)
  if @allowance <= 0 and @partner_counts[pair.old_place] > max_passes {
    return :split(pair.old_place)
  }

  @allowance -= 1
  match (pair.old_place, pair.new_place) {
    (:code(old_start), :code(new_start)) => @compare_block(old_start, new_start)
    (:constant(old_index), :constant(new_index)) => {
      @allowance -= @walk.old_image.constants[old_index].words.size
      @compare_constant(old_index, new_index)
      none
    }
    else => panic("code is only paired with code, and a constant with a constant")
  }
}

// The new code is read straight on, wherever its own blocks end.
fn Walker.compare_block(edit self, old_start: u32, new_start: u32) -> Change? {
  spec first_link = (old @walk).links.size
  claim @walk.extends(old @walk)
  claim @walk.is_true(
    Finding { change: result, first_link, end_link: @walk.links.size },
    Pair { old_place: :code(old_start), new_place: :code(new_start) },
  )

  old_image = @walk.old_image
  old_end = old_image.block_end(old_image.block_at[old_start])
  old_code = old_image.code[old_start..old_end]
  new_code = @walk.new_image.code[new_start..]
  difference = @matcher.first_difference(old_code, new_code)
  matched = difference else old_code.size
  @allowance -= matched
  for offset, instruction in old_code[..matched] {
    // Each address before `offset` has a link to the pair that it leads to.
    invariant @walk.extends(old @walk)
      and @walk.explains_start(first_link, old_start, new_start, offset)

    spec earlier = @walk
    if instruction.word is :address(_) {
      @add_link(instruction.word, new_code[offset].word, old_image.address_edge(old_start + offset))
    }

    proof start_stays_explained(earlier, @walk, first_link, old_start, new_start, offset)
  }

  if difference is some(offset) {
    return :instruction(old_start + u32(offset), new_start + u32(offset))
  }

  if old_code[old_code.size - 1].op.flow is not :leaves {
    spec earlier = @walk
    id = @pair_id(:code(old_end), :code(new_start + u32(old_code.size)))
    @walk.links.push(:leads_to(id, old_image.onward_edge(old_end - 1)))
    proof start_stays_explained(earlier, @walk, first_link, old_start, new_start, old_code.size)
  }

  none
}

// Words that have been added at the end select nothing, since a run that reaches past the end has
// no record.
fn Walker.compare_constant(edit self, old_index: u32, new_index: u32) {
  spec first_link = (old @walk).links.size
  claim @walk.extends(old @walk)
  claim explains(@walk.old_image, @walk.new_image, @walk.pairs, @walk.links[first_link..], Pair {
    old_place: :constant(old_index),
    new_place: :constant(new_index),
  })

  new_words = @walk.new_image.constants[new_index].words
  old_constant = @walk.old_image.constants[old_index]
  for offset, was in old_constant.words {
    invariant @walk.extends(old @walk) and @walk.links.size == first_link + offset
    invariant every at in 0..offset {
      explains_word(
        @walk.old_image,
        @walk.new_image,
        @walk.pairs,
        @walk.links[first_link + at],
        old_index,
        new_index,
        at,
      )
    }

    if new_words.get(offset) is some(now) and @matcher.is_same_word(was, now) {
      @add_link(was, now, @walk.old_image.word_edge(old_index, offset))
    } else {
      @walk.links.push(:differs)
    }
  }
}

// Adds the link for two words that match.
fn Walker.add_link(edit self, was: Word, now: Word, edge: u32?) {
  claim @walk.extends(old @walk) and @walk.links.size == old @walk.links.size + 1
  claim if (was, now) is (:address(old_place), :address(new_place)) {
    @walk.links.last() is some(:leads_to(id, unit))
      and unit == edge
      and @walk.pairs.get(id) == Pair { old_place, new_place }
  }

  link: Link = match (was, now) {
    (:address(from), :address(to)) => :leads_to(@pair_id(from, to), edge)
    else => :same
  }

  @walk.links.push(link)
}

// Returns every first difference that some test could come to, in the order of the old image, with
// the variables last.
pub fn Walk.changes(self) -> List<Change> {
  var changes = List<Change>(), split = Set<Place>()
  for id in @reachable_pairs() {
    finding = @findings[id]
    changes.append(@changed_links(id))
    if finding.change is some(change) {
      if change is not :split(_) or split.add(@pairs[id].old_place) { changes.push(change) }
    }

    if finding.change is none and @first_added_word(@pairs[id]) is some(added) {
      changes.push(added)
    }
  }

  changes.sort_by(change => @position_of(change))
  changes
}

// Where the change is in the old image.
pub fn Walk.position_of(self, change: Change) -> (Int, u32, Int) {
  match change {
    :instruction(address, _) | :split(:code(address)) => (0, address, 0)
    :word(index, _, offset) => @position_of_word(index, offset)
    :split(:constant(index)) => @position_of_word(index, 0)
  }
}

fn Walk.position_of_word(self, index: u32, offset: Int) -> (Int, u32, Int) {
  (if @old_image.constants[index].is_variable { 2 } else { 1 }, index, offset)
}

// Returns the ids of the pairs that a test could come to without passing a disputed one.
fn Walk.reachable_pairs(self) -> List<u32> {
  var seen = copy @disputed, ids = List<u32>(), done = 0
  for _, id in @entries {
    if seen.add(id) { ids.push(id) }
  }

  while done < ids.size {
    for link in @links_of(ids[done]) {
      if link is :leads_to(id, _) and seen.add(id) { ids.push(id) }
    }

    done += 1
  }

  ids
}

fn Walk.links_of(self, id: Size) -> [Link] {
  @links[@findings[id].first_link..@findings[id].end_link]
}

// Whether the link's word differs, or its instruction or word now names another variable.
fn Walk.is_change(self, link: Link) -> Bool {
  match link {
    :same => false
    :differs => true
    :leads_to(id, _) => @disputed.has(id)
  }
}

// Returns the instruction or the word for each of the pair's links that's a change.
fn Walk.changed_links(self, id: Size) -> List<Change> {
  claim if @pairs[id].old_place is :code(_) {
    every change in result { change.is_in_block(@old_image, @pairs[id]) }
  }

  (pair, links) = (@pairs[id], @links_of(id))
  if not links.any(link => @is_change(link)) { return [] }

  var changes = List<Change>()
  if (pair.old_place, pair.new_place) is (:code(old_start), :code(new_start)) {
    var done = 0
    for address in old_start..@old_image.block_end(@old_image.block_at[old_start]) {
      if @old_image.code[address].word is not :address(_) { continue }
      link = links.get(done) else break
      if @is_change(link) {
        changes.push(:instruction(address, address - old_start + new_start))
      }

      done += 1
    }
  } else {
    for offset, link in links {
      if @is_change(link) { changes.push(word_change(pair, offset)) }
    }
  }

  changes
}

// Only a run that crashed on the old image can come to such a word, so it has no link.
fn Walk.first_added_word(self, pair: Pair) -> Change? {
  (:constant(old_index), :constant(new_index)) = (pair.old_place, pair.new_place) else return none
  size = @old_image.constants[old_index].words.size
  if @new_image.constants[new_index].words.size <= size { return none }
  :word(old_index, new_index, size)
}

// Returns a change that the test came to, or none if it would run just as before on the new image.
// `touched` is from its run on the old image, and the test has to be in both.
pub fn Walk.change_for(self, test_name: Str, touched: BitSet) -> Change? {
  proved require @is_of(@old_image, @new_image)

  // A test that ran a changed instruction or read a changed word is never given none.
  claim if result is none {
    every has_passed: Bool {
      if is_record(@old_image, test_name, touched, has_passed) {
        is_unaffected(@old_image, @new_image, test_name, has_passed)
      }
    }
  }

  claim if result is some(change) { change.is_in(@old_image, @new_image, touched) }

  var seen = BitSet.new()
  change = @retrace(test_name, touched, edit seen)
  proof if change is none { pairing_is_enough(self, test_name, touched, seen, touched) }
  change
}

// Whether this is a true record of the image's test of that name.
pub spec fn is_record(image: Image, test_name: Str, touched: BitSet, has_passed: Bool) -> Bool {
  image.test_entry(test_name) is some(entry)
    and semantics.is_record_of(touched, has_passed, image, entry)
}

pub spec fn is_unaffected(
  old_image: Image,
  new_image: Image,
  test_name: Str,
  has_passed: Bool,
) -> Bool {
  old_image.test_entry(test_name) is some(old_entry)
    and new_image.test_entry(test_name) is some(new_entry)
    and lockstep.is_unaffected(old_image, old_entry, new_image, new_entry, has_passed)
}

// The block or the word that the change is in. A constant that's split has no one such word.
pub spec fn Change.unit(self, old_image: Image) -> Int? {
  match self {
    :instruction(address, _) | :split(:code(address)) => old_image.unit_of(:instruction(address))
    :word(index, _, offset) => old_image.unit_of(:word(index, offset))
    :split(:constant(_)) => none
  }
}

// The unit for storing to the change's word, if that's in a variable and is gone.
pub spec fn Change.lost_store(self, old_image: Image, new_image: Image) -> Int? {
  :word(old_index, new_index, offset) = self else return none
  if not old_image.has(:store(old_index, offset)) or new_image.has(:word(new_index, offset)) {
    return none
  }

  old_image.unit_of(:store(old_index, offset))
}

pub spec fn Change.is_in(self, old_image: Image, new_image: Image, touched: BitSet) -> Bool {
  (@lost_store(old_image, new_image) is some(store) and touched.has(store))
    or if @unit(old_image) is some(unit) { touched.has(unit) }
}

// Returns the units that the test would touch in the new image, or none if it came to a change.
// If it comes to several partners of one old place, each is given all that it did in that place.
pub fn Walk.touched_in_new(self, test_name: Str, touched: BitSet) -> BitSet? {
  proved require @is_of(@old_image, @new_image)

  // A true record is carried to a true record.
  claim if result is some(moved) {
    every has_passed: Bool {
      if is_record(@old_image, test_name, touched, has_passed) {
        is_record(@new_image, test_name, moved, has_passed)
      }
    }
  }

  var seen = BitSet.new(), moved = BitSet.new()
  if @retrace(test_name, touched, edit seen) is not none { return none }

  (bits, ids) = (touched.key(), seen.list())
  for at, id in ids {
    invariant every earlier in 0..at {
      ids[earlier] < @pairs.size and @has_carried(@pairs[ids[earlier]], touched, moved)
    }

    proof if id < @pairs.size { pair_has_same_shape(self, test_name, touched, seen, id) }
    match (@pairs[id].old_place, @pairs[id].new_place) {
      (:code(old_start), :code(new_start)) =>
        @carry_block(old_start, new_start, touched, edit moved)
      (:constant(old_index), :constant(new_index)) =>
        @carry_constant(old_index, new_index, touched, bits, edit moved)
      else => panic("code is only paired with code, and a constant with a constant")
    }
  }

  proof pairing_is_enough(self, test_name, touched, seen, moved)
  moved
}

fn Walk.carry_block(self, old_start: u32, new_start: u32, touched: BitSet, edit moved: BitSet) {
  proved require @has_same_shape(old_start, new_start)
  claim includes(moved, old moved)
  claim @has_carried(
    Pair { old_place: :code(old_start), new_place: :code(new_start) },
    touched,
    moved,
  )

  size = @old_image.block_end(@old_image.block_at[old_start]) - old_start
  blocks = @new_image.block_at[new_start..new_start + size]
  for block in Int(blocks[0])..blocks[size - 1] + 1 {
    invariant includes(moved, old moved)
      and every earlier in Int(blocks[0])..block { moved.has(earlier) }

    moved.add(block)
  }

  // The instructions match, so they have the same edges in the same order.
  (from, to) = (@old_image.first_edge(old_start), @new_image.first_edge(new_start))
  for edge in Int(from)..@old_image.first_edge(old_start + size) {
    invariant every earlier in Int(from)..edge {
      if touched.has(earlier) { moved.has(earlier - from + to) }
    }

    if touched.has(edge) { moved.add(edge - from + to) }
  }

  proof block_is_carried(self, old_start, new_start, touched, moved)
}

fn Walk.carry_constant(
  self,
  old_index: u32,
  new_index: u32,
  touched: BitSet,
  bits: [u64],
  edit moved: BitSet,
) {
  proved require bits == touched.key() and @has_same_edges(old_index, new_index, touched)
  claim includes(moved, old moved)
  claim @has_carried(
    Pair { old_place: :constant(old_index), new_place: :constant(new_index) },
    touched,
    moved,
  )

  (first, offsets) = (@new_image.first_unit(new_index), @words_read(old_index, bits))
  prove every offset: Size {
    offsets.has(offset) == has_read(@old_image, touched, old_index, offset)
  }

  for at, offset in offsets {
    invariant includes(moved, old moved)
    invariant every earlier in 0..at {
      @has_carried_word(old_index, new_index, offsets[earlier], touched, moved)
    }

    moved.add(first + offset)
    if @old_image.word_edge(old_index, offset) is some(edge) and touched.has(edge) {
      moved.add(@new_image.word_edge(new_index, offset) else panic("the words match"))
    }
  }

  spec with_reads = moved
  stored = @words_stored(old_index, bits)
  for at, offset in stored {
    invariant includes(moved, with_reads)
    invariant every earlier in 0..at {
      moved.has(@new_image.unit_of(:store(new_index, stored[earlier])))
    }

    moved.add(@new_image.first_store(new_index) + offset)
  }

  proof constant_is_carried(self, old_index, new_index, touched, moved)
}

// Searches the pairs that the test touched for a change, and adds their ids to `seen`. It goes into
// a call before going past it, so the change is usually the first that the test met.
fn Walk.retrace(self, test_name: Str, touched: BitSet, edit seen: BitSet) -> Change? {
  proved require @is_of(@old_image, @new_image) and every id: Int { not seen.has(id) }
  claim match result {
    some(change) => change.is_in(@old_image, @new_image, touched)
    none => @pairs_off(test_name, touched, seen)
  }

  (entry, bits) = (@entries[test_name], touched.key())
  var pending: List<u32> = [entry]
  loop {
    invariant @is_under_way(Search { touched, seen, pending }, entry)
    invariant @are_undisputed(pending) and every id: Int {
      if seen.has(id) { not @disputed.has(id) }
    }

    spec was = Search { touched, seen, pending }
    id = pending.pop() else break
    pair = @pairs[id]
    is_reached = match pair.old_place {
      :code(start) => touched.has(@old_image.block_at[start])
      :constant(_) => true
    }

    if is_reached and seen.add(id) {
      if @search(id, touched, bits, proof_only(seen), edit pending) is some(change) {
        return change
      }
    }

    proof search_goes_on(self, was, Search { touched, seen, pending }, entry, id)
  }

  proof search_is_complete(self, test_name, Search { touched, seen, pending })
  none
}

// Returns a change that the test met in this pair, or else adds the pairs that it went on to.
fn Walk.search(
  self,
  id: u32,
  touched: BitSet,
  bits: [u64],
  seen: ProofOnly<BitSet>,
  edit pending: List<u32>,
) -> Change? {
  proved require @has_true_findings() and bits == touched.key() and id < @pairs.size
  proved require @are_redirections(@redirections, @pairs.size) and @are_undisputed(pending)
  proved require if @pairs[id].old_place is :code(start) {
    touched.has(@old_image.unit_of(:instruction(start)))
  }

  claim (old pending).is_prefix_of(pending) and @are_undisputed(pending)
  claim match result {
    some(change) => change.is_in(@old_image, @new_image, touched)
    none => @is_searched(Search { touched, seen, pending }, id)
  }

  (pair, finding) = (@pairs[id], @findings[id])
  proof if (pair.old_place, finding.change) is (:code(start), some(:instruction(address, _))) {
    images.block_goes_on(@old_image, start, address)
  }

  proof if (pair.old_place, @redirections.get(id))
      is (:code(start), some(:instruction(address, _))) {
    images.block_goes_on(@old_image, start, address)
  }

  if @redirections.get(id) is some(change) { return change }
  if finding.change is some(change) { return change }

  links = @links[finding.first_link..finding.end_link]
  match pair.old_place {
    :code(_) => for at, link in reverse links {
      invariant every later in at..links.size { is_pending(links[later], touched, pending) }

      if link.followed_in(touched) is some(next) { pending.push(next) }
    }
    :constant(index) => {
      offsets = @words_read(index, bits)
      prove every offset: Size {
        offsets.has(offset) == has_read(@old_image, touched, index, offset)
      }

      for at, offset in offsets {
        invariant every earlier in 0..at {
          links.get(offsets[earlier]) is some(link)
            and link is not :differs
            and is_pending(link, touched, pending)
        }

        if @is_change(links[offset]) { return word_change(pair, offset) }
        if links[offset].followed_in(touched) is some(next) { pending.push(next) }
      }

      if @first_lost_store(pair, proof_only(touched), bits) is some(offset) {
        return word_change(pair, offset)
      }
    }
  }

  none
}

// Returns the offset of the first word that was stored to in the old variable, and that the new one
// lacks.
fn Walk.first_lost_store(self, pair: Pair, touched: ProofOnly<BitSet>, bits: [u64]) -> Size? {
  proved require bits == touched.key()
  claim match result {
    some(offset) => (pair.old_place, pair.new_place) is (:constant(old_index), :constant(new_index))
      and has_stored(@old_image, touched, old_index, offset)
      and not @new_image.has(:word(new_index, offset))
    none => keeps_stores(@old_image, @new_image, touched, pair)
  }

  (:constant(old_index), :constant(new_index)) = (pair.old_place, pair.new_place) else return none
  size = @new_image.constants[new_index].words.size
  if size >= @old_image.constants[old_index].words.size { return none }
  try @words_stored(old_index, bits).first_where(offset => offset >= size)
}

// Returns the pair that the link leads to, unless that's by an edge that the run didn't take.
fn Link.followed_in(self, touched: BitSet) -> u32? {
  :leads_to(pair, edge) = self else return none
  if edge is some(unit) and not touched.has(unit) { none } else { pair }
}

// Returns the offsets that were read in a constant of the old image. `bits` is the record's
// `key()`.
fn Walk.words_read(self, constant: u32, bits: [u64]) -> List<Size> {
  claim every offset: Size {
    result.has(offset)
      == (@old_image.has(:word(constant, offset))
        and has_bit(bits, @old_image.unit_of(:word(constant, offset))))
  }

  offsets_set(bits, @old_image.first_unit(constant), @old_image.first_unit(constant + 1))
}

// The same, for the offsets that were stored to.
fn Walk.words_stored(self, constant: u32, bits: [u64]) -> List<Size> {
  claim every offset: Size {
    result.has(offset)
      == (@old_image.has(:store(constant, offset))
        and has_bit(bits, @old_image.unit_of(:store(constant, offset))))
  }

  if not @old_image.constants[constant].is_variable { return [] }
  offsets_set(bits, @old_image.first_store(constant), @old_image.first_store(constant + 1))
}

// Returns which bits are set in this range, counted from its start.
fn offsets_set(bits: [u64], from: Size, to: Size) -> List<Size> {
  claim lists_bits(result, bits, from, to, to)

  var offsets = List<Size>()
  for index in from / 64..min(to.ceil_div(64), bits.size) {
    var rest = bits[index]
    while rest != 0 {
      invariant lists_bits(offsets, bits, from, to, 64 * index + rest.trailing_zeros())

      proof next_bit(rest, bits[index])
      number = 64 * index + rest.trailing_zeros()
      if from <= number < to { offsets.push(number - from) }
      rest &= rest - 1
    }
  }

  offsets
}

fn word_change(pair: Pair, offset: Size) -> Change {
  (:constant(old_index), :constant(new_index)) =
    (pair.old_place, pair.new_place) else panic("only a constant has a link that differs")
  :word(old_index, new_index, offset)
}
