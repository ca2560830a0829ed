// Walks two images side by side from each test's entry, and stops each path at its first
// difference.
//
// The result is a graph of *pairs*. A pair is a block or an array of the old image, and the place
// that the new image has in its stead. It links to the pairs that the machine could come to next:
// by falling through, by returning from a call, or by any address that it holds. Following every
// address where it's written covers the jumps and loads that go through a register, since a program
// has no other way to come by one.
//
// An old block can be in several pairs. If a line is added before its label, falling into the block
// comes to that line, and jumping to it doesn't. So it isn't enough that a test ran the block: it
// comes to a pair only by the edges that it took.
//
// A variable is paired as a constant is, but only one of its pairs can be a renaming, as
// renaming.stet explains. A reference that leads to any other is a change, and its words are left
// alone. Storing to one of its words comes to a change only if that word is gone.
//
// This file defines the graph. The parts in walk/ build it, list its changes, search it for a
// change that a test came to, and carry a record over it.
import bitset { BitSet }
import ./allowance { Allowance }
import ./images { Edge, Image, Part }
import ./instructions { Place, Word }
import ./lockstep { Pair, Pairing }
import ./matching { Matcher }
import ./renaming { Poll }
import ./semantics

part walk/building, walk/listing, walk/searching, walk/carrying
part proofs/graph, proofs/retracing, proofs/carrying

pub type Change =
  | instruction(old_address: u32, new_address: u32)
  | word(old_array: u32, new_array: u32, offset: Size)
  | split(old_place: Place)  // the allowance is used up, and it has too many partners

// What a word comes to in the new image. The edge is the old image's. There's none for the address
// of an array, or for a block that always runs on into the next.
type Link = same | differs | leads_to(pair: u32, edge: u32?)

// How far a pair has been compared.
type Verdict =
  | compared
  | stopped(Change)  // at a block's first changed instruction, or before a place that's split
  | postponed        // for variables with different names, until the poll accepts them

// What comparing a pair found. A block has a link for each address before it stopped, and if it
// didn't, then one for the block after it. An array that's compared has a link for each word.
type Finding { verdict: Verdict, first_link: Size, end_link: Size }

pub type Walk {
  pub readonly old_image: read Image,
  pub readonly new_image: read Image,
  entries: Map<Text, u32> = Map(),  // the first pair of each test that's in both images
  pairs: List<Pair> = [],
  findings: List<Finding> = [],  // for each pair
  links: List<Link> = [],
  disputed: BitSet = BitSet.new(),  // the ids of the pairs of variables that aren't a renaming
  // The first of each block's `disputed_instructions`, by its id, if it has any. Finding that takes
  // a pass over the block, so it's done once, and not for each test that ran it.
  first_disputes: Map<Size, Change> = Map(),
}

fn Walk.links_of(self, id: Size) -> [Link] {
  @links[@findings[id].first_link..@findings[id].end_link]
}

// Whether the link's word differs, or its instruction or word now names another variable.
fn Walk.is_change(self, link: Link) -> Bool {
  match link {
    :same => false
    :differs => true
    :leads_to(id, _) => @disputed.has(id)
  }
}

// Returns a block's instructions that lead to a disputed pair. Its links are in the order of its
// addresses, and end early if the comparison stopped.
fn Walk.disputed_instructions(self, id: Size) -> List<Change> {
  claim every change in result { change.is_in_block(@old_image, @pairs[id]) }

  (pair, links) = (@pairs[id], @links_of(id))
  (:code(old_start), :code(new_start)) =
    (pair.old_place, pair.new_place) else panic("code is only paired with code")
  var changes = List<Change>(), done = 0
  for address in old_start..@old_image.block_end(@old_image.block_at[old_start]) {
    if @old_image.code[address].word is not :address(_) { continue }
    link = links.get(done) else break
    if @is_change(link) {
      changes.push(:instruction(address, address - old_start + new_start))
    }

    done += 1
  }

  changes
}

// Whether this is a true record of the image's test of that name.
pub spec fn is_record(image: Image, test_name: Str, touched: BitSet, has_passed: Bool) -> Bool {
  image.test_entry(test_name) is some(entry)
    and semantics.is_record_of(touched, has_passed, image, entry)
}

pub spec fn is_unaffected(
  old_image: Image,
  new_image: Image,
  test_name: Str,
  has_passed: Bool,
) -> Bool {
  old_image.test_entry(test_name) is some(old_entry)
    and new_image.test_entry(test_name) is some(new_entry)
    and lockstep.is_unaffected(old_image, old_entry, new_image, new_entry, has_passed)
}

// The block or the word that the change is in. A constant that's split has no one such word.
pub spec fn Change.unit(self, old_image: Image) -> Int? {
  match self {
    :instruction(address, _) | :split(:code(address)) => old_image.unit_of(:instruction(address))
    :word(index, _, offset) => old_image.unit_of(:word(index, offset))
    :split(:array(_)) => none
  }
}

// The unit for storing to the change's word, if that's in a variable and is gone.
pub spec fn Change.lost_store(self, old_image: Image, new_image: Image) -> Int? {
  :word(old_index, new_index, offset) = self else return none
  if not old_image.has(:store(old_index, offset)) or new_image.has(:word(new_index, offset)) {
    return none
  }

  old_image.unit_of(:store(old_index, offset))
}

pub spec fn Change.is_in(self, old_image: Image, new_image: Image, touched: BitSet) -> Bool {
  (@lost_store(old_image, new_image) is some(store) and touched.has(store))
    or if @unit(old_image) is some(unit) { touched.has(unit) }
}
