// The limit on comparing two images.
//
// A place usually has one partner in the new image, or one for each label that shared it. But
// repetitive code could pair every place with every other. So once the walk has used up its
// allowance, a place that already has many partners is given no more, and counts as a change. That
// keeps the walk linear, and can only select more tests.
//
// Variables count neither for the limit nor against it, since each is compared once, and making
// room for one mustn't change what's selected.
import ./images { Image }
import ./instructions { Place }

const max_passes = 16    // over both images, before the allowance is used up
const max_partners = 16  // for one place, after that

pub type Allowance {
  remaining: Int,  // goes down by one for each pair, instruction or word
  partner_counts: Map<Place, Int> = Map(),
}

pub fn Allowance.new(old_image: Image, new_image: Image) -> Allowance {
  Allowance { remaining: max_passes * (cost_of_a_pass(old_image) + cost_of_a_pass(new_image)) }
}

// Counts the instructions, and the words of the constants. An empty constant counts as one.
fn cost_of_a_pass(image: Image) -> Int {
  constant_words = image.arrays.sum(it => if it.is_variable { 0 } else { max(it.words.size, 1) })
  image.code.size + constant_words
}

// Returns whether this block or constant may be compared with one more partner, and pays for the
// pair if so.
pub fn Allowance.admit(edit self, old_place: Place) -> Bool {
  @partner_counts.increment(old_place)
  if @remaining <= 0 and @partner_counts[old_place] > max_partners { return false }

  @remaining -= 1
  true
}

// Pays for comparing this many instructions or words.
pub fn Allowance.spend(edit self, count: Size) { @remaining -= count }
