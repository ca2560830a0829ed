// The rule that tells a variable that was renamed from a line that was sent to another variable.
//
// The walk matches each reference by itself, so under new names one variable can be paired with
// several. Two pairs are *rivals* if they share a variable. That does no harm to a constant, but a
// run that stores by one name and loads by the other would notice. So a pair is a renaming only if
// it *leads*, which is to have more references than each of its rivals. Any other pair of variables
// is *disputed*, and a reference to it is a change.
//
// A variable's words can hold references too, but they count only if it's a renaming. So the count
// goes in rounds. Each counts the references that the walk has reached, and *accepts* the pairs
// that have come to lead. The walk then compares their words, which gives the next round.
//
// A later round can take the lead from a pair whose words have been counted. The walk then makes
// another *attempt*, from the start, in which the pairs that lost can't be accepted.
import bitset { BitSet }
import ./images { Image }
import ./lockstep { Pair }

// After this many, a renaming that's still in doubt stays disputed.
const max_attempts = 16

// How a pair of variables stands when an attempt ends. Only a renaming isn't disputed.
type Standing =
  | renaming  // or a variable that kept its name
  | outvoted
  | overturned  // its words were counted, and shouldn't have been
  | held_back   // its words weren't counted, and should have been

table standing_of(leads: Bool, is_accepted: Bool) -> Standing {
  true  | true  => :renaming
  false | false => :outvoted
  false | true  => :overturned
  true  | false => :held_back
}

// The most references that a variable has with any one partner, and that partner unless it's a tie.
type Lead { count: Int = 0, partner: u32? = none }

fn Lead.challenge(edit self, partner: u32, count: Int) {
  if count > @count { self = Lead { count, partner } } else if count == @count { @partner = none }
}

// How many references a pair has, and whether this round has added any.
type Count { references: Int = 0, has_risen: Bool = false }

// The count for one attempt. A variable is known by its index in its image, and a pair by its id,
// which is its position among the walk's pairs.
pub type Poll {
  pub readonly old_image: read Image,
  new_image: read Image,
  counts: List<Count> = [],  // for each pair
  risen: List<u32> = [],     // the pairs whose counts have risen in this round
  old_leads: List<Lead>,
  new_leads: List<Lead>,
  accepted: List<u32?>,  // each old variable's partner, which can't change within an attempt
  // The pairs that each attempt couldn't accept, ending with this one's.
  exclusions: List<Set<Pair>> = [Set()],
}

pub fn Poll.new(old_image: Image, new_image: Image) -> Poll {
  Poll {
    old_image,
    new_image,
    old_leads: List.filled(old_image.arrays.size, Lead {}),
    new_leads: List.filled(new_image.arrays.size, Lead {}),
    accepted: List.filled(old_image.arrays.size, none),
  }
}

// Counts a reference to the pair of variables that has this id.
pub fn Poll.count(edit self, id: u32) {
  if id >= @counts.size { @counts.grow_to(id + 1, Count {}) }

  edit count = @counts[id]
  if not count.has_risen { @risen.push(id) }
  count = Count { references: count.references + 1, has_risen: true }
}

pub fn Poll.has_new_counts(self) -> Bool { not @risen.is_empty() }

// Accepts the pairs that have come to lead, and returns those whose words the walk now has to
// compare.
pub fn Poll.end_round(edit self, pairs: [Pair]) -> List<u32> {
  var ids = @risen.take()
  for id in ids {
    @counts[id].has_risen = false
    (old_index, new_index) = indexes_of(pairs[id])
    @old_leads[old_index].challenge(new_index, @counts[id].references)
    @new_leads[new_index].challenge(old_index, @counts[id].references)
  }

  ids.retain(id => @accept(pairs[id]) and not keeps_name(@old_image, @new_image, pairs[id]))
  ids
}

// Returns false if the pair doesn't lead, is excluded, or its old variable already has a partner.
fn Poll.accept(edit self, pair: Pair) -> Bool {
  (old_index, new_index) = indexes_of(pair)
  if not @leads(old_index, new_index) or @accepted[old_index] is not none { return false }
  if @exclusions[@exclusions.size - 1].has(pair) { return false }

  @accepted[old_index] = new_index
  true
}

fn Poll.leads(self, old_index: u32, new_index: u32) -> Bool {
  @old_leads.get(old_index)?.partner == new_index
    and @new_leads.get(new_index)?.partner == old_index
}

// Returns none unless it's a pair of variables.
fn Poll.standing(self, pair: Pair) -> Standing? {
  (old_index, new_index) = try variables_of(@old_image, pair)
  standing_of(@leads(old_index, new_index), @accepted[old_index] == new_index)
}

// Returns the ids of the pairs of variables that aren't a renaming.
pub fn Poll.disputed(self, pairs: [Pair]) -> BitSet {
  claim settles_rivals(result, @old_image, pairs)

  var disputed = BitSet.new()
  for id in 0..pairs.size {
    invariant every other, pair in pairs {
      if pair.old_place is :code(_) { not disputed.has(other) }
    }

    invariant every done, pair in pairs[..id] {
      if lockstep.is_of_variables(@old_image, pair) and not disputed.has(done) {
        (pair.old_place, pair.new_place) is (:array(from), :array(to)) and @leads(from, to)
      }
    }

    if @standing(pairs[id]) is some(standing) and standing is not :renaming { disputed.add(id) }
  }

  disputed
}

// Returns true, and clears the count, if another attempt is needed. A renaming that its own words
// overturn would go round in circles, so the same pairs are never excluded twice.
pub fn Poll.start_again(edit self, pairs: [Pair], disputed: BitSet) -> Bool {
  claim identical(@old_image, old @old_image)

  ids = disputed.list()
  if ids.all(id => @standing(pairs[id]) is some(:outvoted)) { return false }

  losers = Set.of(ids.map(id => pairs[id]).filter(pair => @standing(pair) is not some(:held_back)))
  if @exclusions.has(losers) or @exclusions.size == max_attempts { return false }

  @exclusions.push(losers)
  exclusions = @exclusions.take()
  self = Poll { ..Poll(@old_image, @new_image), exclusions }
  true
}

// Returns the indexes in the old image and the new, if it's a pair of variables.
pub fn variables_of(old_image: Image, pair: Pair) -> (u32, u32)? {
  (:array(old_index), :array(new_index)) = (pair.old_place, pair.new_place) else return none
  if old_image.arrays[old_index].is_variable { (old_index, new_index) } else { none }
}

pub fn indexes_of(variables: Pair) -> (u32, u32) {
  (:array(old_index), :array(new_index)) =
    (variables.old_place, variables.new_place) else panic("only variables are counted")
  (old_index, new_index)
}

// Such a pair can have no rivals, so the walk compares its words without waiting for the count.
pub fn keeps_name(old_image: Image, new_image: Image, variables: Pair) -> Bool {
  (old_index, new_index) = indexes_of(variables)
  old_image.arrays[old_index].name == new_image.arrays[new_index].name
}

// Whether no code is disputed, and at least one of any two rivals is.
pub spec fn settles_rivals(disputed: BitSet, old_image: Image, pairs: [Pair]) -> Bool {
  opaque
  every id, pair in pairs {
    if pair.old_place is :code(_) { not disputed.has(id) }
  }
    and every first in 0..pairs.size {
      every second in 0..pairs.size {
        if lockstep.are_rivals(old_image, pairs[first], pairs[second]) {
          disputed.has(first) or disputed.has(second)
        }
      }
    }
}
