// Tells a variable that was renamed from one that was parted in two, or joined with another.
//
// Each reference is matched by itself, so under new names one variable can be paired with several.
// Two pairs are *rivals* if they share a variable. That does no harm to a constant, but a run that
// stores by one name and loads by the other would notice. So a pair is a renaming only if it has
// more references than each of its rivals.
import bitset { BitSet }
import ./images { Image }
import ./lockstep { Pair }

// Returns the ids of the pairs that have a rival with at least as many references. Any other pair
// is taken as the renaming.
pub fn find_disputed(old_image: Image, pairs: [Pair], reference_counts: [Int]) -> BitSet {
  var disputed = BitSet.new(), by_old = Map<u32, Size>(), by_new = Map<u32, Size>()
  for id, pair in pairs {
    (old_index, new_index) = variables_of(old_image, pair) else continue
    contend(id, edit by_old.get_or_insert(old_index, id), reference_counts, edit disputed)
    contend(id, edit by_new.get_or_insert(new_index, id), reference_counts, edit disputed)
  }

  disputed
}

// `leader` is a pair of the same variable, with the most references so far.
fn contend(id: Size, edit leader: Size, reference_counts: [Int], edit disputed: BitSet) {
  if id == leader { return }
  if reference_counts[id] <= reference_counts[leader] { disputed.add(id) }
  if reference_counts[id] >= reference_counts[leader] { disputed.add(replace(edit leader, id)) }
}

// Returns the indexes in the old image and the new, if it's a pair of variables.
fn variables_of(old_image: Image, pair: Pair) -> (u32, u32)? {
  (:constant(old_index), :constant(new_index)) = (pair.old_place, pair.new_place) else return none
  if old_image.constants[old_index].is_variable { (old_index, new_index) } else { none }
}
