// Tells a variable that was renamed from a line that was sent to another variable.
//
// Each reference is matched by itself, so under new names one variable can be paired with several.
// Two pairs are *rivals* if they share a variable. That does no harm to a constant, but a run that
// stores by one name and loads by the other would notice. So a pair is a renaming only if it
// *leads*, which is to have more references than each of its rivals.
import ./images { Image }
import ./lockstep { Pair }

// The most references that a variable has with any one partner, and that partner unless it's a tie.
type Lead { count: Int = 0, partner: u32? = none }

fn Lead.challenge(edit self, partner: u32, count: Int) {
  if count > @count { self = Lead { count, partner } } else if count == @count { @partner = none }
}

// Which partner each variable goes with most often, by their indexes in the images.
pub type Poll { old_leads: List<Lead>, new_leads: List<Lead> }

pub fn Poll.new(old_image: Image, new_image: Image) -> Poll {
  Poll {
    old_leads: List.filled(old_image.constants.size, Lead {}),
    new_leads: List.filled(new_image.constants.size, Lead {}),
  }
}

// Notes that a pair's references have risen to this many.
pub fn Poll.raise(edit self, old_index: u32, new_index: u32, count: Int) {
  @old_leads[old_index].challenge(new_index, count)
  @new_leads[new_index].challenge(old_index, count)
}

pub fn Poll.has_lead(self, old_index: u32, new_index: u32) -> Bool {
  @old_leads.get(old_index)?.partner == new_index
    and @new_leads.get(new_index)?.partner == old_index
}

// Returns the indexes in the old image and the new, if it's a pair of variables.
pub fn variables_of(old_image: Image, pair: Pair) -> (u32, u32)? {
  (:constant(old_index), :constant(new_index)) = (pair.old_place, pair.new_place) else return none
  if old_image.constants[old_index].is_variable { (old_index, new_index) } else { none }
}
