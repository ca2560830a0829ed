// Why a test that comes to no difference needn't be run again. If what it touched can be paired off
// with places in the new image, its two runs go in step. The walk is proved to find such pairs.
import bitset { BitSet }
import ./images { Edge, Image, Part }
import ./instructions { Instruction, Op, Place, Word }
import ./matching { is_alike, is_same_but_for_address, may_stand_for }
import ./semantics {
  Action, State, Steps, Stored, Value, cell, covers, ends, next_action, run_touches, state_after,
}

part proofs/pairing

// A block or an array of the old image, and the place that the new image has in its stead.
pub data Pair { old_place: Place, new_place: Place }

// Whether a test runs the same instructions and reads the same words in both images, but for where
// their addresses point, uses the same words of the same variables, which may be renamed but not
// parted or joined, and in both passes or fails as `has_passed` says.
pub spec fn is_unaffected(
  old_image: Image,
  old_entry: Int,
  new_image: Image,
  new_entry: Int,
  has_passed: Bool,
) -> Bool {
  opaque
  any steps: Steps {
    ends(old_image, old_entry, steps.count, has_passed)
      and ends(new_image, new_entry, steps.count, has_passed)
      and every count in 0..steps.count {
        is_same_step(
          old_image,
          state_after(old_image, old_entry, count),
          new_image,
          state_after(new_image, new_entry, count),
        )
      }
      and keeps_variables_apart(old_image, old_entry, new_image, new_entry, steps.count)
  }
}

// Whether two steps use one variable in the new image just when they do in the old.
pub spec fn keeps_variables_apart(
  old_image: Image,
  old_entry: Int,
  new_image: Image,
  new_entry: Int,
  steps: Int,
) -> Bool {
  opaque
  every first in 0..steps {
    every second in 0..steps {
      if variable_used(old_image, old_entry, first) is some(old_index)
          and variable_used(new_image, new_entry, first) is some(new_index) {
        (variable_used(old_image, old_entry, second) == old_index)
          == (variable_used(new_image, new_entry, second) == new_index)
      }
    }
  }
}

// The variable that a run loads from or stores to next, after this many steps.
pub spec fn variable_used(image: Image, entry: Int, steps: Int) -> u32? {
  variable_used_next(image, state_after(image, entry, steps))
}

pub spec fn variable_used_next(image: Image, state: State) -> u32? {
  opaque
  if state.status is not :running { return none }
  match next_action(image, state) {
    :load_word(index, _) | :store_word(index, _) if image.is_variable(index) => index
    else => none
  }
}

pub spec fn is_same_step(old_image: Image, was: State, new_image: Image, now: State) -> Bool {
  opaque
  if was.status is not :running { return now.status == was.status }
  old_instruction = old_image.code.get(was.address) else return false
  new_instruction = new_image.code.get(now.address) else return false
  now.status is :running
    and is_same_but_for_address(old_image, old_instruction, new_image, new_instruction)
    and match (next_action(old_image, was), next_action(new_image, now)) {
      (:load_word(old_index, old_offset), :load_word(new_index, new_offset)) => old_offset
          == new_offset
        and may_stand_for(old_image, old_index, new_image, new_index)
        and old_image.word_at(old_index, old_offset) is some(old_word)
        and new_image.word_at(new_index, new_offset) is some(new_word)
        and if was.stored.has((Int(old_index), Int(old_offset))) {
          now.stored.has((Int(new_index), Int(new_offset)))
        } else {
          not now.stored.has((Int(new_index), Int(new_offset)))
            and is_alike(old_image, old_word, new_image, new_word)
        }
      (:store_word(old_index, old_offset), :store_word(new_index, new_offset)) =>
        old_offset == new_offset and may_stand_for(old_image, old_index, new_image, new_index)
      (:load_word(_, _) | :store_word(_, _), _) | (_, :load_word(_, _) | :store_word(_, _)) => false
      else => true
    }
}

// What a test touched in the old image, and the pairs that were found for it.
pub spec data Pairing { old_image: Image, new_image: Image, touched: BitSet, pairs: List<Pair> }

// Whether the pairs start at these entries, all match, lead to no pair but each other, and have no
// rivals among them.
pub spec fn Pairing.is_complete(self, old_entry: u32, new_entry: u32) -> Bool {
  opaque
  @leads_to(:code(old_entry), :code(new_entry))
    and every pair in @pairs { @matches(pair) }
    and have_no_rivals(@old_image, @pairs)
}

pub spec fn have_no_rivals(old_image: Image, pairs: [Pair]) -> Bool {
  opaque
  every first in pairs {
    every second in pairs { not are_rivals(old_image, first, second) }
  }
}

// Whether two pairs of variables share one of them, and not the other.
pub spec fn are_rivals(old_image: Image, first: Pair, second: Pair) -> Bool {
  is_of_variables(old_image, first)
    and is_of_variables(old_image, second)
    and (first.old_place == second.old_place) != (first.new_place == second.new_place)
}

pub spec fn is_of_variables(old_image: Image, pair: Pair) -> Bool {
  pair.old_place is :array(index) and old_image.is_variable(index) and pair.new_place is :array(_)
}

pub spec fn Pairing.has(self, part: Part) -> Bool { @touched.has(@old_image.unit_of(part)) }

// A block that the test didn't run needs no partner.
pub spec fn Pairing.leads_to(self, old_place: Place, new_place: Place) -> Bool {
  opaque
  @pairs.has(Pair { old_place, new_place })
    or (old_place is :code(address) and not @has(:instruction(address)))
}

pub spec fn Pairing.matches(self, pair: Pair) -> Bool {
  opaque
  match (pair.old_place, pair.new_place) {
    (:code(old_start), :code(new_start)) => {
      old_end = @old_image.end_of_block_at(old_start)
      last = @old_image.code.get(old_end - 1) else return false
      new_end = u32.of(new_start + old_end - old_start)
      old_start < @old_image.code.size
        and every at in Int(old_start)..old_end {
          @instructions_match(at, at - old_start + new_start)
        }
        and if last.op.flow is :continues
            or (last.op.flow is :may_continue and @has(:edge(:onward(old_end - 1)))) {
              new_end is some(next) and @leads_to(:code(old_end), :code(next))
            }
    }
    (:array(old_index), :array(new_index)) => every offset: Size {
      if @old_image.word_at(old_index, offset) is some(was) and @has(:word(old_index, offset)) {
        @new_image.word_at(new_index, offset) is some(now)
          and @words_match(was, now, :by_word(old_index, offset))
      }
    }
      and every offset: Size {
        if @has_stored(old_index, offset) { @new_image.has(:word(new_index, offset)) }
      }
    else => false
  }
}

pub spec fn Pairing.instructions_match(self, old_address: Int, new_address: Int) -> Bool {
  was = @old_image.code.get(old_address) else return false
  now = @new_image.code.get(new_address) else return false
  is_same_but_for_address(@old_image, was, @new_image, now)
    and @words_match(was.word, now.word, :by_instruction(old_address))
}

// An address of code needs no partner unless the test jumped by it.
pub spec fn Pairing.words_match(self, was: Word, now: Word, written_at: Edge) -> Bool {
  is_alike(@old_image, was, @new_image, now)
    and if (was, now) is (:address(from), :address(to)) {
      @leads_to(from, to) or (from is :code(_) and not @has(:edge(written_at)))
    }
}

// Whether this pair has a part of the new image stand for one that the test touched.
pub spec fn Pairing.carries(self, pair: Pair, part: Part) -> Bool {
  match (pair.old_place, pair.new_place) {
    (:code(old_start), :code(new_start)) => {
      new_end = new_start + @old_image.end_of_block_at(old_start) - old_start
      match part {
        :instruction(at) => new_start <= at < new_end
        :edge(:by_instruction(at)) =>
          new_start <= at < new_end and @has(:edge(:by_instruction(at - new_start + old_start)))
        :edge(:onward(at)) =>
          new_start <= at < new_end and @has(:edge(:onward(at - new_start + old_start)))
        else => false
      }
    }
    (:array(old_index), :array(new_index)) => match part {
      :word(index, offset) => index == new_index and @has_read(old_index, offset)
      :store(index, offset) => index == new_index and @has_stored(old_index, offset)
      :edge(:by_word(index, offset)) => index == new_index
        and @has_read(old_index, offset)
        and @has(:edge(:by_word(old_index, offset)))
      else => false
    }
    else => false
  }
}

pub spec fn Pairing.has_read(self, array: Int, offset: Int) -> Bool {
  @old_image.has(:word(array, offset)) and @has(:word(array, offset))
}

pub spec fn Pairing.has_stored(self, variable: Int, offset: Int) -> Bool {
  @old_image.has(:store(variable, offset)) and @has(:store(variable, offset))
}

// Whether the set has each part of the new image that this pair carries.
pub spec fn Pairing.is_carried_to(self, pair: Pair, moved: BitSet) -> Bool {
  every part: Part {
    if @new_image.has(part) and @carries(pair, part) { moved.has(@new_image.unit_of(part)) }
  }
}

// A test whose record is paired off isn't affected, and what the pairs carry is a true record of it
// in the new image.
pub proof fn runs_go_in_step(
  pairing: Pairing,
  old_entry: u32,
  new_entry: u32,
  has_passed: Bool,
  moved: BitSet,
) {
  spec (old_image, new_image) = (pairing.old_image, pairing.new_image)

  require semantics.is_record_of(pairing.touched, has_passed, old_image, old_entry)
  require pairing.is_complete(old_entry, new_entry)

  claim is_unaffected(old_image, old_entry, new_image, new_entry, has_passed)
  claim if every pair in pairing.pairs { pairing.is_carried_to(pair, moved) } {
    semantics.is_record_of(moved, has_passed, new_image, new_entry)
  }

  prove every steps: Steps {
    if ends(old_image, old_entry, steps.count, has_passed)
        and covers(pairing.touched, old_image, old_entry, steps.count) {
      is_unaffected(old_image, old_entry, new_image, new_entry, has_passed)
        and if every pair in pairing.pairs { pairing.is_carried_to(pair, moved) } {
          semantics.is_record_of(moved, has_passed, new_image, new_entry)
        }
    }
  } by {
    stay_alike(pairing, old_entry, new_entry, steps.count)
    variables_stay_apart(pairing, old_entry, new_entry, steps.count)
    prove if every pair in pairing.pairs { pairing.is_carried_to(pair, moved) } {
      covers(moved, new_image, new_entry, steps.count)
    }
  }
}
