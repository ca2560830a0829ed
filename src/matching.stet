// Decides whether a word or an instruction of the new image says what one of the old image said.
//
// Addresses can't be compared by their bits, since those change whenever something moves. Two that
// match here still have to lead to the same code or data, which is for the walk to find out.
import ./images { Image }
import ./instructions { Instruction, Place, Word }

// What the names that are in both images say about their places. A variable has only one name, so
// one that has kept it needs no entry.
pub type Matcher {
  pub readonly old_image: read Image,
  pub readonly new_image: read Image,
  namesakes: Set<(Place, Place)> = Set(),
  old_kept: Set<Place> = Set(),
  new_kept: Set<Place> = Set(),
}

pub spec fn Matcher.is_of(self, old_image: Image, new_image: Image) -> Bool {
  identical(@old_image, old_image) and identical(@new_image, new_image)
}

pub fn Matcher.new(old_image: Image, new_image: Image) -> Matcher {
  claim result.is_of(old_image, new_image)

  var matcher = Matcher { old_image, new_image }
  for name, old_place in old_image.places {
    new_place = new_image.places.get(name) else continue
    if old_image.is_variable_at(old_place) and new_image.is_variable_at(new_place) { continue }
    matcher.namesakes.add((old_place, new_place))
    matcher.old_kept.add(old_place)
    matcher.new_kept.add(new_place)
  }

  matcher
}

// Returns true if a reference to one thing has become a reference to another, even to a twin of it.
// Where the old name is gone and the new one is new, the thing is taken to have been renamed.
fn Matcher.is_redirected(self, old_place: Place, new_place: Place) -> Bool {
  if (old_place, new_place) is (:array(old_index), :array(new_index)) {
    (was, now) = (@old_image.arrays[old_index], @new_image.arrays[new_index])
    if was.is_variable != now.is_variable { return true }
    if was.is_variable {
      return was.name != now.name
        and (@new_image.places.has(was.name) or @old_image.places.has(now.name))
    }
  }

  not @namesakes.has((old_place, new_place))
    and (@old_kept.has(old_place) or @new_kept.has(new_place))
}

pub fn Matcher.is_same_word(self, old_word: Word, new_word: Word) -> Bool {
  // A number matches itself, and nothing else.
  claim if old_word is :number(_) or new_word is :number(_) { result == (old_word == new_word) }
  claim if result { is_alike(@old_image, old_word, @new_image, new_word) }

  match (old_word, new_word) {
    (:address(from), :address(to)) =>
      (from is :code(_)) == (to is :code(_)) and not @is_redirected(from, to)
    else => old_word == new_word
  }
}

// Returns the offset of the first old instruction that the new code doesn't have in its place.
pub fn Matcher.first_difference(self, old_code: [Instruction], new_code: [Instruction]) -> Size? {
  // Nothing before that offset has changed. The instruction at it has, or else holds an address.
  claim every at in 0..(result else old_code.size) {
    at < new_code.size
      and is_same_but_for_address(@old_image, old_code[at], @new_image, new_code[at])
  }

  claim if result is some(at) {
    at < old_code.size
      and (at >= new_code.size or old_code[at] != new_code[at] or old_code[at].word is :address(_))
  }

  for at, was in old_code {
    now = new_code.get(at) else return at
    if Instruction { ..now, word: was.word } != was or not @is_same_word(was.word, now.word) {
      return at
    }
  }

  none
}

pub spec fn is_same_but_for_address(
  old_image: Image,
  was: Instruction,
  new_image: Image,
  now: Instruction,
) -> Bool {
  was.op == now.op
    and was.a == now.a
    and was.b == now.b
    and was.c == now.c
    and is_alike(old_image, was.word, new_image, now.word)
}

// Whether two words are the same number, addresses of code, of constants or of one variable.
pub spec fn is_alike(old_image: Image, was: Word, new_image: Image, now: Word) -> Bool {
  match was {
    :number(bits) => now == :number(bits)
    :address(:code(_)) => now is :address(:code(_))
    :address(:array(from)) =>
      now is :address(:array(to)) and may_stand_for(old_image, from, new_image, to)
  }
}

// Whether both are constants, or both are variables and either have one name, or the old name is
// gone and the new one is new.
pub spec fn may_stand_for(
  old_image: Image,
  old_index: Int,
  new_image: Image,
  new_index: Int,
) -> Bool {
  was = old_image.arrays.get(old_index) else return false
  now = new_image.arrays.get(new_index) else return false
  is_renamed = not new_image.has_name(was.name) and not old_image.has_name(now.name)
  was.is_variable == now.is_variable and if was.is_variable { was.name == now.name or is_renamed }
}
