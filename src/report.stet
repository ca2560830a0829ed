// Puts into words what `record`, `show`, `select` and `diff` print.
import bitset { BitSet }
import ./histories { History }
import ./images { Array, Image, Label }
import ./instructions { Instruction, Place, Word }
import ./machine { Outcome }
import ./selection { Reason, Selected }
import ./walk { Change, Walk }

pub data Tally { text: Text = "", failures: Size = 0 }

// Returns a line for each of these tests that has just run or is known to fail, and the totals.
// Each has to have an outcome or a record.
pub fn tally(history: History, tests: [Label], outcomes: Map<Text, Outcome>) -> Tally {
  var text = "", failures: Size = 0
  for label in tests {
    if outcomes.get(label.name) is some(outcome) {
      text.add("{label.name}: {outcome_text(history.image, outcome)}\n")
      if outcome is not :passed { failures += 1 }
    } else if not history.records[label.name].has_passed {
      text.add("{label.name}: failed on its last run, and nothing that it touched has changed\n")
      failures += 1
    }
  }

  text.add("ran {outcomes.size} of {counted(tests.size, "test")}, {failures} failing\n")
  Tally { text, failures }
}

fn outcome_text(image: Image, outcome: Outcome) -> Text {
  match outcome {
    :passed => "passed"
    :failed(address, found, expected) =>
      "failed at {location(image, address)}: expected {value(expected)}, but found {value(found)}"
    :crashed(address, crash) => "crashed at {location(image, address)}: {crash.message}"
    :out_of_steps => "didn't end within --max-steps"
  }
}

// There are no commas in the number, since scripts read it.
fn counted(count: Int, noun: Str) -> Text {
  if count == 1 { "1 {noun}" } else { "{count} {noun}s" }
}

fn value(number: u32?) -> Text {
  if number is some(known) { "{known}" } else { "an address" }
}

// Returns a line for each block, and one for each run of words in a constant, and then in a
// variable.
pub fn touched_text(image: Image, touched: BitSet) -> Text {
  var text = ""
  touched.each_in(0, image.block_count(), block => {
    start = image.block_start(block)
    size = Int(image.block_end(block) - start)
    text.add("ran {location(image, start)} ({counted(size, "instruction")})\n")
  })

  for index, constant in image.arrays {
    if constant.is_variable { continue }
    add_words(edit text, "read", constant, image.first_unit(index), touched)
  }

  for index, variable in image.arrays {
    if not variable.is_variable { continue }
    add_words(edit text, "read", variable, image.first_unit(index), touched)
    add_words(edit text, "wrote", variable, image.first_store(index), touched)
  }

  text
}

// Adds a line for each run of the words that were touched. Their units start at `first`.
fn add_words(edit text: Text, verb: Str, array: Array, first: Size, touched: BitSet) {
  var offset = 0
  while offset < array.words.size {
    start = offset
    while offset < array.words.size and touched.has(first + offset) { offset += 1 }
    if offset > start {
      text.add("{verb} {words_text(array.name, start, offset - 1)}\n")
    }

    offset += 1
  }
}

fn words_text(name: Str, first: Int, last: Int) -> Text {
  if first == last { "{name}[{first}]" } else { "{name}[{first} to {last}]" }
}

// Returns a line for each selected test, with why it was.
pub fn reasons_text(old_image: Image, new_image: Image, selected: [Selected]) -> Text {
  var text = "", wording = Wording { old_image, new_image }
  for chosen in selected {
    text.add("{chosen.name}: {wording.reason_text(chosen.reason)}\n")
  }

  text
}

pub fn names_text(selected: [Selected]) -> Text {
  var text = ""
  for chosen in selected { text.add("{chosen.name}\n") }
  text
}

// Being left out doesn't mean that a test passes, so this says how many of those don't.
pub fn selection_summary(history: History, new_image: Image, selected: [Selected]) -> Text {
  tests = new_image.tests()
  names = Set.of(selected.map(chosen => chosen.name))
  failures =
    tests.count(label => not names.has(label.name) and not history.records[label.name].has_passed)
  summary = "selected {selected.size} of {counted(tests.size, "test")}"
  if failures == 0 {
    summary
  } else {
    "{summary}, and left out {failures} that would fail as before"
  }
}

// Returns the first differences between two images, each line once, and then the tests that came
// and went.
pub fn diff_text(old_image: Image, new_image: Image) -> Text {
  walk = Walk(old_image, new_image)
  var text = "", wording = Wording { old_image, new_image }
  for changes in walk.changes().chunks_by(change => walk.position_of(change)) {
    // A line starts with its position, so only changes in copies of one thing can read alike.
    var lines = changes.map(change => wording.change_text(change))
    if lines.size > 1 { lines = Set.of(lines).keys() }
    for line in lines { text.add("{line}\n") }
  }

  for label in old_image.tests() {
    if new_image.test_entry(label.name) is none { text.add("test {label.name} is gone\n") }
  }

  for label in new_image.tests() {
    if old_image.test_entry(label.name) is none { text.add("test {label.name} is new\n") }
  }

  text
}

// Puts the changes between two images into words. Any number of labels can share an address, so
// those at one are looked up only once, when a change first needs them.
type Wording {
  old_image: read Image,
  new_image: read Image,
  indexed: Set<Int> = Set(),               // addresses in the new image
  names: Map<(Place, Int), Text> = Map(),  // the last label with this old place and new address
}

fn Wording.reason_text(edit self, reason: Reason) -> Text {
  match reason {
    :no_recorded_run => "no recorded run"
    :touched(change) => @change_text(change)
  }
}

// The change is placed by its name in the old image.
fn Wording.change_text(edit self, change: Change) -> Text {
  (old_image, new_image) = (@old_image, @new_image)
  match change {
    :instruction(old_address, new_address) => {
      (before, after) = (old_image.code[old_address], new_image.code[new_address])
      (was, now) = (instruction_text(old_image, before), instruction_text(new_image, after))
      place = @change_location(old_address, new_address)
      line: Text = "{place} was `{was}` and is now `{now}`"
      if was != now { return line }
      line + kinds_text(
        operand_text(old_image, before),
        operand_kind(old_image, before),
        operand_kind(new_image, after),
      )
    }
    :word(old_index, new_index, offset) => {
      before = old_image.arrays[old_index].words.get(offset)
      after = new_image.arrays[new_index].words.get(offset)
      (was, now) = (contents_text(old_image, before), contents_text(new_image, after))
      line: Text = "{old_image.arrays[old_index].name}[{offset}] was {was} and is now {now}"
      if was == now and (before, after) is (some(old_word), some(new_word)) {
        line + kinds_text(was, word_kind(old_image, old_word), word_kind(new_image, new_word))
      } else {
        line
      }
    }
    :split(place) => "{place_text(old_image, place)} now has too many versions to compare"
  }
}

// Names a changed instruction by its place in the old image. Of several labels that shared an
// address there, it prefers one that leads to the new instruction too.
fn Wording.change_location(edit self, old_address: u32, new_address: u32) -> Text {
  labels = labels_up_to(@old_image, old_address)
  nearest = labels.last() else return location(@old_image, old_address)
  offset = old_address - nearest.address
  is_shared = labels.get(labels.size - 2)?.address == nearest.address
  if not is_shared { return offset_text(nearest.name, offset) }

  new_start = Int(new_address) - offset
  if @indexed.add(new_start) {
    for label in labels_at(@new_image, new_start) {
      if @old_image.places.get(label.name) is some(place) {
        @names[(place, new_start)] = label.name
      }
    }
  }

  offset_text(@names.get((Place.code(nearest.address), new_start)) else nearest.name, offset)
}

// Where both sides of a change read alike, one name has become another kind of thing.
fn kinds_text(name: Str, old_kind: Str, new_kind: Str) -> Text {
  " ({name} was a {old_kind} and is now a {new_kind})"
}

fn operand_kind(image: Image, instruction: Instruction) -> Str {
  if instruction.c != 0 { "register" } else { word_kind(image, instruction.word) }
}

fn word_kind(image: Image, word: Word) -> Str {
  match word {
    :number(_) => "number"
    :address(:code(_)) => "label"
    :address(:array(index)) if image.arrays[index].is_variable => "variable"
    :address(:array(_)) => "constant"
  }
}

fn contents_text(image: Image, word: Word?) -> Text {
  word_text(image, word else return "past the end")
}

// Writes an instruction as the assembler reads it.
fn instruction_text(image: Image, instruction: Instruction) -> Text {
  form = instruction.op.form
  var operands = [instruction.a, instruction.b][..form.register_count].map(number => "r{number}")
  if form.has_last { operands.push(operand_text(image, instruction)) }
  "{instruction.op.mnemonic} {operands.join(", ")}".trim_end()
}

// Writes its last operand.
fn operand_text(image: Image, instruction: Instruction) -> Text {
  if instruction.c != 0 { "r{instruction.c}" } else { word_text(image, instruction.word) }
}

fn word_text(image: Image, word: Word) -> Text {
  match word {
    :number(number) => if number < 256 { "{number}" } else { "0x{Int(number).hex(1)}" }
    :address(place) => place_text(image, place)
  }
}

fn place_text(image: Image, place: Place) -> Text {
  match place {
    :code(address) => location(image, address)
    :array(index) => image.arrays[index].name
  }
}

// Names an address by the label at or before it, as in `crc8.bit+3`. With none, it's a number.
pub fn location(image: Image, address: u32) -> Text {
  label = labels_up_to(image, address).last() else return "@{address}"
  offset_text(label.name, address - label.address)
}

fn labels_up_to(image: Image, address: Int) -> [Label] {
  image.labels[..image.labels.partition_point(label => label.address <= address)]
}

fn labels_at(image: Image, address: Int) -> [Label] {
  labels_up_to(image, address)[labels_up_to(image, address - 1).size..]
}

fn offset_text(name: Str, offset: u32) -> Text {
  if offset == 0 { name } else { "{name}+{offset}" }
}
