// Puts addresses, outcomes and records into words.
import bitset { BitSet }
import ./histories { History }
import ./images { Image, Label }
import ./machine { Outcome }

// Names an address by the label at or before it, as in `crc8.bit+3`. With none, it's a number.
pub fn location(image: Image, address: u32) -> Text {
  count = image.labels.partition_point(label => label.address <= address)
  label = image.labels[..count].last() else return "@{address}"
  if label.address == address { label.name } else { "{label.name}+{address - label.address}" }
}

pub data Tally { text: Text = "", failures: Size = 0 }

// Returns a line for each of these tests that has just run or is known to fail, and the totals.
// Each has to have an outcome or a record.
pub fn tally(history: History, tests: [Label], outcomes: Map<Text, Outcome>) -> Tally {
  var text = "", failures: Size = 0
  for label in tests {
    if outcomes.get(label.name) is some(outcome) {
      text.add("{label.name}: {outcome_text(history.image, outcome)}\n")
      if outcome is not :passed { failures += 1 }
    } else if not history.records[label.name].has_passed {
      text.add("{label.name}: failed on its last run, and nothing that it touched has changed\n")
      failures += 1
    }
  }

  text.add("ran {outcomes.size} of {tests.size.with_noun("test", "tests")}, {failures} failing\n")
  Tally { text, failures }
}

fn outcome_text(image: Image, outcome: Outcome) -> Text {
  match outcome {
    :passed => "passed"
    :failed(address, found, expected) =>
      "failed at {location(image, address)}: expected {value(expected)}, but found {value(found)}"
    :crashed(address, crash) => "crashed at {location(image, address)}: {crash.message}"
    :out_of_steps => "didn't end within --max-steps"
  }
}

fn value(number: u32?) -> Text {
  if number is some(known) { "{known}" } else { "an address" }
}

// Returns a line for each block, and one for each run of words in a constant.
pub fn touched_text(image: Image, touched: BitSet) -> Text {
  var text = ""
  touched.each_in(0, image.block_count(), block => {
    start = image.block_start(block)
    size = Int(image.block_end(block) - start)
    text.add("ran {location(image, start)} ({size.with_noun("instruction", "instructions")})\n")
  })

  for index, constant in image.constants {
    first = image.first_unit(index)
    var offset = 0
    while offset < constant.words.size {
      start = offset
      while offset < constant.words.size and touched.has(first + offset) { offset += 1 }
      if offset > start {
        text.add("read {words_text(constant.name, start, offset - 1)}\n")
      }

      offset += 1
    }
  }

  text
}

fn words_text(name: Str, first: Int, last: Int) -> Text {
  if first == last { "{name}[{first}]" } else { "{name}[{first} to {last}]" }
}
