// Tries the rules in NOTES.md on made-up programs and edits, against the plain model.
import random
import ./assembler { assemble }
import ./histories { History }
import ./images { Image }
import ./plain { Ending, Program, Trace }
import ./report
import ./selection

fn recorded(take image: Image) -> History {
  var history = History(image)
  _ = history.run(history.image.tests(), plain.max_steps)
  history
}

fn ending(history: History, name: Str) -> Ending {
  record = history.records.get(name) else return :cut_short
  if record.has_passed { :passed } else { :failed }
}

fn selected_names(history: History, image: Image) -> List<Text> {
  selection.select(history, image).map(chosen => chosen.name).sorted()
}

fn met_a_change(trace: Trace, original: Program, edited: Program) -> Bool {
  lines = edited.routines.flatten()
  trace.lines.any(line => not lines.has(line))
    or trace.words.any(
      ((id, offset)) => original.constants[id][offset] != edited.constants[id][offset]
    )
}

// Returns how many tests were selected by a change, and how many were left out.
fn check_replacements(seed: u64) -> (Int, Int) {
  var rng = random.new(seed)
  original = Program(edit rng)
  var edited = copy original
  for _ in 0..=rng.below(4) { edited.replace_something(edit rng) }

  history = recorded(assemble(original.source(edit rng, "a")))
  traces = original.traces()
  for trace in traces { expect ending(history, trace.name) == trace.ending }

  due = traces.filter(trace => trace.ending is :cut_short or met_a_change(trace, original, edited))
  expect selected_names(history, assemble(edited.source(edit rng, "a")))
    == due.map(trace => trace.name)
  (due.count(trace => trace.ending is not :cut_short), traces.size - due.size)
}

test "exactly the tests that ran a changed instruction or read a changed word are selected" (
  seed: u64,
) {
  _ = check_replacements(seed)
}

test "the made-up edits often select a test, and often leave one out" {
  counts = List.filled_by(100, seed => check_replacements(u64(seed)))
  expect counts.sum(count => count.0) >= 50 and counts.sum(count => count.1) >= 100
}

test "the change that's named is one that the test ran or read" (seed: u64) {
  var rng = random.new(seed)
  original = Program(edit rng)
  var edited = copy original
  for _ in 0..8 { edited.replace_something(edit rng) }

  history = recorded(assemble(original.source(edit rng, "a")))
  for chosen in selection.select(history, assemble(edited.source(edit rng, "a"))) {
    :touched(change) = chosen.reason else continue
    trace = original.traces().first_where(trace => trace.name == chosen.name) else panic("no trace")

    // This is the part of the trace that the change names.
    var named = Trace { ..trace, lines: [], words: [] }
    match change {
      :instruction(address, _) => {
        (label, offset) = report.location(history.image, address).cut('+')
        id = number_after("a_line", label) + number_after("", offset else "0")
        named.lines = trace.lines.filter(line => line.id == id)
      }
      :word(index, _, offset) => {
        id = number_after("a_constant", history.image.constants[index].name)
        named.words = trace.words.filter(word => word == (id, Int(offset)))
      }
      :split(_) => {}
    }

    expect met_a_change(named, original, edited)
  }
}

fn number_after(prefix: Str, text: Str) -> Int {
  text.trim_prefix(prefix).to_int() else panic("the model's names end with an id")
}

test "moving and renaming everything selects no test that has a record" (seed: u64) {
  var rng = random.new(seed)
  program = Program(edit rng)
  history = recorded(assemble(program.source(edit rng, "a")))
  moved = assemble(program.source(edit rng, "b"))

  unrecorded = program.traces().filter(trace => trace.ending is :cut_short)
  expect selected_names(history, moved) == unrecorded.map(trace => trace.name)
  expect history.carried_to(moved).records == recorded(moved).records
}

test "over a series of edits, a test that's left out would have ended the same way" (seed: u64) {
  var rng = random.new(seed)
  var program = Program(edit rng)
  var history = recorded(assemble(program.source(edit rng, "a")))
  for _ in 0..6 {
    if rng.below(2) == 0 { program.replace_something(edit rng) }
    program.insert_or_remove_something(edit rng)
    image = assemble(program.source(edit rng, ["a", "b"][rng.below(2)]))
    selected = selected_names(history, image)
    fresh = recorded(image)

    history = history.carried_to(image)
    for trace in program.traces() {
      expect selected.has(trace.name) == not history.records.has(trace.name)
      record = history.records.get(trace.name) else continue
      expect ending(history, trace.name) == trace.ending
      expect history.touched(record).has_all(fresh.touched(fresh.records[trace.name]))
    }

    _ = history.run(image.tests().filter(label => selected.has(label.name)), plain.max_steps)
  }
}
