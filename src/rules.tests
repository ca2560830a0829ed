// Tries the rules in NOTES.md on made-up programs and edits, against the plain model.
import random { Rng }
import ./assembler { assemble }
import ./helpers
import ./histories { History }
import ./image_file
import ./images { Image }
import ./instructions { Op }
import ./plain { ArrayId, Ending, Operand, Program, Trace }
import ./report
import ./selection
import ./walk { Change, Walk }

fn recorded(take image: Image) -> History { helpers.recorded(image, plain.max_steps) }

fn ending(history: History, name: Str) -> Ending {
  record = history.records.get(name) else return :cut_short
  if record.has_passed { :passed } else { :failed }
}

fn selected_names(history: History, image: Image) -> List<Text> {
  selection.select(history, image).map(chosen => chosen.name).sorted()
}

fn met_a_change(trace: Trace, original: Program, edited: Program) -> Bool {
  lines = edited.routines.flatten()
  trace.lines.any(line => not lines.has(line))
    or trace.words.any(access => access.has_changed(original, edited))
}

// Returns how many tests were selected by a change, and how many were left out.
fn check_replacements(seed: u64) -> (Int, Int) {
  var rng = random.new(seed)
  original = Program(edit rng)
  var edited = copy original
  for _ in 0..=rng.below(4) { edited.replace_something(edit rng) }

  history = recorded(assemble(original.source(edit rng, "a")))
  traces = original.traces()
  for trace in traces { expect ending(history, trace.name) == trace.ending }

  due = traces.filter(trace => trace.ending is :cut_short or met_a_change(trace, original, edited))
  expect selected_names(history, assemble(edited.source(edit rng, "a")))
    == due.map(trace => trace.name)
  (due.count(trace => trace.ending is not :cut_short), traces.size - due.size)
}

test "exactly the tests that ran a changed instruction or read a changed word are selected" (
  seed: u64,
) {
  _ = check_replacements(seed)
}

test "the made-up edits often select a test, and often leave one out" {
  counts = List.filled_by(100, seed => check_replacements(u64(seed)))
  expect counts.sum(count => count.0) >= 50 and counts.sum(count => count.1) >= 100
}

test "the made-up runs that end use every operation, and call labels from RAM and the stack" {
  var ops = Set<Text>(), sources = List<Text>()
  for seed in 0..100 {
    var rng = random.new(u64(seed))
    for trace in Program(edit rng).traces().filter(trace => trace.ending is not :cut_short) {
      var source = ""  // of the label in r4
      for line in trace.lines {
        ops.add(line.op)
        match (line.op, line.registers.first(), line.last) {
          ("set", some(4), _) => source = "code"
          ("pop", some(4), _) => source = "stack"
          ("load", some(4), some(:number(_))) => source = "RAM"
          ("load", some(4), some(:array(:hooks, _))) => source = "variable"
          ("load", some(4), _) => source = "constant"
          ("call" | "jump", _, some(:register(4))) => sources.push(source)
          else => {}
        }
      }
    }
  }

  expect ops == Set.of(Op.all.map(op => "{op.mnemonic}"))
  for source in ["code", "stack", "RAM", "constant", "variable"] {
    expect sources.count(each => each == source) >= 10
  }
}

test "the change that's named is one that the test ran or read" (seed: u64) {
  var rng = random.new(seed)
  original = Program(edit rng)
  var edited = copy original
  for _ in 0..8 { edited.replace_something(edit rng) }

  history = recorded(assemble(original.source(edit rng, "a")))
  for chosen in selection.select(history, assemble(edited.source(edit rng, "a"))) {
    :touched(change) = chosen.reason else continue
    trace = original.traces().first_where(trace => trace.name == chosen.name) else panic("no trace")

    // This is the part of the trace that the change names.
    site = site_of(change, original, history.image)
    named = Trace {
      ..trace,
      lines: trace.lines.filter(line => site == Site.line(line.id)),
      words: trace.words.filter(access => site == Site.word(access.id, access.offset)),
    }

    expect met_a_change(named, original, edited)
  }
}

// A line or a word of the model, by its id.
type Site = line(Int) | word(ArrayId, offset: Int)

// The old image has to be of this program, with the prefix "a".
fn site_of(change: Change, original: Program, old_image: Image) -> Site {
  match change {
    :instruction(address, _) => {
      (label, digits) = report.location(old_image, address).cut('+')
      offset = (digits else "0").to_int() else panic("an offset is a number")
      :line(original.line_named(label, offset, "a"))
    }
    :word(index, _, offset) =>
      :word(original.array_named(old_image.arrays[index].name, "a"), offset)
    :split(_) => panic("the model's programs aren't that repetitive")
  }
}

fn first_change_met(trace: Trace, original: Program, edited: Program) -> Site? {
  lines = edited.routines.flatten()
  first_line = trace.lines.find_where(line => not lines.has(line))
  for access in trace.words {
    if access.line_at < (first_line else trace.lines.size)
        and access.has_changed(original, edited) {
      return :word(access.id, access.offset)
    }
  }

  :line(trace.lines[try first_line].id)
}

test "a diff has the first change that each test meets, even one that crashes" (seed: u64) {
  var rng = random.new(seed)
  for _ in 0..8 {
    var original = Program(edit rng)
    var edited = copy original
    for _ in 0..rng.below(10) { edited.replace_something(edit rng) }
    original.shorten_arrays(edit rng)
    edited.shorten_arrays(edit rng)

    old_image = assemble(original.source(edit rng, "a"))
    new_image = assemble(edited.source(edit rng, "a"))
    listed =
      Walk(old_image, new_image).changes().map(change => site_of(change, original, old_image))
    for trace in original.traces() {
      var site = first_change_met(trace, original, edited) else continue

      // The first word that's added to an array stands for the rest.
      if site is :word(id, offset) { site = :word(id, min(offset, original.arrays[id].size)) }
      expect listed.has(site)
    }
  }
}

test "moving and renaming everything selects no recorded test" (seed: u64) {
  var rng = random.new(seed)
  var program = Program(edit rng)
  history = recorded(assemble(program.source(edit rng, "a")))
  program.rename_every_variable()
  moved = assemble(program.source(edit rng, "b"))

  unrecorded = program.traces().filter(trace => trace.ending is :cut_short)
  expect selected_names(history, moved) == unrecorded.map(trace => trace.name)
  expect history.carried_to(moved).records == recorded(moved).records
  expect Walk(history.image, moved).changes().is_empty()
}

test "over a series of edits, a test that's left out would have ended the same way" (seed: u64) {
  var rng = random.new(seed)
  var program = Program(edit rng)
  var history = recorded(assemble(program.source(edit rng, "a")))
  for _ in 0..6 {
    if rng.below(2) == 0 { program.replace_something(edit rng) }
    program.insert_or_remove_something(edit rng)
    if rng.below(2) == 0 { program.rename_variables(edit rng) }
    image = assemble(program.source(edit rng, ["a", "b"][rng.below(2)]))
    selected = selected_names(history, image)
    fresh = recorded(image)

    history = history.carried_to(image)
    for trace in program.traces() {
      expect selected.has(trace.name) == not history.records.has(trace.name)
      record = history.records.get(trace.name) else continue
      expect ending(history, trace.name) == trace.ending
      expect history.touched(record).has_all(fresh.touched(fresh.records[trace.name]))
    }

    _ = history.run(image.tests().filter(label => selected.has(label.name)), plain.max_steps)
  }
}

// A history and the program that it's of, through a series of builds.
type Project { rng: Rng, program: Program, history: History, prefix: Text = "a" }

fn Project.new(seed: u64) -> Project {
  var rng = random.new(seed)
  program = Program(edit rng)
  history = recorded(assemble(program.source(edit rng, "a")))
  Project { rng, program, history }
}

// Everything moves in each build, and may be renamed.
fn Project.build(edit self, may_change_prefix: Bool = true) -> Image {
  if may_change_prefix { @prefix = ["a", "b"][@rng.below(2)] }
  image = assemble(@program.source(edit @rng, @prefix, has_spare_labels: true))
  expect image_file.decode(image_file.encode(image)) == image
  image
}

// Does as the record command does, and returns the names of the tests that it ran.
fn Project.record(edit self, image: Image) -> List<Text> {
  @history = @history.carried_to(image)
  due = image.tests().filter(label => not @history.records.has(label.name))
  outcomes = @history.run(due, plain.max_steps)
  expect histories.decode(@history.encode()) == @history
  outcomes.keys().sorted()
}

type Edit = add_line | remove_line | move_label | edit_words | redeclare

// How many variables a build may rename, without changing which tests its edit selects.
type Renamable = no_variable | one_variable | any_variables

// The tests that an edit should select, and what else the same build may rename.
data Expected {
  affected: List<Trace>,
  renamable: Renamable = :any_variables,
  may_change_prefix: Bool = true,  // which renames every label and constant
}

fn make_edit(kind: Edit, edit program: Program, edit rng: Rng) -> Expected {
  match kind {
    :add_line => add_line(edit program, edit rng)
    :remove_line => remove_line(edit program, edit rng)
    :move_label => move_label(edit program, edit rng)
    :edit_words => edit_words(edit program, edit rng)
    :redeclare => redeclare(edit program, edit rng)
  }
}

fn has_run(trace: Trace, line_id: Int) -> Bool { trace.lines.any(line => line.id == line_id) }

fn add_line(edit program: Program, edit rng: Rng) -> Expected {
  added = program.next_id
  program.add_line(edit rng, is_harmless: rng.below(2) == 0)
  Expected {
    affected: program.traces().filter(trace => has_run(trace, added)),
    // In the place of a line like it, it could tie with the renamings of two variables.
    renamable: if program.is_like_next(added) { :one_variable } else { :any_variables },
  }
}

// README.md makes an exception of labels that are joined or parted, and also renamed.
fn keeps_labels_at_tests(original: Program, edited: Program) -> Bool {
  edited.labels_at_tests() == original.labels_at_tests()
}

fn remove_line(edit program: Program, edit rng: Rng) -> Expected {
  original = copy program
  removed = program.remove_line(edit rng)
  Expected {
    affected: original.traces().filter(trace => has_run(trace, removed)),
    may_change_prefix: keeps_labels_at_tests(original, program),
  }
}

fn move_label(edit program: Program, edit rng: Rng) -> Expected {
  original = copy program
  moved = program.move_label(edit rng)
  Expected {
    affected: original.traces().filter(trace => trace.labels.has(moved)),
    may_change_prefix: keeps_labels_at_tests(original, program),
  }
}

fn edit_words(edit program: Program, edit rng: Rng) -> Expected {
  original = copy program
  program.edit_words(edit rng)
  Expected {
    affected: original.traces().filter(trace => met_a_change(trace, original, program)),
    // With two, a word that went from one to the other would count for or against a renaming.
    renamable: :one_variable,
    // A word that's replaced can't be told from one whose target was renamed.
    may_change_prefix: false,
  }
}

fn redeclare(edit program: Program, edit rng: Rng) -> Expected {
  original = copy program
  ids = program.redeclare(edit rng)
  Expected {
    affected: original.traces().filter(trace => ids.any(id => has_named(trace, original, id))),
    // Under new names, two that were swapped would be renamings.
    renamable: :no_variable,
  }
}

// Whether the run came to a line, or read a word, that holds the array's address.
fn has_named(trace: Trace, program: Program, id: ArrayId) -> Bool {
  address = plain.address_of(id)
  trace.lines.any(line => line.last == address)
    or trace.words.any(it => not it.is_store and program.arrays[it.id].get(it.offset) == address)
}

fn Project.rename_variables(edit self, renamable: Renamable) {
  match renamable {
    :no_variable => {}
    :one_variable => @program.rename_variables(edit @rng, limit: 1)
    :any_variables => if @rng.below(2) == 0 { @program.rename_variables(edit @rng) }
  }
}

// Makes the edit in a new build, and checks that it selects the tests that it should and no others.
// Returns how many of those had a record.
fn Project.check(edit self, kind: Edit) -> Int {
  expected = make_edit(kind, edit @program, edit @rng)
  affected = expected.affected.map(trace => trace.name)
  due = plain.test_names().filter(name => affected.has(name) or not @history.records.has(name))
  recorded_count = due.count(name => @history.records.has(name))

  @rename_variables(expected.renamable)
  image = @build(expected.may_change_prefix)
  expect selected_names(@history, image) == due
  expect @record(image) == due
  for name, fresh in recorded(image).records { expect @history.records.get(name) == fresh }
  recorded_count
}

test "over a series of builds, an added line selects exactly the tests that come to it" (
  seed: u64,
) {
  var project = Project(seed)
  for _ in 0..8 { _ = project.check(:add_line) }
}

test "over a series of builds, a removed line selects exactly the tests that ran it" (seed: u64) {
  var project = Project(seed)
  for _ in 0..8 { _ = project.check(:remove_line) }
}

test "over a series of builds, a label that moves selects exactly the tests that went to it" (
  seed: u64,
) {
  var project = Project(seed)
  for _ in 0..8 { _ = project.check(:move_label) }
}

test "over a series of builds, edited words select exactly the tests that they matter to" (
  seed: u64,
) {
  var project = Project(seed)
  for _ in 0..8 { _ = project.check(:edit_words) }
}

test "over a series of builds, a swapped name or a new kind selects exactly the tests that use it" (
  seed: u64,
) {
  var project = Project(seed)
  for _ in 0..8 { _ = project.check(:redeclare) }
}

test "the made-up runs that end often load a variable's word and store to it, in either order" {
  var loaded_first = 0, stored_first = 0
  for seed in 0..100 {
    var rng = random.new(u64(seed))
    for trace in Program(edit rng).traces().filter(trace => trace.ending is not :cut_short) {
      if trace.words.any(
        store => store.is_store
          and trace.words.any(
            load => not load.is_store and (load.id, load.offset) == (store.id, store.offset)
          )
      ) {
        loaded_first += 1
      }

      if trace.has_loaded_a_store { stored_first += 1 }
    }
  }

  expect loaded_first >= 10 and stored_first >= 10
}

test "the selection stays exact when those edits are mixed" (seed: u64) {
  var project = Project(seed)
  for _ in 0..8 {
    _ = project.check(Edit.all[project.rng.below(Edit.all.size)])
  }
}

test "each of those edits often selects a test that has a record" {
  kind = each(Edit.all)
  counts = List.filled_by(50, seed => {
    var project = Project(u64(seed))
    project.check(kind)
  })

  expect counts.count(count => count > 0) >= 10
}

test "of several added lines, the one that's named is one that the test comes to" (seed: u64) {
  var project = Project(seed)
  for _ in 0..4 {
    first_added = project.program.next_id
    for _ in 0..6 {
      project.program.add_line(edit project.rng, is_harmless: true)
    }

    project.program.rename_variables(edit project.rng)
    image = project.build()
    traces = project.program.traces()
    for chosen in selection.select(project.history, image) {
      if chosen.reason is :no_recorded_run { continue }
      text = report.reasons_text(project.history.image, image, [chosen])
      trace = traces.first_where(trace => trace.name == chosen.name) else panic("no trace")
      expect trace.lines.any(
        line => line.id >= first_added and text.ends_with("is now `set r5, {line.id}`\n")
      )
    }

    _ = project.record(image)
  }
}

// What a run of the original meets, once its references have been sent to other variables.
type Meeting = a_renaming | another_variable | another_value

fn meeting_of(trace: Trace, original: Program, edited: Program) -> Meeting {
  lines = Map.of(edited.routines.flatten(), line => (line.id, line))
  references = original.references(edited)
  var partners = Map<ArrayId, ArrayId>()
  for at, line in trace.lines {
    if not pair_up(edit partners, references, line.last, lines[line.id].last) {
      return :another_variable
    }

    for access in trace.words.filter(it => it.line_at == at and not it.is_store) {
      was = original.arrays[access.id][access.offset]
      now = edited.arrays[partners[access.id]][access.offset]
      if was is :number(_) and was != now { return :another_value }
      if not pair_up(edit partners, references, was, now) { return :another_variable }
    }
  }

  :a_renaming
}

// Returns false if they're variables, and aren't a renaming.
fn pair_up(
  edit partners: Map<ArrayId, ArrayId>,
  references: [(ArrayId, ArrayId)],
  was: Operand?,
  now: Operand?,
) -> Bool {
  (some(:array(from, _)), some(:array(to, _))) = (was, now) else return true
  partners[from] = to
  not references.has((from, to)) or plain.is_renaming(references, from, to)
}

// Returns what each recorded test met, and whether it would have ended another way.
fn check_parting_and_joining(seed: u64) -> List<(Meeting, Bool)> {
  var rng = random.new(seed)
  var original = Program(edit rng)
  if rng.below(2) == 0 { original.arrays[:totals] = original.arrays[:samples] }
  var edited = copy original
  edited.part_and_join(edit rng)

  history = recorded(assemble(original.source(edit rng, "a")))
  image = assemble(edited.source(edit rng, "b"))
  (selected, listed) = (selection.select(history, image), Walk(history.image, image).changes())
  for chosen in selected {
    if chosen.reason is :touched(change) { expect listed.has(change) }
  }

  (carried, fresh, new_traces) = (history.carried_to(image), recorded(image), edited.traces())
  var meetings = List<(Meeting, Bool)>()
  for index, trace in original.traces() {
    if trace.ending is :cut_short { continue }
    (meeting, new_trace) = (meeting_of(trace, original, edited), new_traces[index])
    goes_astray = new_trace.lines.map(line => line.id) != trace.lines.map(line => line.id)
      or new_trace.ending != trace.ending
    meetings.push((meeting, goes_astray))

    is_selected = selected.any(chosen => chosen.name == trace.name)
    expect is_selected == (meeting is not :a_renaming)
    expect is_selected == not carried.records.has(trace.name)
    if not is_selected {
      expect not goes_astray and carried.records[trace.name] == fresh.records[trace.name]
    }
  }

  meetings
}

test "parting and joining variables selects exactly the tests that meet more than a renaming" (
  seed: u64,
) {
  for n in 0..4 { _ = check_parting_and_joining(seed +% u64(n)) }
}

test "the made-up partings often leave a test out, and sometimes change the way that one goes" {
  meetings = List.filled_by(300, seed => check_parting_and_joining(u64(seed))).flatten()
  expect meetings.count(it => it.0 is :a_renaming) >= 100
  expect meetings.count(it => it.0 is :another_variable) >= 50
  expect meetings.count(it => it == (Meeting.another_variable, true)) >= 3
}
