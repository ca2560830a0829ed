// A plain model of firmware for other tests: made-up programs, edits to them, and a slow machine
// that runs their source. It has no addresses, blocks or bit sets, and calls none of the real code.
import random { Rng }

pub const max_steps = 300

const routine_count = 10
const test_count = 4  // the first routines
const setup = 4       // the routine that each test calls first
const leaf_count = 2  // the last routines, which never leave but by returning

// Words of RAM. Those before them hold numbers.
const label_slot = 8
const array_slot = 9

type Contents = numbers | labels | arrays_of_numbers

// The constants and variables. Each keeps its id whatever it's named, and whichever it becomes.
pub table ArrayId | holds: Contents    | starts_as_variable: Bool {
  gains           | :numbers           | false
  limits          | :numbers           | false
  delays          | :numbers           | false
  handlers        | :labels            | false
  tables          | :arrays_of_numbers | false
  samples         | :numbers           | true
  totals          | :numbers           | true
  hooks           | :labels            | true
  buffers         | :arrays_of_numbers | true
  samples_copy    | :numbers           | true
}

// Only `part_and_join` adds the copy.
const first_arrays: List<ArrayId> = ArrayId.all.filter(id => id is not :samples_copy)

// Each routine has a label for each of these, which is at first on the line at this position.
pub table Spot | position: Size {
  start        | 0
  middle       | 3
  late         | 6
}

pub data Label { routine: Int, spot: Spot }

fn start_of(routine: Int) -> Label { Label { routine, spot: :start } }

fn labels_of(routine: Int) -> List<Label> { Spot.all.map(spot => Label { routine, spot }) }

pub type Operand = register(Int) | number(Int) | label(Label) | array(ArrayId, offset: Int)

pub fn address_of(id: ArrayId) -> Operand { :array(id, offset: 0) }

// A line keeps its id when it moves or is replaced.
pub data Line { id: Int = 0, op: Text, registers: List<Int>, last: Operand? }

pub data Program {
  routines: List<List<Line>> = [],
  arrays: Map<ArrayId, List<Operand>> = Map(),
  variables: Map<ArrayId, Text> = Map(),  // each one's name
  labels: Map<Label, Int> = Map(),        // the id of each one's line
  next_id: Int = 0,
}

pub fn Program.new(edit rng: Rng) -> Program {
  var program = Program {}
  for routine in 0..routine_count {
    var lines = any_routine(edit rng, routine)
    for edit line in lines {
      line.id = program.next_id
      program.next_id += 1
    }

    for label in labels_of(routine) { program.labels[label] = lines[label.spot.position].id }
    program.routines.push(lines)
  }

  for id in first_arrays {
    program.arrays[id] = List.filled_by(4, _ => any_word(edit rng, id.holds))
    if id.starts_as_variable { program.variables[id] = "variable_{id.name}" }
  }

  program
}

fn any_routine(edit rng: Rng, routine: Int) -> List<Line> {
  var lines = List.filled_by(9, _ => any_line(edit rng, routine))
  lines[1] = any_variable_line(edit rng)
  if routine < test_count {
    lines[0] = Line { op: "call", registers: [], last: :label(start_of(setup)) }
  }

  // Often a branch comes to the next line whether it's taken or not.
  if rng.below(2) == 0 {
    next = Label { routine, spot: :late }
    lines[next.spot.position - 1] = Line { op: "beq", registers: [2, 0], last: :label(next) }
  }

  if routine == setup { lines = setup_lines(edit rng) }
  lines + [Line { op: "ret", registers: [], last: none }]
}

fn pick<T: Copy>(edit rng: Rng, choices: [T]) -> T { choices[rng.below(choices.size)] }

// Puts addresses in the registers, in RAM and on the stack, for other lines to use.
fn setup_lines(edit rng: Rng) -> List<Line> {
  parts: List<(Text, List<Int>, Operand)> = [
    ("set", [3], any_word(edit rng, :arrays_of_numbers)),
    ("store", [3, 0], :number(array_slot)),
    ("set", [4], any_word(edit rng, :labels)),
    ("store", [4, 0], :number(label_slot)),
    ("push", [], any_word(edit rng, :labels)),
    ("push", [], any_word(edit rng, :labels)),
    ("push", [], any_word(edit rng, :labels)),
    ("set", [4], any_word(edit rng, :labels)),
  ]
  parts.map(((op, registers, last)) => Line { op, registers, last })
}

fn any_word(edit rng: Rng, contents: Contents) -> Operand {
  match contents {
    :numbers => :number(rng.below(8))
    :labels => {
      leaf = routine_count - 1 - rng.below(leaf_count)
      :label(Label { routine: leaf, spot: pick(edit rng, [Spot.start, :start, :middle, :late]) })
    }
    :arrays_of_numbers =>
      address_of(pick(edit rng, [ArrayId.gains, :limits, :delays, :samples, :samples, :totals]))
  }
}

// So that most runs end well, r1 is a number, r2 an index, r3 an array and r4 a label, and the
// stack holds labels.
fn any_line(edit rng: Rng, routine: Int) -> Line {
  spot = pick(edit rng, [Spot.start, :middle, :late, :late, :late, :late])
  nearby = Operand.label(Label { routine, spot })
  later = Operand.label(start_of(min(routine + 1 + rng.below(5), routine_count - 1)))
  arithmetic = ["sub", "mul", "div", "rem", "or", "xor", "shl", "shr"][rng.below(8)]
  of_variable = any_variable_line(edit rng)
  staying: List<(Text, List<Int>, Operand?)> = [
    ("add", [1, 1], :number(1 + rng.below(5))),
    ("add", [1, 1], :register(2)),
    (arithmetic, [1, 1], :number([1, 2, 3, 31, 32][rng.below(5)])),
    (arithmetic, [1, 1], :register(2)),
    ("and", [2, 1], :number(3)),
    ("set", [3], any_word(edit rng, :arrays_of_numbers)),
    ("set", [4], any_word(edit rng, :labels)),
    (["add", "sub"][rng.below(2)], [3, 3], :register(2)),
    ("load", [1, 3], :register(2)),
    ("load", [3, 2], address_of(:tables)),
    ("load", [4, 2], address_of(:handlers)),
    (of_variable.op, of_variable.registers, of_variable.last),
    ("store", [1, 2], :number(0)),
    ("load", [1, 2], :number(0)),
    (["store", "load"][rng.below(2)], [3, 0], :number(array_slot)),
    ("store", [4, 0], :number(label_slot)),
    ("load", [4, 0], :number(label_slot)),
    ("push", [], [Operand.register(4), any_word(edit rng, :labels)][rng.below(2)]),
    ("pop", [4], none),
    (["blt", "bge"][rng.below(2)], [2, 1], nearby),
    (["beq", "bne"][rng.below(2)], [2, 0], nearby),
    ("expect", [2], :number(0)),
  ]
  leaving: List<(Text, List<Int>, Operand?)> = [
    ("call", [], later),
    ("call", [], :register(4)),
    ("call", [], :register(4)),
    ("jump", [], later),
    if rng.below(2) == 0 { ("jump", [], :register(4)) } else { ("bne", [2, 0], :register(4)) },
  ]
  is_leaf = routine >= routine_count - leaf_count
  (op, registers, last) = pick(edit rng, if is_leaf { staying } else { staying + leaving })
  Line { op, registers, last }
}

// Loads from a variable or stores to one. What r3 points to may be a constant.
fn any_variable_line(edit rng: Rng) -> Line {
  id = pick(edit rng, [ArrayId.samples, :samples, :totals, :hooks, :hooks, :buffers])
  op = if rng.below(if id is :hooks { 4 } else { 2 }) == 0 { "store" } else { "load" }
  if rng.below(10) == 0 { return Line { op, registers: [1, 3], last: :register(2) } }

  Line { op, registers: [register_for(id.holds), 2], last: address_of(id) }
}

table register_for(contents: Contents) -> Int {
  :numbers           => 1
  :arrays_of_numbers => 3
  :labels            => 4
}

// Replaces an instruction or a word, perhaps with the same again.
pub fn Program.replace_something(edit self, edit rng: Rng) {
  if rng.below(3) == 0 {
    @replace_word(edit rng)
  } else {
    routine = rng.below(routine_count)
    edit line = @routines[routine][rng.below(@routines[routine].size - 1)]
    line = Line { ..any_line(edit rng, routine), id: line.id }
  }
}

fn Program.replace_word(edit self, edit rng: Rng) {
  id = pick(edit rng, first_arrays)
  if not @arrays[id].is_empty() {
    @arrays[id][rng.below(@arrays[id].size)] = any_word(edit rng, id.holds)
  }
}

// Replaces some words, and gives one constant or variable any size up to 5.
pub fn Program.edit_words(edit self, edit rng: Rng) {
  for _ in 0..6 { @replace_word(edit rng) }
  (id, size) = (pick(edit rng, first_arrays), rng.below(6))
  @arrays[id].truncate(size)
  while @arrays[id].size < size { @arrays[id].push(any_word(edit rng, id.holds)) }
}

// Turns a variable into a constant or back, or swaps the names of two variables. Returns their ids.
pub fn Program.redeclare(edit self, edit rng: Rng) -> List<ArrayId> {
  (id, other) = (pick(edit rng, first_arrays), pick(edit rng, first_arrays))
  if not @variables.has(id) {
    @give_new_name(id)
  } else if other != id and @variables.has(other) {
    name = copy @variables[id]
    @variables[id] = replace(edit @variables[other], name)
    return [id, other]
  } else {
    _ = @variables.swap_remove(id)
  }

  [id]
}

// Renames any of the variables, up to `limit` of them.
pub fn Program.rename_variables(edit self, edit rng: Rng, limit: Size = first_arrays.size) {
  var ids = @variables.keys()
  rng.shuffle(edit ids)
  for id in ids.first_items(min(limit, 1 + rng.below(first_arrays.size))) { @give_new_name(id) }
}

pub fn Program.rename_every_variable(edit self) {
  for id in @variables.keys() { @give_new_name(id) }
}

// Adds a copy of `samples`, and sends some references to it and to `totals` to any of the three.
// Then renames every variable.
pub fn Program.part_and_join(edit self, edit rng: Rng) {
  @arrays[:samples_copy] = copy @arrays[:samples]
  @give_new_name(:samples_copy)
  for edit lines in @routines {
    for edit line in lines {
      if edit line.last is some(last) { redirect(edit last, edit rng) }
    }
  }

  for _, edit words in @arrays {
    for edit word in words { redirect(edit word, edit rng) }
  }

  @rename_every_variable()
}

fn redirect(edit operand: Operand, edit rng: Rng) {
  if operand is :array(:samples | :totals, _) and rng.below(3) == 0 {
    operand = address_of(pick(edit rng, [ArrayId.samples, :totals, :samples_copy]))
  }
}

// Returns the old and the new id of the variable in each line and word that any test could reach.
// `edited` may differ only in which variables they name.
pub fn Program.references(self, edited: Program) -> List<(ArrayId, ArrayId)> {
  (old_lines, new_lines) = (@routines.flatten(), edited.routines.flatten())
  var pending = List.filled_by(test_count, index => Operand.label(start_of(index)))
  var lines_seen = Set<Int>(), arrays_seen = Set<ArrayId>()
  var operands = List<(Operand, Operand)>()
  while pending.pop() is some(place) {
    done = operands.size
    if place is :array(id, _) and arrays_seen.add(id) {
      for offset, word in @arrays[id] { operands.push((word, edited.arrays[id][offset])) }
    } else if place is :label(label) {
      var at = @position_in(old_lines, label)
      while lines_seen.add(at) {
        if (old_lines[at].last, new_lines[at].last) is (some(was), some(now)) {
          operands.push((was, now))
        }

        if old_lines[at].op is not "jump" | "ret" { at += 1 }
      }
    }

    pending.append(operands[done..].map(((was, _)) => was))
  }

  operands.filter_map(pair => match pair {
    (:array(from, _), :array(to, _)) if @variables.has(from) => (from, to)
    else => none
  })
}

// Whether these two variables go together more often than either does with any other.
pub fn is_renaming<Id: Equal + Copy>(references: [(Id, Id)], from: Id, to: Id) -> Bool {
  together = references.count(it => it == (from, to))
  together > 0 and references.all(other => {
    (other.0 == from) == (other.1 == to) or references.count(it => it == other) < together
  })
}

// Makes it a variable, with a name that none has had.
fn Program.give_new_name(edit self, id: ArrayId) {
  @variables[id] = "renamed{@next_id}"
  @next_id += 1
}

pub fn Program.shorten_arrays(edit self, edit rng: Rng) {
  for _, edit words in @arrays {
    if rng.below(4) == 0 { words.truncate(rng.below(words.size)) }
  }
}

pub fn Program.insert_or_remove_something(edit self, edit rng: Rng) {
  routine = rng.below(routine_count)
  at = 1 + rng.below(@routines[routine].size - 1)
  id = pick(edit rng, first_arrays)
  match rng.below(5) {
    0 => {
      @routines[routine].insert(at, Line { ..any_line(edit rng, routine), id: @next_id })
      @next_id += 1
    }
    1 => if at < @routines[routine].size - 1 { @remove_at(routine, at) }
    2 => @labels[any_label(edit rng, routine)] = @routines[routine][at].id
    3 => @arrays[id].push(any_word(edit rng, id.holds))
    else => _ = @arrays[id].pop()
  }
}

fn any_label(edit rng: Rng, routine: Int) -> Label { pick(edit rng, labels_of(routine)) }

fn Program.position_in(self, lines: [Line], label: Label) -> Size {
  lines.find_where(line => line.id == @labels[label]) else panic("a label has a line")
}

// The line's labels pass to the next.
fn Program.remove_at(edit self, routine: Int, at: Int) {
  removed = @routines[routine][at].id
  @routines[routine].remove(at)
  for label in @labels.keys() {
    if @labels[label] == removed { @labels[label] = @routines[routine][at].id }
  }
}

// Code that takes the place of such a line can't be told from that line, moved and renamed.
fn Line.is_like(self, other: Line) -> Bool {
  @op == other.op and @registers == other.registers and match (@last, other.last) {
    (some(:label(_)), some(:label(_))) | (some(:array(_, _)), some(:array(_, _))) => true
    else => @last == other.last
  }
}

pub fn Program.is_like_next(self, id: Int) -> Bool {
  lines = @routines.flatten()
  lines.find_where(line => line.id == id) is some(at) and lines[at].is_like(lines[at + 1])
}

// Removes a line that's unlike the next, and returns its id.
pub fn Program.remove_line(edit self, edit rng: Rng) -> Int {
  loop {
    routine = rng.below(routine_count)
    lines = @routines[routine]
    at = rng.below(lines.size)
    if at == lines.size - 1 or lines[at].is_like(lines[at + 1]) { continue }
    id = lines[at].id
    @remove_at(routine, at)
    return id
  }
}

// Moves a label to an unlike line of its routine, and returns the label.
pub fn Program.move_label(edit self, edit rng: Rng) -> Label {
  loop {
    routine = rng.below(routine_count)
    lines = @routines[routine]
    label = any_label(edit rng, routine)
    to = lines[rng.below(lines.size)]
    if lines.any(line => line.id == @labels[label] and line.is_like(to)) { continue }
    @labels[label] = to.id
    return label
  }
}

// Returns the labels that share a line with the start of a test, whose name never changes.
pub fn Program.labels_at_tests(self) -> List<(Label, Label)> {
  List.filled_by(test_count, start_of).flat_map(entry => {
    @labels.keys().filter(label => @labels[label] == @labels[entry]).map(label => (entry, label))
  })
}

// Adds a line that's unlike the others in its routine, since a copy can't be told from a line that
// moved. With `is_harmless`, it writes its id to r5, which nothing reads.
pub fn Program.add_line(edit self, edit rng: Rng, is_harmless: Bool) {
  routine = rng.below(routine_count)
  edit lines = @routines[routine]
  var added = Line { id: @next_id, op: "set", registers: [5], last: :number(@next_id) }
  if not is_harmless {
    drawn = any_line(edit rng, routine)
    if lines.all(line => Line { ..line, id: drawn.id } != drawn) {
      added = Line { ..drawn, id: @next_id }
    }
  }

  // Half of them go just before a label, where there's more than one way to the next line.
  label = Label { routine, spot: pick(edit rng, [Spot.middle, :late]) }
  labeled = lines.find_where(line => line.id == @labels[label]) else panic("a label has a line")
  lines.insert(if rng.below(2) == 0 { labeled } else { 1 + rng.below(lines.size - 1) }, added)
  @next_id += 1
}

// Lays everything out in any order, with a variable that nothing names. All names but those of
// tests and variables start with `prefix`. Spare labels, which nothing uses, divide the code
// differently each time.
pub fn Program.source(self, edit rng: Rng, prefix: Str, has_spare_labels: Bool = false) -> Text {
  var pieces: List<Text> = [
    "ret\n".repeat(rng.below(4)),
    "var unused{rng.below(2)}: zeros {1 + rng.below(100)}\n",
  ]
  for index, routine in @routines {
    var text = ""
    for line in routine {
      labels = labels_of(index).filter(label => @labels[label] == line.id)
      if index < test_count and labels.has(start_of(index)) {
        text.add("test {test_name(index)}:\n")
      }

      for label in labels { text.add("{label.name(prefix)}: ") }
      if labels.is_empty() and has_spare_labels and rng.below(4) == 0 {
        text.add("{prefix}_spare{line.id}: ")
      }

      var operands = line.registers.map(number => "r{number}")
      if line.last is some(last) { operands.push(@operand_text(last, prefix)) }
      text.add("{line.op} {operands.join(", ")}\n")
    }

    pieces.push(text)
  }

  for id, words in @arrays {
    keyword = if @variables.has(id) { "var" } else { "const" }
    lines = words.map(word => "word {@operand_text(word, prefix)}\n")
    pieces.push("{keyword} {@array_name(id, prefix)}:\n{lines.join("")}")
  }

  rng.shuffle(edit pieces)
  pieces.join("")
}

fn Program.operand_text(self, operand: Operand, prefix: Str) -> Text {
  match operand {
    :register(number) => "r{number}"
    :number(number) => "{number}"
    :label(label) => label.name(prefix)
    :array(id, _) => @array_name(id, prefix)
  }
}

fn Label.name(self, prefix: Str) -> Text { "{prefix}_routine{@routine}_{@spot.name}" }

fn Program.array_name(self, id: ArrayId, prefix: Str) -> Text {
  @variables.get(id) else "{prefix}_{id.name}"
}

// Returns the id of the line that's `offset` after the label with this name in the source.
pub fn Program.line_named(self, name: Str, offset: Int, prefix: Str) -> Int {
  label = @labels.keys().first_where(it => it.name(prefix) == name) else panic("no such label")
  lines = @routines[label.routine]
  lines[@position_in(lines, label) + offset].id
}

pub fn Program.array_named(self, name: Str, prefix: Str) -> ArrayId {
  @arrays.keys().first_where(id => @array_name(id, prefix) == name) else panic("no such array")
}

pub type Ending = passed | failed | cut_short

// A store to a variable, or a load of a word that the run hadn't stored to.
pub data Access {
  id: ArrayId,
  offset: Int,
  is_store: Bool,
  line_at: Size,  // the position of its line in the trace
}

// A store minds only whether the word is there. Labels of one line are one address.
pub fn Access.has_changed(self, original: Program, edited: Program) -> Bool {
  (was, now) = (original.arrays[@id].get(@offset), edited.arrays[@id].get(@offset))
  if @is_store { return (was is none) != (now is none) }
  if (was, now) is (some(:label(from)), some(:label(to))) {
    return original.labels[from] != edited.labels[to]
  }

  was != now
}

pub data Trace {
  name: Text,
  ending: Ending,
  lines: List<Line> = [],
  words: List<Access> = [],
  has_loaded_a_store: Bool = false,
  labels: List<Label> = [],  // that it started at or jumped to
}

fn test_name(index: Int) -> Text { "t{index}" }

pub fn test_names() -> List<Text> { List.filled_by(test_count, test_name) }

pub fn Program.traces(self) -> List<Trace> {
  List.filled_by(test_count, index => {
    var trace = Trace { name: test_name(index), ending: :cut_short }
    trace.ending = @run(index, edit trace) else :cut_short
    trace
  })
}

// Returns none for a crash, or for too many steps.
fn Program.run(self, entry: Int, edit trace: Trace) -> Ending? {
  lines = @routines.flatten()
  var registers = List.filled(6, Operand.number(0))
  var ram = Map<Int, Operand>(), words = copy @arrays
  var stack = List<Operand>(), returns = List<Int>()
  var at = @position_in(lines, start_of(entry))
  trace.labels.push(start_of(entry))
  loop {
    line = lines[at]
    trace.lines.push(line)
    at += 1

    values = line.registers.map(number => registers[number])
    x: Operand = match line.last {
      some(:register(number)) => registers[number]
      some(other) => other
      none => :number(0)
    }

    var is_taken = false
    match line.op {
      "set" => registers[line.registers[0]] = x
      "add" => registers[line.registers[0]] = try sum(values[1], x)
      "sub" => registers[line.registers[0]] = try sum(values[1], :number(-(try number_in(x))))
      "mul" | "div" | "rem" | "and" | "or" | "xor" | "shl" | "shr" => {
        answer = try calculate(line.op, try number_in(values[1]), try number_in(x))
        registers[line.registers[0]] = :number(Int(answer % (1 << 32)))
      }
      "store" => match try sum(values[1], x) {
        :number(address) => ram[try in_ram(address)] = values[0]
        :array(id, offset) if @variables.has(id) => {
          trace.words.push(Access { id, offset, is_store: true, line_at: trace.lines.size - 1 })
          if offset >= words[id].size { return none }
          words[id][offset] = values[0]
        }
        else => return none
      }
      "push" => stack.push(x)
      "pop" => registers[line.registers[0]] = try stack.pop()
      "load" => registers[line.registers[0]] = match try sum(values[1], x) {
        :number(address) => ram.get(try in_ram(address)) else :number(0)
        :array(id, offset) => {
          if trace.words.any(it => it.is_store and it.id == id and it.offset == offset) {
            trace.has_loaded_a_store = true
          } else {
            trace.words.push(Access { id, offset, is_store: false, line_at: trace.lines.size - 1 })
          }

          try words[id].get(offset)
        }
        else => return none
      }
      "expect" => if not try is_equal(values[0], x) { return :failed }
      "beq" => is_taken = try is_equal(values[0], values[1])
      "bne" => is_taken = not try is_equal(values[0], values[1])
      "bge" => is_taken = (try number_in(values[0])) >= (try number_in(values[1]))
      "blt" => is_taken = (try number_in(values[0])) < (try number_in(values[1]))
      "jump" => is_taken = true
      "call" => {
        returns.push(at)
        is_taken = true
      }
      "ret" => at = returns.pop() else return :passed
      else => panic("the model has no {line.op}")
    }

    if is_taken {
      :label(label) = x else return none
      trace.labels.push(label)
      at = @position_in(lines, label)
    }

    if (is_taken or line.op == "ret") and trace.lines.size > max_steps { return none }
  }
}

fn number_in(value: Operand) -> Int? {
  if value is :number(number) { number } else { none }
}

fn in_ram(address: Int) -> Int? {
  if address < 65_536 { address } else { none }
}

fn is_equal(left: Operand, right: Operand) -> Bool? {
  if left is :number(_) or right is :number(_) { left == right } else { none }
}

fn calculate(op: Str, left: i128, right: i128) -> i128? {
  if op is "div" | "rem" and right == 0 { return none }
  match op {
    "mul" => left * right
    "div" => left / right
    "rem" => left % right
    "and" => left & right
    "or" => left | right
    "xor" => left ^ right
    "shl" => if right < 32 { left << Int(right) } else { 0 }
    "shr" => if right < 32 { left >> Int(right) } else { 0 }
    else => panic("the model has no {op}")
  }
}

fn sum(left: Operand, right: Operand) -> Operand? {
  match (left, right) {
    (:number(a), :number(b)) => :number((a + b).floor_mod(1 << 32))
    (:number(a), :array(id, b)) | (:array(id, b), :number(a)) =>
      :array(id, offset: (a + b).floor_mod(1 << 32))
    else => none
  }
}
