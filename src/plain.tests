// A plain model of firmware for other tests: made-up programs, edits to them, and a slow machine
// that runs their source. It has no addresses, blocks or bit sets, and calls none of the real code.
import random { Rng }

pub const max_steps = 300

const routine_count = 10
const test_count = 4  // the first routines
const setup = 4       // the routine that each test calls first

// Words of RAM. Those before them hold numbers.
const label_slot = 8
const constant_slot = 9

// Lines, labels and constants have ids, which moving them doesn't change. A variable is a constant
// that's in `Program.variables`.
pub type Operand = register(Int) | number(Int) | label(Int) | constant(Int, offset: Int)

pub data Line { id: Int, op: Text, registers: List<Int>, last: Operand? }

const constant_count = 9

// Constants 0 to 2, 5 and 6 hold numbers, 3 and 7 hold labels to call, and 4 and 8 hold those that
// hold numbers. At first, 5 to 8 are the variables.
pub data Program {
  routines: List<List<Line>>,
  constants: List<List<Operand>>,
  variables: Map<Int, Text>,  // each one's name
  labels: Map<Int, Int>,      // the id of each one's line
  next_id: Int,
}

// Line `n` of routine `r` has the id 10 * r + n. Lines 0, 3 and 6 get a label with the same id.
pub fn Program.new(edit rng: Rng) -> Program {
  var routines = List<List<Line>>()
  for r in 0..routine_count {
    var lines = List.filled_by(9, n => Line { ..any_line(edit rng, r), id: 10 * r + n })
    lines[1] = Line { ..any_variable_line(edit rng), id: 10 * r + 1 }
    if r < test_count {
      lines[0] = Line { id: 10 * r, op: "call", registers: [], last: :label(10 * setup) }
    }

    // Often a branch comes to the next line whether it's taken or not.
    if rng.below(2) == 0 {
      lines[5] = Line { id: 10 * r + 5, op: "beq", registers: [2, 0], last: :label(10 * r + 6) }
    }

    if r == setup { lines = setup_lines(edit rng) }
    lines.push(Line { id: 10 * r + lines.size, op: "ret", registers: [], last: none })
    routines.push(lines)
  }

  constants = List.filled_by(constant_count, id => List.filled_by(4, _ => any_word(edit rng, id)))
  variables = Map.of([5, 6, 7, 8], id => (id, "variable{id}"))
  labeled = routines.flatten().filter(line => line.id % 10 is 0 | 3 | 6)
  labels = Map.of(labeled, line => (line.id, line.id))
  Program { routines, constants, variables, labels, next_id: 10 * routine_count }
}

// Puts addresses in the registers, in RAM and on the stack, for other lines to use.
fn setup_lines(edit rng: Rng) -> List<Line> {
  parts: List<(Text, List<Int>, Operand)> = [
    ("set", [3], any_word(edit rng, 4)),
    ("store", [3, 0], :number(constant_slot)),
    ("set", [4], any_word(edit rng, 3)),
    ("store", [4, 0], :number(label_slot)),
    ("push", [], any_word(edit rng, 3)),
    ("push", [], any_word(edit rng, 3)),
    ("push", [], any_word(edit rng, 3)),
    ("set", [4], any_word(edit rng, 3)),
  ]
  List.filled_by(parts.size, n => {
    (op, registers, last) = parts[n]
    Line { id: 10 * setup + n, op, registers, last }
  })
}

fn any_word(edit rng: Rng, constant: Int) -> Operand {
  match constant {
    3 | 7 => :label(10 * (routine_count - 1 - rng.below(2)) + [0, 0, 3, 6][rng.below(4)])
    4 | 8 => :constant([0, 1, 2, 5, 5, 6][rng.below(6)], offset: 0)
    else => :number(rng.below(8))
  }
}

// So that most runs end well, r1 is a number, r2 an index, r3 a constant and r4 a label, and the
// stack holds labels.
fn any_line(edit rng: Rng, routine: Int) -> Line {
  nearby = Operand.label(10 * routine + [0, 3, 6, 6, 6, 6][rng.below(6)])
  later = Operand.label(10 * min(routine + 1 + rng.below(5), routine_count - 1))
  is_leaf = routine >= routine_count - 2
  arithmetic = ["sub", "mul", "div", "rem", "or", "xor", "shl", "shr"][rng.below(8)]
  of_variable = any_variable_line(edit rng)
  choices: List<(Text, List<Int>, Operand?)> = [
    ("add", [1, 1], :number(1 + rng.below(5))),
    ("add", [1, 1], :register(2)),
    (arithmetic, [1, 1], :number([1, 2, 3, 31, 32][rng.below(5)])),
    (arithmetic, [1, 1], :register(2)),
    ("and", [2, 1], :number(3)),
    ("set", [3], any_word(edit rng, 4)),
    ("set", [4], any_word(edit rng, 3)),
    (["add", "sub"][rng.below(2)], [3, 3], :register(2)),
    ("load", [1, 3], :register(2)),
    ("load", [3, 2], :constant(4, offset: 0)),
    ("load", [4, 2], :constant(3, offset: 0)),
    (of_variable.op, of_variable.registers, of_variable.last),
    ("store", [1, 2], :number(0)),
    ("load", [1, 2], :number(0)),
    (["store", "load"][rng.below(2)], [3, 0], :number(constant_slot)),
    ("store", [4, 0], :number(label_slot)),
    ("load", [4, 0], :number(label_slot)),
    ("push", [], [Operand.register(4), any_word(edit rng, 3)][rng.below(2)]),
    ("pop", [4], none),
    (["blt", "bge"][rng.below(2)], [2, 1], nearby),
    (["beq", "bne"][rng.below(2)], [2, 0], nearby),
    ("expect", [2], :number(0)),
    // The rest leave the routine.
    ("call", [], later),
    ("call", [], :register(4)),
    ("call", [], :register(4)),
    ("jump", [], later),
    if rng.below(2) == 0 { ("jump", [], :register(4)) } else { ("bne", [2, 0], :register(4)) },
  ]
  (op, registers, last) = choices[rng.below(choices.size - if is_leaf { 5 } else { 0 })]
  Line { id: 0, op, registers, last }
}

// Loads from a variable or stores to one. What r3 points to may be a constant.
fn any_variable_line(edit rng: Rng) -> Line {
  (register, id) = [(1, 5), (1, 5), (1, 6), (4, 7), (4, 7), (3, 8)][rng.below(6)]
  op = if rng.below(if id == 7 { 4 } else { 2 }) == 0 { "store" } else { "load" }
  if rng.below(10) == 0 {
    return Line { id: 0, op, registers: [1, 3], last: :register(2) }
  }

  Line { id: 0, op, registers: [register, 2], last: :constant(id, offset: 0) }
}

// Replaces an instruction or a word, perhaps with the same again.
pub fn Program.replace_something(edit self, edit rng: Rng) {
  if rng.below(3) == 0 {
    @replace_word(edit rng)
  } else {
    routine = rng.below(routine_count)
    edit line = @routines[routine][rng.below(@routines[routine].size - 1)]
    line = Line { ..any_line(edit rng, routine), id: line.id }
  }
}

fn Program.replace_word(edit self, edit rng: Rng) {
  id = rng.below(constant_count)
  if not @constants[id].is_empty() {
    @constants[id][rng.below(@constants[id].size)] = any_word(edit rng, id)
  }
}

// Replaces some words, and gives one constant or variable any size up to 5.
pub fn Program.edit_words(edit self, edit rng: Rng) {
  for _ in 0..6 { @replace_word(edit rng) }
  (id, size) = (rng.below(constant_count), rng.below(6))
  @constants[id].truncate(size)
  while @constants[id].size < size { @constants[id].push(any_word(edit rng, id)) }
}

// Turns a variable into a constant or back, or swaps the names of two variables. Returns their ids.
pub fn Program.redeclare(edit self, edit rng: Rng) -> List<Int> {
  (id, other) = (rng.below(constant_count), rng.below(constant_count))
  if not @variables.has(id) {
    @give_new_name(id)
  } else if other != id and @variables.has(other) {
    name = copy @variables[id]
    @variables[id] = replace(edit @variables[other], name)
    return [id, other]
  } else {
    _ = @variables.swap_remove(id)
  }

  [id]
}

// Renames any of the variables, up to `limit` of them.
pub fn Program.rename_variables(edit self, edit rng: Rng, limit: Size = constant_count) {
  var ids = @variables.keys()
  rng.shuffle(edit ids)
  for id in ids.first_items(min(limit, 1 + rng.below(constant_count))) { @give_new_name(id) }
}

pub fn Program.rename_every_variable(edit self) {
  for id in @variables.keys() { @give_new_name(id) }
}

// Adds a copy of variable 5, and sends some references to it and to 6 to any of the three. Then
// renames every variable.
pub fn Program.part_and_join(edit self, edit rng: Rng) {
  @constants.push(copy @constants[5])
  @give_new_name(constant_count)
  for edit lines in @routines {
    for edit line in lines {
      if edit line.last is some(last) { redirect(edit last, edit rng) }
    }
  }

  for edit words in @constants {
    for edit word in words { redirect(edit word, edit rng) }
  }

  @rename_every_variable()
}

fn redirect(edit operand: Operand, edit rng: Rng) {
  if operand is :constant(5 | 6, _) and rng.below(3) == 0 {
    operand = :constant([5, 6, constant_count][rng.below(3)], offset: 0)
  }
}

// Returns the old and the new id of the variable in each line and word that any test could reach.
// `edited` may differ only in which variables they name.
pub fn Program.references(self, edited: Program) -> List<(Int, Int)> {
  (old_lines, new_lines) = (@routines.flatten(), edited.routines.flatten())
  var pending = List.filled_by(test_count, index => Operand.label(10 * index))
  var lines_seen = Set<Int>(), constants_seen = Set<Int>()
  var operands = List<(Operand, Operand)>()
  while pending.pop() is some(place) {
    done = operands.size
    if place is :constant(id, _) and constants_seen.add(id) {
      for offset, word in @constants[id] { operands.push((word, edited.constants[id][offset])) }
    } else if place is :label(id) {
      var at = old_lines.find_where(line => line.id == @labels[id]) else panic("a label has a line")
      while lines_seen.add(at) {
        if (old_lines[at].last, new_lines[at].last) is (some(was), some(now)) {
          operands.push((was, now))
        }

        if old_lines[at].op is not "jump" | "ret" { at += 1 }
      }
    }

    pending.append(operands[done..].map(((was, _)) => was))
  }

  operands.filter_map(pair => match pair {
    (:constant(from, _), :constant(to, _)) if @variables.has(from) => (from, to)
    else => none
  })
}

// Whether these two variables go together more often than either does with any other.
pub fn is_renaming(references: [(Int, Int)], from: Int, to: Int) -> Bool {
  together = references.count(it => it == (from, to))
  together > 0 and references.all(other => {
    (other.0 == from) == (other.1 == to) or references.count(it => it == other) < together
  })
}

// Makes it a variable, with a name that none has had.
fn Program.give_new_name(edit self, id: Int) {
  @variables[id] = "renamed{@next_id}"
  @next_id += 1
}

pub fn Program.shorten_constants(edit self, edit rng: Rng) {
  for edit words in @constants {
    if rng.below(4) == 0 { words.truncate(rng.below(words.size)) }
  }
}

pub fn Program.insert_or_remove_something(edit self, edit rng: Rng) {
  routine = rng.below(routine_count)
  at = 1 + rng.below(@routines[routine].size - 1)
  constant = rng.below(constant_count)
  match rng.below(5) {
    0 => {
      @routines[routine].insert(at, Line { ..any_line(edit rng, routine), id: @next_id })
      @next_id += 1
    }
    1 => if at < @routines[routine].size - 1 { @remove_at(routine, at) }
    2 => @labels[any_label(edit rng, routine)] = @routines[routine][at].id
    3 => @constants[constant].push(any_word(edit rng, constant))
    else => _ = @constants[constant].pop()
  }
}

fn any_label(edit rng: Rng, routine: Int) -> Int { 10 * routine + 3 * rng.below(3) }

// The line's labels pass to the next.
fn Program.remove_at(edit self, routine: Int, at: Int) {
  removed = @routines[routine][at].id
  @routines[routine].remove(at)
  for label in @labels.keys() {
    if @labels[label] == removed { @labels[label] = @routines[routine][at].id }
  }
}

// Code that takes the place of such a line can't be told from that line, moved and renamed.
fn Line.is_like(self, other: Line) -> Bool {
  @op == other.op and @registers == other.registers and match (@last, other.last) {
    (some(:label(_)), some(:label(_))) | (some(:constant(_, _)), some(:constant(_, _))) => true
    else => @last == other.last
  }
}

pub fn Program.is_like_next(self, id: Int) -> Bool {
  lines = @routines.flatten()
  lines.find_where(line => line.id == id) is some(at) and lines[at].is_like(lines[at + 1])
}

// Removes a line that's unlike the next, and returns its id.
pub fn Program.remove_line(edit self, edit rng: Rng) -> Int {
  loop {
    routine = rng.below(routine_count)
    lines = @routines[routine]
    at = rng.below(lines.size)
    if at == lines.size - 1 or lines[at].is_like(lines[at + 1]) { continue }
    id = lines[at].id
    @remove_at(routine, at)
    return id
  }
}

// Moves a label to an unlike line of its routine, and returns the label's id.
pub fn Program.move_label(edit self, edit rng: Rng) -> Int {
  loop {
    routine = rng.below(routine_count)
    lines = @routines[routine]
    label = any_label(edit rng, routine)
    to = lines[rng.below(lines.size)]
    if lines.any(line => line.id == @labels[label] and line.is_like(to)) { continue }
    @labels[label] = to.id
    return label
  }
}

// Returns the labels that share a line with the start of a test, whose name never changes.
pub fn Program.labels_at_tests(self) -> List<(Int, Int)> {
  List.filled_by(test_count, index => 10 * index).flat_map(entry => {
    @labels.keys().filter(label => @labels[label] == @labels[entry]).map(label => (entry, label))
  })
}

// Adds a line that's unlike the others in its routine, since a copy can't be told from a line that
// moved. With `is_harmless`, it writes its id to r5, which nothing reads.
pub fn Program.add_line(edit self, edit rng: Rng, is_harmless: Bool) {
  routine = rng.below(routine_count)
  edit lines = @routines[routine]
  var added = Line { id: @next_id, op: "set", registers: [5], last: :number(@next_id) }
  if not is_harmless {
    drawn = any_line(edit rng, routine)
    if lines.all(line => Line { ..line, id: drawn.id } != drawn) {
      added = Line { ..drawn, id: @next_id }
    }
  }

  // Half of them go just before a label, where there's more than one way to the next line.
  label = 10 * routine + [3, 6][rng.below(2)]
  labeled = lines.find_where(line => line.id == @labels[label]) else panic("a label has a line")
  lines.insert(if rng.below(2) == 0 { labeled } else { 1 + rng.below(lines.size - 1) }, added)
  @next_id += 1
}

// Lays everything out in any order, with a variable that nothing names. All names but those of
// tests and variables start with `prefix`. Spare labels, which nothing uses, divide the code
// differently each time.
pub fn Program.source(self, edit rng: Rng, prefix: Str, has_spare_labels: Bool = false) -> Text {
  var pieces: List<Text> = [
    "ret\n".repeat(rng.below(4)),
    "var unused{rng.below(2)}: zeros {1 + rng.below(100)}\n",
  ]
  for index, routine in @routines {
    var text = ""
    for line in routine {
      labels = [0, 3, 6].map(n => 10 * index + n).filter(label => @labels[label] == line.id)
      if index < test_count and labels.has(10 * index) { text.add("test t{index}:\n") }
      for label in labels { text.add("{prefix}_line{label}: ") }
      if labels.is_empty() and has_spare_labels and rng.below(4) == 0 {
        text.add("{prefix}_spare{line.id}: ")
      }

      var operands = line.registers.map(number => "r{number}")
      if line.last is some(last) { operands.push(@operand_text(last, prefix)) }
      text.add("{line.op} {operands.join(", ")}\n")
    }

    pieces.push(text)
  }

  for id, words in @constants {
    keyword = if @variables.has(id) { "var" } else { "const" }
    lines = words.map(word => "word {@operand_text(word, prefix)}\n")
    pieces.push("{keyword} {@operand_text(:constant(id, offset: 0), prefix)}:\n{lines.join("")}")
  }

  rng.shuffle(edit pieces)
  pieces.join("")
}

fn Program.operand_text(self, operand: Operand, prefix: Str) -> Text {
  match operand {
    :register(number) => "r{number}"
    :number(number) => "{number}"
    :label(id) => "{prefix}_line{id}"
    :constant(id, _) => @variables.get(id) else "{prefix}_constant{id}"
  }
}

pub type Ending = passed | failed | cut_short

// A store to a variable, or a load of a word that the run hadn't stored to.
pub data Access {
  id: Int,
  offset: Int,
  is_store: Bool,
  line_at: Size,  // the position of its line in the trace
}

// A store minds only whether the word is there. Labels of one line are one address.
pub fn Access.has_changed(self, original: Program, edited: Program) -> Bool {
  (was, now) = (original.constants[@id].get(@offset), edited.constants[@id].get(@offset))
  if @is_store { return (was is none) != (now is none) }
  if (was, now) is (some(:label(from)), some(:label(to))) {
    return original.labels[from] != edited.labels[to]
  }

  was != now
}

pub data Trace {
  name: Text,
  ending: Ending,
  lines: List<Line> = [],
  words: List<Access> = [],
  has_loaded_a_store: Bool = false,
  labels: List<Int> = [],  // that it started at or jumped to
}

pub fn Program.traces(self) -> List<Trace> {
  List.filled_by(test_count, index => {
    var trace = Trace { name: "t{index}", ending: :cut_short }
    trace.ending = @run(index, edit trace) else :cut_short
    trace
  })
}

// Returns none for a crash, or for too many steps.
fn Program.run(self, entry: Int, edit trace: Trace) -> Ending? {
  lines = @routines.flatten()
  var registers = List.filled(6, Operand.number(0))
  var ram = Map<Int, Operand>(), words = copy @constants
  var stack = List<Operand>(), returns = List<Int>()
  var at = try lines.find_where(line => line.id == @labels[10 * entry])
  trace.labels.push(10 * entry)
  loop {
    line = lines[at]
    trace.lines.push(line)
    at += 1

    values = line.registers.map(number => registers[number])
    x: Operand = match line.last {
      some(:register(number)) => registers[number]
      some(other) => other
      none => :number(0)
    }

    var is_taken = false
    match line.op {
      "set" => registers[line.registers[0]] = x
      "add" => registers[line.registers[0]] = try sum(values[1], x)
      "sub" => registers[line.registers[0]] = try sum(values[1], :number(-(try number_in(x))))
      "mul" | "div" | "rem" | "and" | "or" | "xor" | "shl" | "shr" => {
        answer = try calculate(line.op, try number_in(values[1]), try number_in(x))
        registers[line.registers[0]] = :number(Int(answer % (1 << 32)))
      }
      "store" => match try sum(values[1], x) {
        :number(address) => ram[try in_ram(address)] = values[0]
        :constant(id, offset) if @variables.has(id) => {
          trace.words.push(Access { id, offset, is_store: true, line_at: trace.lines.size - 1 })
          if offset >= words[id].size { return none }
          words[id][offset] = values[0]
        }
        else => return none
      }
      "push" => stack.push(x)
      "pop" => registers[line.registers[0]] = try stack.pop()
      "load" => registers[line.registers[0]] = match try sum(values[1], x) {
        :number(address) => ram.get(try in_ram(address)) else :number(0)
        :constant(id, offset) => {
          if trace.words.any(it => it.is_store and it.id == id and it.offset == offset) {
            trace.has_loaded_a_store = true
          } else {
            trace.words.push(Access { id, offset, is_store: false, line_at: trace.lines.size - 1 })
          }

          try words[id].get(offset)
        }
        else => return none
      }
      "expect" => if not try is_equal(values[0], x) { return :failed }
      "beq" => is_taken = try is_equal(values[0], values[1])
      "bne" => is_taken = not try is_equal(values[0], values[1])
      "bge" => is_taken = (try number_in(values[0])) >= (try number_in(values[1]))
      "blt" => is_taken = (try number_in(values[0])) < (try number_in(values[1]))
      "jump" => is_taken = true
      "call" => {
        returns.push(at)
        is_taken = true
      }
      "ret" => at = returns.pop() else return :passed
      else => panic("the model has no {line.op}")
    }

    if is_taken {
      :label(label) = x else return none
      trace.labels.push(label)
      at = try lines.find_where(other => other.id == @labels[label])
    }

    if (is_taken or line.op == "ret") and trace.lines.size > max_steps { return none }
  }
}

fn number_in(value: Operand) -> Int? {
  if value is :number(number) { number } else { none }
}

fn in_ram(address: Int) -> Int? {
  if address < 65_536 { address } else { none }
}

fn is_equal(left: Operand, right: Operand) -> Bool? {
  if left is :number(_) or right is :number(_) { left == right } else { none }
}

fn calculate(op: Str, left: i128, right: i128) -> i128? {
  if op is "div" | "rem" and right == 0 { return none }
  match op {
    "mul" => left * right
    "div" => left / right
    "rem" => left % right
    "and" => left & right
    "or" => left | right
    "xor" => left ^ right
    "shl" => if right < 32 { left << Int(right) } else { 0 }
    "shr" => if right < 32 { left >> Int(right) } else { 0 }
    else => panic("the model has no {op}")
  }
}

fn sum(left: Operand, right: Operand) -> Operand? {
  match (left, right) {
    (:number(a), :number(b)) => :number((a + b).floor_mod(1 << 32))
    (:number(a), :constant(id, b)) | (:constant(id, b), :number(a)) =>
      :constant(id, offset: (a + b).floor_mod(1 << 32))
    else => none
  }
}
