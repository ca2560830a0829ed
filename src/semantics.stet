// What a run is, as MACHINE.md describes it, one instruction at a time. This is only for claims. It
// shares no code with the machine that's built, which is proved to follow it.
import bitset { BitSet }
import ./images { Edge, Image, Part }
import ./instructions { Instruction, Op, Word }

// An address of code is known by where it was written.
pub spec type Value = number(u32) | code(Edge) | array(index: u32, offset: u32)

pub spec type Status = running | passed | failed | crashed

// What a run has stored in variables, by index and offset.
pub type Stored = SpecMap<(Int, Int), Value>

pub spec data State {
  status: Status,
  address: Int,
  registers: List<Value>,
  ram: List<Value>,
  stored: Stored,
  stack: List<Value>,
  callers: List<Value>,  // return addresses
}

// What an instruction does, once its operands are known.
pub spec type Action =
  | set(Value)
  | load_ram(Int)
  | load_word(index: u32, offset: u32)
  | store(Int)
  | store_word(index: u32, offset: u32)
  | push
  | pop
  | go_on  // after a branch or an `expect`
  | jump(Edge)
  | call(Edge)
  | ret
  | fail_test
  | crash

// Whether this is a true record of the test that starts at `entry`: the test passes or fails as
// `has_passed` says, and the set has every block, word, store and edge that it touches.
pub spec fn is_record_of(set: BitSet, has_passed: Bool, image: Image, entry: Int) -> Bool {
  opaque
  any steps: Steps {
    ends(image, entry, steps.count, has_passed) and covers(set, image, entry, steps.count)
  }
}

pub proof fn larger_record_is_true(
  set: BitSet,
  larger: BitSet,
  has_passed: Bool,
  image: Image,
  entry: Int,
) {
  require is_record_of(set, has_passed, image, entry)
  require every unit: Int {
    if set.has(unit) { larger.has(unit) }
  }

  claim is_record_of(larger, has_passed, image, entry)
}

// Whether a run from `entry` passes or fails as `has_passed` says, within this many steps.
pub spec fn ends(image: Image, entry: Int, steps: Int, has_passed: Bool) -> Bool {
  state_after(image, entry, steps).status == if has_passed { :passed } else { :failed }
}

// Whether the set has all that a run touches in its first steps.
pub spec fn covers(set: BitSet, image: Image, entry: Int, steps: Int) -> Bool {
  opaque
  every part: Part {
    if run_touches(image, entry, steps, part) { set.has(image.unit_of(part)) }
  }
}

// A number of steps, which may be more than an Int can hold.
pub spec data Steps { count: Int }

pub spec fn run_touches(image: Image, entry: Int, steps: Int, part: Part) -> Bool {
  decreases steps

  steps > 0
    and (run_touches(image, entry, steps - 1, part)
      or touches(image, state_after(image, entry, steps - 1), part))
}

// Whether the next step runs this instruction, reads this word, makes this store or takes this
// edge. Loading what the run stored in a variable doesn't read its first value.
pub spec fn touches(image: Image, state: State, part: Part) -> Bool {
  state.status is :running and image.has(part) and match part {
    :instruction(address) => address == state.address
    :word(array, at) => next_action(image, state) is :load_word(index, offset)
      and index == array
      and offset == at
      and not state.stored.has((array, at))
    :store(array, at) =>
      next_action(image, state) is :store_word(index, offset) and index == array and offset == at
    :edge(edge) => edge_taken(state, next_action(image, state)) == edge
  }
}

pub spec fn state_after(image: Image, entry: Int, steps: Int) -> State {
  decreases steps

  if steps <= 0 { start(entry) } else { step(image, state_after(image, entry, steps - 1)) }
}

pub spec fn start(entry: Int) -> State {
  State {
    status: :running,
    address: entry,
    registers: zeros(16),
    ram: zeros(65_536),
    stored: SpecMap<(Int, Int), Value>(),
    stack: [],
    callers: [],
  }
}

pub spec fn zeros(count: Size) -> [Value] {
  opaque

  claim result.size == count and every value in result { value == :number(0) }

  range_list(0, count).map(_ => Value.number(0))
}

pub spec fn step(image: Image, state: State) -> State {
  opaque
  if state.status is not :running { return state }
  instruction = image.code.get(state.address) else return State { ..state, status: :crashed }
  act(image, state, instruction, next_action(image, state))
}

pub spec fn act(image: Image, state: State, instruction: Instruction, action: Action) -> State {
  crashed = State { ..state, status: :crashed }
  next = State { ..state, address: state.address + 1 }
  a = Int(instruction.a)
  match action {
    :set(value) => State { ..next, registers: written(state.registers, a, value) }
    :load_ram(at) => State { ..next, registers: written(state.registers, a, cell(state.ram, at)) }
    :load_word(index, offset) => {
      word = image.word_at(index, offset) else return crashed
      value =
        state.stored.get((Int(index), Int(offset))) else value_of(word, :by_word(index, offset))
      State { ..next, registers: written(state.registers, a, value) }
    }
    :store(at) => State { ..next, ram: written(state.ram, at, cell(state.registers, a)) }
    :store_word(index, offset) => {
      if not image.has(:store(index, offset)) { return crashed }
      State {
        ..next,
        stored: state.stored.with_entry((Int(index), Int(offset)), cell(state.registers, a)),
      }
    }
    :push => {
      if state.stack.size == 65_536 { return crashed }
      State { ..next, stack: state.stack + [last_operand(state, instruction)] }
    }
    :pop => {
      top = state.stack.last() else return crashed
      State {
        ..next,
        registers: written(state.registers, a, top),
        stack: state.stack[..state.stack.size - 1],
      }
    }
    :go_on => next
    :jump(edge) => follow(image, state, edge)
    :call(edge) => {
      if state.callers.size == 65_536 { return crashed }
      follow(
        image,
        State { ..state, callers: state.callers + [Value.code(:onward(state.address))] },
        edge,
      )
    }
    :ret => {
      top = state.callers.last() else return State { ..state, status: :passed }
      :code(edge) = top else return crashed
      follow(image, State { ..state, callers: state.callers[..state.callers.size - 1] }, edge)
    }
    :fail_test => State { ..state, status: :failed }
    :crash => crashed
  }
}

spec fn follow(image: Image, state: State, edge: Edge) -> State {
  address = image.target_of(edge) else return State { ..state, status: :crashed }
  State { ..state, address }
}

pub spec fn edge_taken(state: State, action: Action) -> Edge? {
  match action {
    :go_on => Edge.onward(state.address)
    :jump(edge) | :call(edge) => edge
    :ret => if state.callers.last() is some(:code(edge)) { edge } else { none }
    else => none
  }
}

pub spec fn next_action(image: Image, state: State) -> Action {
  instruction = image.code.get(state.address) else return :crash
  (a, b) = (cell(state.registers, instruction.a), cell(state.registers, instruction.b))
  action_of(instruction.op, a, b, last_operand(state, instruction))
}

pub spec fn last_operand(state: State, instruction: Instruction) -> Value {
  if instruction.c != 0 { return cell(state.registers, instruction.c) }
  value_of(instruction.word, :by_instruction(state.address))
}

pub spec fn action_of(op: Op, a: Value, b: Value, x: Value) -> Action {
  opaque
  match op {
    :set => :set(x)
    :add => set_to(sum(b, x))
    :subtract => {
      :number(amount) = x else return :crash
      set_to(sum(b, :number(u32(0) -% amount)))
    }
    :multiply | :divide | :remainder | :bit_and | :bit_or | :bit_xor | :shift_left
        | :shift_right => {
      (:number(left), :number(right)) = (b, x) else return :crash
      answer = calculate(op, left, right) else return :crash
      :set(:number(answer))
    }
    :load => match sum(b, x) {
      some(:number(at)) if at < 65_536 => :load_ram(at)
      some(:array(index, offset)) => :load_word(index, offset)
      else => :crash
    }
    :store => match sum(b, x) {
      some(:number(at)) if at < 65_536 => :store(at)
      some(:array(index, offset)) => :store_word(index, offset)
      else => :crash
    }
    :push => :push
    :pop => :pop
    :if_equal | :if_not_equal => {
      if a is not :number(_) and b is not :number(_) { return :crash }
      if (a == b) == (op is :if_equal) { jump_to(x) } else { :go_on }
    }
    :if_below | :if_not_below => {
      (:number(left), :number(right)) = (a, b) else return :crash
      if (left < right) == (op is :if_below) { jump_to(x) } else { :go_on }
    }
    :jump => jump_to(x)
    :call => if x is :code(edge) { :call(edge) } else { :crash }
    :ret => :ret
    :assert_equal => {
      if a is not :number(_) and x is not :number(_) { return :crash }
      if a == x { :go_on } else { :fail_test }
    }
  }
}

spec fn set_to(value: Value?) -> Action {
  if value is some(known) { :set(known) } else { :crash }
}

spec fn jump_to(target: Value) -> Action {
  if target is :code(edge) { :jump(edge) } else { :crash }
}

pub spec fn sum(left: Value, right: Value) -> Value? {
  match (left, right) {
    (:number(a), :number(b)) => Value.number(a +% b)
    (:array(index, a), :number(b)) | (:number(a), :array(index, b)) => Value.array(index, a +% b)
    else => none
  }
}

pub spec fn calculate(op: Op, left: u32, right: u32) -> u32? {
  match op {
    :multiply => left *% right
    :divide if right != 0 => left / right
    :remainder if right != 0 => left % right
    :bit_and => left & right
    :bit_or => left | right
    :bit_xor => left ^ right
    :shift_left => if right < 32 { left <<% right } else { 0 }
    :shift_right => if right < 32 { left >> right } else { 0 }
    else => none
  }
}

pub spec fn value_of(word: Word, written_at: Edge) -> Value {
  match word {
    :number(number) => :number(number)
    :address(:code(_)) => :code(written_at)
    :address(:array(index)) => :array(index, 0)
  }
}

pub spec fn cell(memory: [Value], at: Int) -> Value { memory.get(at) else :number(0) }

pub spec fn written(memory: [Value], at: Int, value: Value) -> [Value] {
  if 0 <= at < memory.size { memory.with_item_at(at, value) } else { memory }
}
