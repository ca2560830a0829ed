// Runs a test on the invented machine, and notes each unit that it touches.
//
// The machine never lets a program see where its code or arrays are. A value is marked as a number
// or an address, an address can only be stored, followed or moved within its array, and return
// addresses have a stack of their own. That's why moving things can't change how a test ends.
import bitset { BitSet }
import ./images { Edge, Image, Part }
import ./instructions { Op, Register, Word, register_count }
import ./semantics { Action, State, Steps, Stored, state_after }

part proofs/loading, proofs/running, proofs/blocks

const ram_words = 1 << 16
const stack_words = 1 << 16  // for values, and again for return addresses

pub table Crash     | message: Str {
  divided_by_zero   | "it divided by zero"
  address_as_number | "it used an address as a number"
  outside_ram       | "it reached outside RAM"
  outside_constant  | "it read outside a constant"
  outside_variable  | "it reached outside a variable"
  not_ram           | "it wrote to something that isn't RAM"
  not_code          | "it jumped to something that isn't code"
  stack_full        | "a stack overflowed"
  stack_empty       | "it popped an empty stack"
}

// In `failed`, a value that's an address is none.
pub type Outcome =
  | passed
  | failed(address: u32, found: u32?, expected: u32?)
  | crashed(address: u32, Crash)
  | out_of_steps

// A run that's cut short may be given blocks that it was about to enter.
pub data Run { outcome: Outcome, touched: BitSet }

// The high half of a value is its tag, and the low half is a number, an edge or an offset in a
// array. An address of code is held as its edge, so a jump through a register can tell where the
// address was written.
type Value = u64

const number_tag = 0
const code_tag = 1
const first_array_tag = 2

// An instruction that's ready to run. Register 0 and an unused word are both zero, so its last
// operand is `registers[c] | word` with no test of which it has.
type Step { op: Op, a: Register, b: Register, c: Register, onward: u32, word: Value }

// The `onward` edge of a step that has none. Unit 0 is a block, and an optional would be larger.
const no_edge = 0

// Where an array's words are in `Flash.words`. Each word of a variable also has a *slot*, which
// holds what a run has stored there.
type Extent { start: Size, size: Size, first_slot: Size? }

// An image in the form that's quickest to run. Any number of tests can share one.
pub type Flash {
  pub readonly image: read Image,
  steps: List<Step> = [],
  words: List<Value> = [],
  extents: List<Extent> = [],
  block_count: Size,
  stores_start: Size,  // the unit of the first slot
  edges_start: Size,
  targets: List<u32>,  // for each edge, the address that it leads to
}

pub fn Flash.new(image: Image) -> Flash {
  claim result.is_of(image)

  edges_start = image.edges_start()
  targets = List.filled(image.unit_count() - edges_start, u32(0))
  var flash = Flash {
    image,
    block_count: image.block_count(),
    stores_start: image.first_store(0),
    edges_start,
    targets,
  }

  for address, it in image.code {
    invariant flash.steps.size == address
    invariant knows_targets(image, flash.targets, address, 0, 0)

    word =
      flash.value_of(it.word, image.address_edge(address), proof_only(:by_instruction(address)))
    onward = image.onward_edge(address)
    if onward is some(edge) {
      flash.note_target(edge, u32(address + 1), proof_only(:onward(address)))
    }

    flash.steps.push(Step {
      op: it.op,
      a: it.a,
      b: it.b,
      c: it.c,
      onward: onward else no_edge,
      word,
    })
  }

  for index, array in image.arrays {
    invariant flash.extents.size == index
      and flash.words.size == images.words_before(image.arrays, index)

    spec earlier = flash.words
    first_slot: Size? = if array.is_variable {
      image.first_store(index) - flash.stores_start
    } else {
      none
    }

    flash.extents.push(Extent { start: flash.words.size, size: array.words.size, first_slot })
    for offset, word in array.words {
      invariant flash.words.size == earlier.size + offset and earlier.is_prefix_of(flash.words)
      invariant holds_words(image, flash.words, index, earlier.size, offset)
      invariant knows_targets(image, flash.targets, image.code.size, index, offset)

      value =
        flash.value_of(word, image.word_edge(index, offset), proof_only(:by_word(index, offset)))
      flash.words.push(value)
    }
  }

  flash
}

fn Flash.note_target(edit self, unit: u32, target: u32, edge: ProofOnly<Edge>) {
  proved require @edges_start == @image.edges_start()
  proved require @image.is_unit_of(edge, unit) and @image.target_of(edge) == Int(target)
  claim @learned_target(old @targets, edge)

  @targets[unit - @edges_start] = target
  prove every other: Edge {
    if other == edge or knows_target(@image, old @targets, other) {
      knows_target(@image, @targets, other)
    }
  } by {
    if @image.has(:edge(other)) and @image.unit_of(:edge(other)) == unit {
      images.units_are_distinct(@image, :edge(other), :edge(edge))
    }
  }
}

// For an address of code, this also notes where its edge leads.
fn Flash.value_of(edit self, word: Word, edge: u32?, site: ProofOnly<Edge>) -> Value {
  proved require @edges_start == @image.edges_start() and @image.is_unit_of(site, edge)
  proved require @image.target_of(site) == images.code_address(word)
  claim result == bits_of(@image, semantics.value_of(word, site))
  claim @learned_target(old @targets, site)

  match word {
    :number(bits) => bits
    :address(:code(target)) => {
      unit = edge else panic("an address of code is an edge")
      @note_target(unit, target, site)
      (u64(code_tag) << 32) | unit
    }
    :address(:array(index)) => (u64(index) + first_array_tag) << 32
  }
}

// Starts with zeros in the registers and RAM, and each variable's first values. The test passes
// when it returns from `entry`. It's stopped at the first branch that it takes after running more
// than `max_steps` instructions.
pub fn Flash.run(self, entry: u32, max_steps: Size) -> Run {
  proved require @is_of(@image)

  // Every instruction that ran, word that was read or stored to and edge that was taken is in the
  // record.
  claim if result.outcome is :passed | :failed(_, _, _) {
    semantics.is_record_of(result.touched, result.outcome is :passed, @image, entry)
  }

  var marks = List.filled(@image.unit_count().ceil_div(64), u64(0))
  outcome = @execute(entry, max_steps, edit marks)

  // The blocks follow from the edges, which is quicker than marking one at every step.
  spec marked = marks
  var touched = BitSet.of_words(marks), done = @edges_start
  spec has_result = outcome is :passed | :failed(_, _, _)

  @add_blocks(entry, edit touched)
  while touched.first_from(done) is some(edge) {
    invariant if has_result { has_whole_runs(@image, touched) }
    invariant every unit: Int {
      if is_marked(marked, unit) { touched.has(unit) }
    }

    invariant every unit in @edges_start..done {
      if is_marked(marked, unit) { @has_target(touched, unit) }
    }

    @add_blocks(@targets[edge - @edges_start], edit touched)
    done = edge + 1
  }

  proof if has_result {
    blocks_complete_the_record(self, entry, outcome is :passed, marked, touched)
  }

  Run { outcome, touched }
}

// Adds the block at this address, and those that it always runs on into.
fn Flash.add_blocks(self, address: u32, edit touched: BitSet) {
  claim touched.has(@image.unit_of(:instruction(address)))
  claim every unit: Int {
    if (old touched).has(unit) { touched.has(unit) }
  }

  claim if has_whole_runs(@image, old touched) { has_whole_runs(@image, touched) }

  var block = Int(@image.block_at[address])
  while touched.add(block) and @image.code[@image.block_end(block) - 1].op.flow is :continues {
    invariant block == @image.block_at[address] or touched.has(@image.block_at[address])

    invariant if has_whole_runs(@image, old touched) { lacks_only(@image, touched, block) }

    block += 1
  }
}

fn Flash.execute(self, entry: u32, max_steps: Size, edit touched: [u64]) -> Outcome {
  proved require @is_of(@image) and every word in touched { word == 0 }
  claim if result is :passed | :failed(_, _, _) {
    has_ended(@image, entry, result is :passed, touched)
  }

  steps = @steps[..]
  var registers = [Value(0); register_count]
  var ram = List<Value>(), stack = List<Value>(), callers = List<u32>()
  var slots = List<Value?>()
  var next = Int(entry), steps_left: Int = max_steps
  spec var count = 0
  spec var was = Core { next, registers, ram, slots, stack, callers, marks: touched }

  // Each pass runs as far as a branch that's taken, which is the only place that steps are counted.
  {
    while steps_left >= 0 {
      start = next
      var taken = 0
      loop {
        // The machine is where semantics.stet has it after `count` steps, and has marked its way.
        invariant is_in_step(@image, entry, count, Core {
          next,
          registers,
          ram,
          slots,
          stack,
          callers,
          marks: touched,
        })

        step = steps[next]
        spec was = Core { next, registers, ram, slots, stack, callers, marks: touched }
        proof operands_are_held(self, entry, count, was)
        proof ends_in_step(@image, entry, count, was)
        next += 1
        b = registers[step.b]
        x = registers[step.c] | step.word
        match step.op {
          :set => registers[step.a] = x
          :add => registers[step.a] = add(b, x)
          :subtract => registers[step.a] = add(b, u32(0) -% number(x))
          :multiply => registers[step.a] = number(b) *% number(x)
          :divide => registers[step.a] = number(b) / divisor(x)
          :remainder => registers[step.a] = number(b) % divisor(x)
          :bit_and => registers[step.a] = number(b) & number(x)
          :bit_or => registers[step.a] = number(b) | number(x)
          :bit_xor => registers[step.a] = number(b) ^ number(x)
          :shift_left => registers[step.a] = u32.wrap(u64(number(b)) <<% min(number(x), 32))
          :shift_right => registers[step.a] = u64(number(b)) >> min(number(x), 32)
          :load => registers[step.a] = @load(add(b, x), ram, slots, edit touched)
          :store => {
            to = add(b, x)
            if tag(to) == number_tag {
              store(edit ram, to, registers[step.a])
            } else {
              @store_word(edit slots, to, registers[step.a], edit touched)
            }
          }
          :push => push(edit stack, x)
          :pop => registers[step.a] = stack.pop() else fail Crash.stack_empty
          :if_equal => if is_equal(registers[step.a], b) {
            taken = edge_of(x)
            break
          }
          :if_not_equal => if not is_equal(registers[step.a], b) {
            taken = edge_of(x)
            break
          }
          :if_below => if number(registers[step.a]) < number(b) {
            taken = edge_of(x)
            break
          }
          :if_not_below => if number(registers[step.a]) >= number(b) {
            taken = edge_of(x)
            break
          }
          :jump => {
            taken = edge_of(x)
            break
          }
          :call => {
            taken = edge_of(x)
            push(edit callers, step.onward)
            break
          }
          :ret => {
            taken = callers.pop() else return :passed
            break
          }
          :assert_equal => if not is_equal(registers[step.a], x) {
            return :failed(u32(next - 1), u32.of(registers[step.a]), u32.of(x))
          }
        }

        if step.onward != no_edge { mark(edit touched, step.onward) }
        proof stays_in_step(self, entry, count, was, Core {
          next,
          registers,
          ram,
          slots,
          stack,
          callers,
          marks: touched,
        })

        spec count += 1
      }

      steps_left -= next - start
      mark(edit touched, taken)
      next = @targets[taken - @edges_start]
      proof stays_in_step(self, entry, count, was, Core {
        next,
        registers,
        ram,
        slots,
        stack,
        callers,
        marks: touched,
      })

      spec count += 1
    }
  } catch crash {
    return :crashed(u32(next - 1), crash)
  }

  :out_of_steps
}

inline fn Flash.load(self, from: Value, ram: [Value], slots: [Value?], edit touched: [u64]) -> Value
    fails Crash {
  offset = Int(u32.wrap(from))
  if tag(from) == number_tag {
    if offset >= ram_words { fail :outside_ram }
    return ram.get(offset) else 0  // The list only reaches as far as the test has written.
  }

  extent = @extents[tag(from) - first_array_tag]
  if extent.first_slot is some(first) {
    if offset >= extent.size { fail :outside_variable }
    if first + offset < slots.size and slots[first + offset] is some(stored) { return stored }
  }

  if offset >= extent.size { fail :outside_constant }
  mark(edit touched, @block_count + extent.start + offset)
  @words[extent.start + offset]
}

inline fn store(edit ram: List<Value>, to: Value, value: Value) fails Crash {
  claim if succeeds { to < ram_words and stores(old ram, ram, to, value) }

  if to >= ram_words { fail :outside_ram }
  if Int(to) >= ram.size { ram.grow_to(Int(to) + 1, 0) }
  ram[Int(to)] = value
}

fn Flash.store_word(self, edit slots: List<Value?>, to: Value, value: Value, edit touched: [u64])
    fails Crash {
  claim if succeeds {
    @extents.get(tag(to) - first_array_tag) is some(extent)
      and u32.wrap(to) < extent.size
      and extent.first_slot is some(first)
      and fills(old slots, slots, first + u32.wrap(to), value)
      and adds_mark(old touched, touched, @stores_start + first + u32.wrap(to))
  }

  (extent, offset) = (@extents[tag(to) - first_array_tag], Int(u32.wrap(to)))
  first = extent.first_slot else fail :not_ram
  if offset >= extent.size { fail :outside_variable }
  slot = first + offset
  if slot >= slots.size { slots.grow_to(slot + 1, none) }
  slots[slot] = value
  mark(edit touched, @stores_start + slot)
}

inline fn push<T: Plain>(edit stack: List<T>, item: T) fails Crash {
  if stack.size == stack_words { fail :stack_full }
  stack.push(item)
}

inline fn mark(edit touched: [u64], unit: Int) {
  claim adds_mark(old touched, touched, unit)

  touched[unit >> 6] |= u64(1) << (unit & 63)
}

inline fn tag(value: Value) -> Int { Int(value >> 32) }

// Adds two numbers, or a number and the address of an array.
inline fn add(left: Value, right: Value) -> Value fails Crash {
  // An address never turns into a number, into code, or into the address of another array.
  claim if succeeds {
    tag(result) == max(tag(left), tag(right)) and tag(result) != code_tag
  }

  tags = (left | right) >> 32
  if tags != number_tag and (tags == code_tag or min(tag(left), tag(right)) != number_tag) {
    fail :address_as_number
  }

  (tags << 32) | u64(u32.wrap(left) +% u32.wrap(right))
}

// An address is never equal to a number, which allows a test for 0. Two addresses can't be
// compared.
inline fn is_equal(left: Value, right: Value) -> Bool fails Crash {
  if min(tag(left), tag(right)) != number_tag { fail :address_as_number }
  left == right
}

inline fn number(value: Value) -> u32 fails Crash { u32.of(value) else fail :address_as_number }

inline fn divisor(value: Value) -> u32 fails Crash {
  if value == 0 { fail :divided_by_zero }
  number(value)
}

inline fn edge_of(value: Value) -> Int fails Crash {
  if tag(value) != code_tag { fail :not_code }
  u32.wrap(value)
}
