// Why the machine follows semantics.stet, and marks each word, store and edge that a run touches.
part of machine

// The variables of `Flash.execute`.
spec data Core {
  next: Int,
  registers: List<Value>,
  ram: List<Value>,
  slots: List<Value?>,
  stack: List<Value>,
  callers: List<u32>,
  marks: List<u64>,
}

// Whether the machine is where the run should be after this many steps.
spec fn is_in_step(image: Image, entry: Int, steps: Int, core: Core) -> Bool {
  opaque
  steps >= 0
    and mirrors(image, state_after(image, entry, steps), core)
    and has_marks(image, entry, steps, core.marks)
}

spec fn mirrors(image: Image, state: State, core: Core) -> Bool {
  state.status is :running
    and state.address == core.next
    and state.registers.size == 16
    and core.registers.size == 16
    and core.registers[0] == 0
    and holds(image, core.registers, state.registers)
    and state.ram.size == 65_536
    and holds(image, core.ram, state.ram)
    and holds_stores(image, core.slots, state.stored)
    and state.stack.size == core.stack.size
    and holds(image, core.stack, state.stack)
    and holds_callers(image, core.callers, state.callers)
}

// Those past the end of `bits` are zeros.
spec fn holds(image: Image, bits: [Value], values: [semantics.Value]) -> Bool {
  bits.size <= values.size
    and every at, value in values { (bits.get(at) else 0) == bits_of(image, value) }
}

// Whether the slots hold just what has been stored, and that's all in variables.
spec fn holds_stores(image: Image, slots: [Value?], stored: Stored) -> Bool {
  opaque
  every index: u32 {
    every offset: u32 { holds_store(image, slots, stored, index, offset) }
  }
}

spec fn holds_store(
  image: Image,
  slots: [Value?],
  stored: Stored,
  index: Int,
  offset: Int,
) -> Bool {
  if not image.has(:store(index, offset)) { return not stored.has((index, offset)) }
  held = in_slot(slots, images.stores_before(image.arrays, index) + offset)
  match stored.get((index, offset)) {
    some(value) => held is some(bits) and bits == bits_of(image, value)
    none => held is none
  }
}

spec fn holds_callers(image: Image, edges: [u32], values: [semantics.Value]) -> Bool {
  edges.size == values.size
    and every at, value in values { (1 << 32) + edges[at] == bits_of(image, value) }
}

spec fn is_marked(marks: [u64], unit: Int) -> Bool {
  opaque
  0 <= unit < 64 * marks.size and (marks[unit / 64] >> (unit % 64)) & 1 == 1
}

// Whether each word, store and edge that the run has touched is marked, and no block is.
spec fn has_marks(image: Image, entry: Int, steps: Int, marks: [u64]) -> Bool {
  opaque
  every part: Part {
    if part is not :instruction(_) and semantics.run_touches(image, entry, steps, part) {
      is_marked(marks, image.unit_of(part))
    }
  } and every unit in 0..image.block_count() { not is_marked(marks, unit) }
}

spec fn adds_mark(before: [u64], after: [u64], unit: Int) -> Bool {
  opaque
  every other: Int {
    is_marked(after, other) == (other == unit or is_marked(before, other))
  }
}

// Whether the machine has done the action, and can carry on.
spec fn Flash.did(self, action: Action, was: Core, now: Core) -> Bool {
  step = @steps.get(was.next) else return false
  if was.registers.size != 16 or now.registers.size != 16 { return false }
  loaded = now.registers[step.a]
  moved_on = Core { ..was, next: was.next + 1 }
  written = Core { ..moved_on, registers: was.registers.with_item_at(step.a, loaded) }
  match action {
    :set(value) => now == written and loaded == bits_of(@image, value)
    :load_ram(at) => now == written and loaded == (was.ram.get(at) else 0)
    :load_word(index, offset) => now == Core { ..written, marks: now.marks }
      and @extents.get(index) is some(extent)
      and offset < extent.size
      and if extent.first_slot is some(first)
          and in_slot(was.slots, first + offset) is some(stored) {
            loaded == stored and now.marks == was.marks
          } else {
            @words.get(extent.start + offset) == loaded
              and adds_mark(was.marks, now.marks, @block_count + extent.start + offset)
          }
    :store(at) => now == Core { ..moved_on, ram: now.ram }
      and stores(was.ram, now.ram, at, was.registers[step.a])
    :store_word(index, offset) => now == Core { ..moved_on, slots: now.slots, marks: now.marks }
      and @extents.get(index) is some(extent)
      and offset < extent.size
      and extent.first_slot is some(first)
      and fills(was.slots, now.slots, first + offset, was.registers[step.a])
      and adds_mark(was.marks, now.marks, @stores_start + first + offset)
    :push => now == Core { ..moved_on, stack: was.stack + [was.registers[step.c] | step.word] }
      and was.stack.size != 65_536
    :pop => was.stack.last() == loaded
      and now == Core { ..written, stack: was.stack[..was.stack.size - 1] }
    :go_on =>
      now == Core { ..moved_on, marks: now.marks } and adds_mark(was.marks, now.marks, step.onward)
    :jump(edge) => @took(@image.unit_of(:edge(edge)), was, now)
    :call(edge) => was.callers.size != 65_536
      and @took(
        @image.unit_of(:edge(edge)),
        Core { ..was, callers: was.callers + [step.onward] },
        now,
      )
    :ret => was.callers.last() is some(unit)
      and @took(unit, Core { ..was, callers: was.callers[..was.callers.size - 1] }, now)
    :fail_test | :crash => false
  }
}

spec fn Flash.took(self, unit: Int, was: Core, now: Core) -> Bool {
  @targets.get(unit - @edges_start) is some(target)
    and now == Core { ..was, next: target, marks: now.marks }
    and adds_mark(was.marks, now.marks, unit)
}

spec fn stores(before: [Value], after: [Value], at: Int, value: Value) -> Bool {
  opaque
  after.size <= max(before.size, 65_536) and every other in 0..65_536 {
    (after.get(other) else 0) == if other == at { value } else { before.get(other) else 0 }
  }
}

// Those past the end of the list are empty.
spec fn in_slot(slots: [Value?], slot: Int) -> Value? {
  if 0 <= slot < slots.size { slots[slot] } else { none }
}

spec fn fills(before: [Value?], after: [Value?], slot: Int, value: Value) -> Bool {
  opaque
  in_slot(after, slot) == value and every other: Int {
    other == slot or in_slot(after, other) == in_slot(before, other)
  }
}

proof fn operands_are_held(flash: Flash, entry: Int, steps: Int, core: Core) {
  require flash.is_of(flash.image), is_in_step(flash.image, entry, steps, core)
  require 0 <= core.next < flash.steps.size

  spec (image, step, state) =
    (flash.image, flash.steps[core.next], state_after(flash.image, entry, steps))
  claim core.next < image.code.size and core.registers.size == 16
  spec a = semantics.cell(state.registers, step.a)
  spec b = semantics.cell(state.registers, step.b)
  spec x = semantics.last_operand(state, image.code[core.next])
  claim semantics.next_action(image, state) == semantics.action_of(step.op, a, b, x)
  claim core.registers[step.a] == bits_of(image, a) and core.registers[step.b] == bits_of(image, b)
  claim core.registers[step.c] | step.word == bits_of(image, x)
  claim (step.onward != no_edge) == (step.op.flow is :may_continue)

  prove is_step_at(image, core.next, step)
  prove image.code[core.next].flaw() is none
  if step.op.flow is :may_continue {
    images.unit_is_in_its_range(image, :edge(:onward(core.next)))
  }
}

// What kind of instruction has each action, and where its edge comes from.
proof fn action_suits_op(op: Op, a: semantics.Value, b: semantics.Value, x: semantics.Value) {
  claim match semantics.action_of(op, a, b, x) {
    :set(_) | :load_word(_, _) | :pop => op.writes_a
    :load_ram(at) => op.writes_a and 0 <= at < 65_536
    :store(at) => 0 <= at < 65_536
    :go_on => op.flow is :may_continue
    :jump(edge) => x == :code(edge)
    :call(edge) => x == :code(edge) and op.flow is :may_continue
    else => true
  }
}

proof fn stays_in_step(flash: Flash, entry: Int, steps: Int, was: Core, now: Core) {
  spec (image, state) = (flash.image, state_after(flash.image, entry, steps))
  spec action = semantics.next_action(image, state)

  require flash.is_of(image), is_in_step(image, entry, steps, was), flash.did(action, was, now)

  claim is_in_step(image, entry, steps + 1, now)

  operands_are_held(flash, entry, steps, was)
  (step, instruction) = (flash.steps[was.next], image.code[was.next])
  prove is_step_at(image, was.next, step) and instruction.flaw() is none
  prove mirrors(image, state, was) and has_marks(image, entry, steps, was.marks)
  action_suits_op(
    step.op,
    semantics.cell(state.registers, step.a),
    semantics.cell(state.registers, step.b),
    semantics.last_operand(state, instruction),
  )
  prove flash.block_count == image.block_count() and flash.edges_start == image.edges_start()
  if semantics.edge_taken(state, action) is some(edge) {
    prove image.has(:edge(edge)) and knows_target(image, flash.targets, edge)
  }

  if action is :load_word(index, offset) {
    prove image.has(:word(index, offset))
      and holds_words(
        image,
        flash.words,
        index,
        flash.extents[index].start,
        flash.extents[index].size,
      )
    images.unit_is_in_its_range(image, :word(index, offset))
    prove has_slots(image, index, flash.extents[index])
      and holds_store(image, was.slots, state.stored, index, offset)
  }

  if action is :store_word(index, offset) {
    prove has_slots(image, index, flash.extents[index]) and image.has(:store(index, offset))
    images.unit_is_in_its_range(image, :store(index, offset))
    store_is_held(
      image,
      was.slots,
      now.slots,
      state.stored,
      index,
      offset,
      semantics.cell(state.registers, step.a),
      was.registers[step.a],
    )
  }

  next = semantics.act(image, state, instruction, action)
  prove state_after(image, entry, steps + 1) == next
  prove mirrors(image, next, now)
  step_is_marked(image, entry, steps, was.marks, now.marks)
}

// No two words share a slot, so a store leaves all the others as they were.
proof fn store_is_held(
  image: Image,
  before: [Value?],
  after: [Value?],
  stored: Stored,
  index: Int,
  offset: Int,
  value: semantics.Value,
  bits: Value,
) {
  require holds_stores(image, before, stored),
    image.has(:store(index, offset)),
    bits == bits_of(image, value)
  require fills(before, after, images.stores_before(image.arrays, index) + offset, bits)

  spec now = stored.with_entry((index, offset), value)
  claim holds_stores(image, after, now)
}

// The word, the store or the edge that the next step touches. None touches two.
spec fn marked_part(image: Image, state: State) -> Part? {
  action = semantics.next_action(image, state)
  if action is :load_word(index, offset) {
    return if state.stored.has((Int(index), Int(offset))) { none } else { Part.word(index, offset) }
  }

  if action is :store_word(index, offset) { return Part.store(index, offset) }
  Part.edge(try semantics.edge_taken(state, action))
}

proof fn step_is_marked(image: Image, entry: Int, steps: Int, before: [u64], after: [u64]) {
  require steps >= 0, has_marks(image, entry, steps, before)
  require match marked_part(image, state_after(image, entry, steps)) {
    some(part) => image.has(part) and adds_mark(before, after, image.unit_of(part))
    none => after == before
  }

  claim has_marks(image, entry, steps + 1, after)

  if marked_part(image, state_after(image, entry, steps)) is some(part) {
    images.unit_is_in_its_range(image, part)
  }
}

spec fn has_ended(image: Image, entry: Int, has_passed: Bool, marks: [u64]) -> Bool {
  opaque
  any steps: Steps {
    semantics.ends(image, entry, steps.count, has_passed)
      and has_marks(image, entry, steps.count, marks)
  }
}

proof fn ends_in_step(image: Image, entry: Int, steps: Int, core: Core) {
  require is_in_step(image, entry, steps, core)

  spec action = semantics.next_action(image, state_after(image, entry, steps))
  claim if action is :fail_test { has_ended(image, entry, false, core.marks) }
  claim if action is :ret and core.callers.is_empty() { has_ended(image, entry, true, core.marks) }

  if action is :fail_test or (action is :ret and core.callers.is_empty()) {
    last = Steps { count: steps + 1 }
    prove semantics.ends(image, entry, last.count, action is :ret)
      and has_marks(image, entry, last.count, core.marks)
  }
}
