// Two runs stay alike, a step at a time. Their values differ only in addresses that are paired.
part of lockstep

// Whether a pair's block has these two instructions side by side.
spec fn Pairing.lines_up(self, pair: Pair, old_address: Int, new_address: Int) -> Bool {
  (:code(old_start), :code(new_start)) = (pair.old_place, pair.new_place) else return false
  old_start <= old_address < @old_image.end_of_block_at(old_start)
    and new_address - new_start == old_address - old_start
}

spec fn Pairing.arrives(self, old_address: Int, new_address: Int) -> Bool {
  opaque
  not @old_image.has(:instruction(old_address))
    or not @has(:instruction(old_address))
    or any pair in @pairs { @lines_up(pair, old_address, new_address) }
}

spec fn Pairing.gives(self, part: Part) -> Bool {
  opaque
  any pair in @pairs { @carries(pair, part) }
}

spec fn Pairing.are_edges_alike(self, was: Edge, now: Edge) -> Bool {
  opaque
  old_target = @old_image.target_of(was) else return false
  new_target = @new_image.target_of(now) else return false
  not @has(:edge(was)) or (@arrives(old_target, new_target) and @gives(:edge(now)))
}

spec fn Pairing.are_partners(self, old_index: u32, new_index: u32) -> Bool {
  @leads_to(:array(old_index), :array(new_index))
    and may_stand_for(@old_image, old_index, @new_image, new_index)
}

spec fn Pairing.are_alike(self, was: Value, now: Value) -> Bool {
  match (was, now) {
    (:number(a), :number(b)) => a == b
    (:code(a), :code(b)) => @are_edges_alike(a, b)
    (:array(a, old_offset), :array(b, new_offset)) =>
      old_offset == new_offset and @are_partners(a, b)
    else => false
  }
}

spec fn Pairing.are_all_alike(self, was: [Value], now: [Value]) -> Bool {
  was.size == now.size and every at in 0..was.size { @are_alike(was[at], now[at]) }
}

// A word of a variable, by its index in each image.
spec data Spot { old_index: u32, new_index: u32, offset: u32 }

// Whether neither run has stored there, or both have stored values that are alike.
spec fn Pairing.is_stored_alike(self, was: Stored, now: Stored, spot: Spot) -> Bool {
  offset = Int(spot.offset)
  match (was.get((Int(spot.old_index), offset)), now.get((Int(spot.new_index), offset))) {
    (none, none) => true
    (some(a), some(b)) => @are_alike(a, b)
      and @old_image.has(:store(spot.old_index, offset))
      and @new_image.has(:store(spot.new_index, offset))
    else => false
  }
}

spec fn Pairing.are_stores_alike(self, was: Stored, now: Stored) -> Bool {
  opaque
  every spot: Spot {
    if @are_partners(spot.old_index, spot.new_index) { @is_stored_alike(was, now, spot) }
  }
}

// This is where it matters that no pairs are rivals.
proof fn stores_stay_alike(
  pairing: Pairing,
  was: Stored,
  now: Stored,
  to: Spot,
  old_value: Value,
  new_value: Value,
) {
  spec (old_image, new_image) = (pairing.old_image, pairing.new_image)

  require pairing.are_stores_alike(was, now), pairing.are_alike(old_value, new_value)
  require have_no_rivals(old_image, pairing.pairs), pairing.are_partners(to.old_index, to.new_index)
  require old_image.has(:store(to.old_index, to.offset)),
    new_image.has(:store(to.new_index, to.offset))

  spec old_next = was.with_entry((Int(to.old_index), Int(to.offset)), old_value)
  spec new_next = now.with_entry((Int(to.new_index), Int(to.offset)), new_value)
  claim pairing.are_stores_alike(old_next, new_next)
}

spec fn Pairing.are_states_alike(self, was: State, now: State) -> Bool {
  was.status == now.status
    and if was.status is :running {
      @arrives(was.address, now.address)
        and @are_all_alike(was.registers, now.registers)
        and @are_all_alike(was.ram, now.ram)
        and @are_stores_alike(was.stored, now.stored)
        and @are_all_alike(was.stack, now.stack)
        and @are_all_alike(was.callers, now.callers)
    }
}

spec fn Pairing.are_actions_alike(self, was: Action, now: Action) -> Bool {
  match (was, now) {
    (:set(a), :set(b)) => @are_alike(a, b)
    (:load_word(a, old_offset), :load_word(b, new_offset))
      | (:store_word(a, old_offset), :store_word(b, new_offset)) =>
        old_offset == new_offset and @are_partners(a, b)
    (:jump(a), :jump(b)) | (:call(a), :call(b)) => @are_edges_alike(a, b)
    (:set(_) | :load_word(_, _) | :store_word(_, _) | :jump(_) | :call(_), _) => false
    else => was == now
  }
}

spec fn Pairing.all_match(self) -> Bool {
  opaque
  every pair in @pairs { @matches(pair) }
}

proof fn comes_to_a_block(pairing: Pairing, old_start: u32, new_start: u32) {
  require pairing.leads_to(:code(old_start), :code(new_start))
  claim pairing.arrives(old_start, new_start)
}

spec fn Pairing.are_lines_alike(self, old_address: Int, new_address: Int) -> Bool {
  was = @old_image.code.get(old_address) else return false
  now = @new_image.code.get(new_address) else return false
  is_same_but_for_address(@old_image, was, @new_image, now)
    and @gives(:instruction(new_address))
    and @are_alike(
      semantics.value_of(was.word, :by_instruction(old_address)),
      semantics.value_of(now.word, :by_instruction(new_address)),
    )
    and match was.op.flow {
      :continues => @arrives(old_address + 1, new_address + 1)
      :may_continue => @are_edges_alike(:onward(old_address), :onward(new_address))
      :leaves => true
    }
}

proof fn lines_are_alike(pairing: Pairing, pair: Pair, old_address: Int, new_address: Int) {
  require pairing.pairs.has(pair),
    pairing.matches(pair),
    pairing.lines_up(pair, old_address, new_address)
  claim pairing.are_lines_alike(old_address, new_address)

  if (pair.old_place, pair.new_place) is (:code(old_start), :code(new_start)) {
    prove pairing.instructions_match(old_address, new_address)
    (was, now) = (pairing.old_image.code[old_address], pairing.new_image.code[new_address])
    if (was.word, now.word) is (:address(:code(from)), :address(:code(to))) {
      if pairing.has(:edge(:by_instruction(old_address))) { comes_to_a_block(pairing, from, to) }
      prove pairing.are_edges_alike(:by_instruction(old_address), :by_instruction(new_address))
    }

    old_end = pairing.old_image.end_of_block_at(old_start)

    // The next instruction is in this pair, or else starts the one that this pair goes on to.
    if old_address + 1 < old_end {
      prove pairing.lines_up(pair, old_address + 1, new_address + 1)
    } else if was.op.flow is :continues
        or (was.op.flow is :may_continue and pairing.has(:edge(:onward(old_address)))) {
      comes_to_a_block(pairing, old_end, u32(new_address + 1))
    }
  }
}

proof fn words_are_alike(pairing: Pairing, old_index: u32, new_index: u32, offset: u32) {
  require pairing.all_match(), pairing.leads_to(:array(old_index), :array(new_index))
  require pairing.has_read(old_index, offset)
  claim pairing.gives(:word(new_index, offset))
  claim pairing.old_image.word_at(old_index, offset) is some(was)
    and pairing.new_image.word_at(new_index, offset) is some(now)
    and is_alike(pairing.old_image, was, pairing.new_image, now)
    and pairing.are_alike(
      semantics.value_of(was, :by_word(old_index, offset)),
      semantics.value_of(now, :by_word(new_index, offset)),
    )

  pair = Pair { old_place: :array(old_index), new_place: :array(new_index) }
  prove pairing.pairs.has(pair)
    and pairing.matches(pair)
    and pairing.carries(pair, :word(new_index, offset))
  if pairing.old_image.word_at(old_index, offset) is some(:address(:code(from)))
      and pairing.new_image.word_at(new_index, offset) is some(:address(:code(to)))
      and pairing.has(:edge(:by_word(old_index, offset))) {
    comes_to_a_block(pairing, from, to)
  }
}

proof fn store_has_a_partner(pairing: Pairing, old_index: u32, new_index: u32, offset: u32) {
  require pairing.all_match(), pairing.are_partners(old_index, new_index)
  require pairing.has_stored(old_index, offset)
  claim pairing.new_image.has(:store(new_index, offset))
    and pairing.gives(:store(new_index, offset))
}

// This is where it matters that a program can't see an address's bits.
proof fn actions_are_alike(
  pairing: Pairing,
  op: Op,
  was: (Value, Value, Value),
  now: (Value, Value, Value),
) {
  require pairing.are_alike(was.0, now.0),
    pairing.are_alike(was.1, now.1),
    pairing.are_alike(was.2, now.2)

  spec action = semantics.action_of(op, was.0, was.1, was.2)
  claim pairing.are_actions_alike(action, semantics.action_of(op, now.0, now.1, now.2))
  claim match action {
    :set(_) | :load_ram(_) | :load_word(_, _) | :store(_) | :store_word(_, _) | :push | :pop =>
      op.flow is :continues
    :go_on | :call(_) => op.flow is :may_continue
    else => true
  }
}

// Whether neither run is about to use a variable, or they're about to use partners.
spec fn Pairing.use_partners(self, was: State, now: State) -> Bool {
  match (variable_used_next(@old_image, was), variable_used_next(@new_image, now)) {
    (none, none) => true
    (some(old_index), some(new_index)) =>
      @old_image.is_variable(old_index) and @are_partners(old_index, new_index)
    else => false
  }
}

spec fn Pairing.always_use_partners(self, old_entry: Int, new_entry: Int, steps: Int) -> Bool {
  every count in 0..steps {
    @use_partners(
      state_after(@old_image, old_entry, count),
      state_after(@new_image, new_entry, count),
    )
  }
}

proof fn variables_stay_apart(pairing: Pairing, old_entry: u32, new_entry: u32, steps: Int) {
  require pairing.is_complete(old_entry, new_entry)
  require pairing.always_use_partners(old_entry, new_entry, steps)
  claim keeps_variables_apart(pairing.old_image, old_entry, pairing.new_image, new_entry, steps)
}

proof fn step_keeps_them_alike(pairing: Pairing, was: State, now: State) {
  spec (old_image, new_image) = (pairing.old_image, pairing.new_image)

  require pairing.all_match(), have_no_rivals(old_image, pairing.pairs)
  require pairing.are_states_alike(was, now)
  require semantics.step(old_image, was).status is not :crashed
  require every part: Part {
    if semantics.touches(old_image, was, part) { pairing.has(part) }
  }

  claim pairing.are_states_alike(semantics.step(old_image, was), semantics.step(new_image, now))
  claim is_same_step(old_image, was, new_image, now)
  claim pairing.use_partners(was, now)
  claim every part: Part {
    if semantics.touches(new_image, now, part) { pairing.gives(part) }
  }

  if was.status is :running {
    if pairing.pairs.first_where(pair => pairing.lines_up(pair, was.address, now.address))
        is some(pair) {
      lines_are_alike(pairing, pair, was.address, now.address)
    }

    prove pairing.are_lines_alike(was.address, now.address)
    (old_line, new_line) = (old_image.code[was.address], new_image.code[now.address])
    old_operands = (
      cell(was.registers, old_line.a),
      cell(was.registers, old_line.b),
      semantics.last_operand(was, old_line),
    )
    new_operands = (
      cell(now.registers, new_line.a),
      cell(now.registers, new_line.b),
      semantics.last_operand(now, new_line),
    )
    actions_are_alike(pairing, old_line.op, old_operands, new_operands)

    (old_action, new_action) = (next_action(old_image, was), next_action(new_image, now))
    prove pairing.are_actions_alike(old_action, new_action)
    (old_next, new_next) = (
      semantics.act(old_image, was, old_line, old_action),
      semantics.act(new_image, now, new_line, new_action),
    )
    prove semantics.step(old_image, was) == old_next and semantics.step(new_image, now) == new_next
    if (old_action, new_action) is (:load_word(old_index, offset), :load_word(new_index, _)) {
      prove pairing.is_stored_alike(was.stored, now.stored, Spot { old_index, new_index, offset })
      if not was.stored.has((Int(old_index), Int(offset))) {
        words_are_alike(pairing, old_index, new_index, offset)
      }
    }

    if (old_action, new_action) is (:store_word(old_index, offset), :store_word(new_index, _)) {
      store_has_a_partner(pairing, old_index, new_index, offset)
      stores_stay_alike(
        pairing,
        was.stored,
        now.stored,
        Spot { old_index, new_index, offset },
        old_operands.0,
        new_operands.0,
      )
    }

    if semantics.edge_taken(was, old_action) is some(old_edge) {
      prove semantics.touches(old_image, was, :edge(old_edge))
      prove semantics.edge_taken(now, new_action) is some(new_edge)
        and pairing.are_edges_alike(old_edge, new_edge)
    }

    prove pairing.are_states_alike(old_next, new_next)
  }
}

proof fn stay_alike(pairing: Pairing, old_entry: u32, new_entry: u32, steps: Int) {
  spec (old_image, new_image) = (pairing.old_image, pairing.new_image)

  require pairing.is_complete(old_entry, new_entry),
    covers(pairing.touched, old_image, old_entry, steps)
  require state_after(old_image, old_entry, steps).status is not :crashed
  decreases steps

  claim pairing.are_states_alike(
    state_after(old_image, old_entry, steps),
    state_after(new_image, new_entry, steps),
  )
  claim every count in 0..steps {
    is_same_step(
      old_image,
      state_after(old_image, old_entry, count),
      new_image,
      state_after(new_image, new_entry, count),
    )
  }

  claim pairing.always_use_partners(old_entry, new_entry, steps)
  claim every part: Part {
    if run_touches(new_image, new_entry, steps, part) {
      new_image.has(part) and pairing.gives(part)
    }
  }

  if steps <= 0 {
    comes_to_a_block(pairing, old_entry, new_entry)
  } else {
    (was, now) =
      (state_after(old_image, old_entry, steps - 1), state_after(new_image, new_entry, steps - 1))
    stay_alike(pairing, old_entry, new_entry, steps - 1)
    step_keeps_them_alike(pairing, was, now)
  }
}
