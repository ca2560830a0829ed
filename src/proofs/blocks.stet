// Why the blocks that are worked out from a run's edges include every one that it ran.
part of machine

// Whether the set has each block that one of its blocks always runs on into.
spec fn has_whole_runs(image: Image, set: BitSet) -> Bool { lacks_only(image, set, -1) }

// The same, but for one block that may be missing.
spec fn lacks_only(image: Image, set: BitSet, missing: Int) -> Bool {
  every block in 0..image.block_count() {
    if set.has(block) and image.runs_on(block) { set.has(block + 1) or block + 1 == missing }
  }
}

// Whether the set has the block that this edge leads to.
spec fn Flash.has_target(self, set: BitSet, unit: Int) -> Bool {
  @targets.get(unit - @edges_start) is some(target)
    and set.has(@image.unit_of(:instruction(target)))
}

// A step comes to its instruction by an edge, or else from the instruction before.
proof fn how_a_step_moves(image: Image, state: State) {
  spec next = semantics.step(image, state)

  require next.status is :running

  claim state.status is :running and 0 <= state.address < image.code.size
  claim match semantics.edge_taken(state, semantics.next_action(image, state)) {
    some(edge) => image.target_of(edge) == next.address
    none => next.address == state.address + 1 and image.code[state.address].op.flow is :continues
  }
}

proof fn blocks_follow(image: Image, entry: Int, steps: Int, set: BitSet) {
  require steps >= 0, has_whole_runs(image, set), set.has(image.unit_of(:instruction(entry)))
  require every edge: Edge {
    if semantics.run_touches(image, entry, steps, :edge(edge))
        and image.target_of(edge) is some(target) {
      set.has(image.unit_of(:instruction(target)))
    }
  }

  decreases steps

  spec state = state_after(image, entry, steps)
  claim if state.status is :running and 0 <= state.address < image.code.size {
    set.has(image.unit_of(:instruction(state.address)))
  }

  claim every part: Part {
    if part is :instruction(_) and semantics.run_touches(image, entry, steps, part) {
      set.has(image.unit_of(part))
    }
  }

  if steps > 0 {
    blocks_follow(image, entry, steps - 1, set)
    before = state_after(image, entry, steps - 1)
    if state.status is :running and 0 <= state.address < image.code.size {
      how_a_step_moves(image, before)
      if semantics.edge_taken(before, semantics.next_action(image, before)) is some(edge) {
        prove semantics.run_touches(image, entry, steps, :edge(edge))
      } else {
        // With no edge, it stays in its block, or comes to the one that its block runs on into.
        images.block_after(image, before.address)
      }
    }
  }
}

proof fn blocks_complete_the_record(
  flash: Flash,
  entry: Int,
  has_passed: Bool,
  marks: [u64],
  set: BitSet,
) {
  spec image = flash.image

  require flash.is_of(image), has_ended(image, entry, has_passed, marks)
  require has_whole_runs(image, set), set.has(image.unit_of(:instruction(entry)))
  require every unit: Int {
    if is_marked(marks, unit) {
      set.has(unit) and (unit < flash.edges_start or flash.has_target(set, unit))
    }
  }

  claim semantics.is_record_of(set, has_passed, image, entry)

  prove every steps: Steps {
    if semantics.ends(image, entry, steps.count, has_passed)
        and has_marks(image, entry, steps.count, marks) {
      semantics.covers(set, image, entry, steps.count)
    }
  } by {
    blocks_follow(image, entry, steps.count, set)
  }
}
