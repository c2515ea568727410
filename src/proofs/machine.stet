// Where the traced combination is, at each point in a run.
part of machine

spec fn holders(lanes: [Lane]) -> Int { lanes.count(lane => lane.has_traced) }

// A lane that has the traced combination counts at least this many jumps.
spec fn allow_for(lanes: [Lane], jumps: Int) -> Bool {
  every lane in lanes { not lane.has_traced or jumps <= lane.jump_bound }
}

spec fn number_in(alone: State, register: Int) -> Int? {
  :running(_, registers) = alone else return none
  registers.get(register) else none
}

// If the traced combination `is_in`, the value has what the register does when that's run alone.
spec fn is_held(held: Value, register: Int, store: Store, is_in: Bool, alone: State) -> Bool {
  held.is_sound(store, is_in) and (not is_in or number_in(alone, register) == held.at(store))
}

spec fn are_held(registers: [Value?], store: Store, is_in: Bool, alone: State) -> Bool {
  every register, content in registers {
    if content is some(held) { is_held(held, register, store, is_in, alone) }
  }
}

spec fn is_operand(held: Value, operand: Operand, store: Store, is_in: Bool, alone: State) -> Bool {
  held.is_sound(store, is_in)
    and if is_in and alone is :running(_, registers) {
      held.at(store) == number_of(operand, registers, store.traced)
    } else {
      true
    }
}

spec fn is_at(slot: Slot, schedule: Schedule, alone: State) -> Bool {
  alone is :running(address, _)
    and schedule.steps.get(slot) is some(step)
    and step.address == address
}

spec fn can_go(
  slot: Slot,
  set: Diagram,
  registers: [Value?],
  store: Store,
  schedule: Schedule,
  alone: State,
) -> Bool {
  store.holds(set)
    and are_held(registers, store, store.traces(set), alone)
    and (not store.traces(set) or is_at(slot, schedule, alone))
}

spec fn Lane.is_sound(self, store: Store, schedule: Schedule, alone: State) -> Bool {
  @has_traced == store.traces(@set) and can_go(@slot, @set, @registers, store, schedule, alone)
}

spec fn are_sound(lanes: [Lane], store: Store, schedule: Schedule, alone: State) -> Bool {
  every lane in lanes { lane.is_sound(store, schedule, alone) }
}

spec fn is_outcome(outcome: Outcome, set: Diagram, store: Store, alone: State) -> Bool {
  store.holds(set) and store.traces(set) == alone.is_end(outcome)
}

spec fn are_outcomes(outcomes: Map<Outcome, Diagram>, store: Store, alone: State) -> Bool {
  (every outcome, set in outcomes { is_outcome(outcome, set, store, alone) })
    and (alone is :running(_, _) | :ruled_out
      or any outcome, _ in outcomes { alone.is_end(outcome) })
}

// The sets that end in a lane, which has the traced combination if `is_in`.
spec fn are_endings(
  endings: [(Outcome, Diagram)],
  is_in: Bool,
  store: Store,
  after: State,
) -> Bool {
  (every (outcome, set) in endings {
    store.holds(set) and store.traces(set) == (is_in and after.is_end(outcome))
  })
    and (not is_in
      or after is :running(_, _)
      or any (outcome, _) in endings { after.is_end(outcome) })
}

// The same, with those that had ended before.
spec fn are_additions(
  additions: [(Outcome, Diagram)],
  is_in: Bool,
  store: Store,
  after: State,
) -> Bool {
  (every (outcome, set) in additions { is_outcome(outcome, set, store, after) })
    and (not is_in
      or after is :running(_, _)
      or any (outcome, _) in additions { after.is_end(outcome) })
}

// If the traced combination goes on from the lane, it's by one exit, and to where it does alone.
spec fn Effect.moves(self, lane: Lane, store: Store, schedule: Schedule, after: State) -> Bool {
  goes_on = lane.has_traced and after is :running(_, _)
  (first, second) = (@by_exit[0], @by_exit[1])
  store.holds(first)
    and store.holds(second)
    and Int(store.traces(first)) + Int(store.traces(second)) == Int(goes_on)
    and (if @write is some((to, held)) { is_held(held, to, store, goes_on, after) } else { true })
    and (every register, content in lane.registers {
      if content is some(held) and not (@write is some((to, _)) and to == register) {
        is_held(held, register, store, goes_on, after)
      }
    })
    and if goes_on {
      schedule.steps.get(lane.slot) is some(step)
        and step.exits.get(Int(store.traces(second))) is some(exit)
        and is_at(exit.to, schedule, after)
    } else {
      true
    }
}

spec fn Lane.is_among(self, roots: [Diagram]) -> Bool {
  roots.has(@set) and every content in @registers {
    if content is some(held) { held.is_among(roots) }
  }
}

proof fn lanes_outlast_collection(
  lanes: [Lane],
  roots: [Diagram],
  before: Store,
  after: Store,
  schedule: Schedule,
  alone: State,
) {
  require are_sound(lanes, before, schedule, alone), every lane in lanes { lane.is_among(roots) }
  require identical(after.traced, before.traced)
  require every root in roots {
    if before.holds(root) { after.keeps(before, root) }
  }

  claim are_sound(lanes, after, schedule, alone)

  prove every lane in lanes {
    every content in lane.registers {
      if content is some(held) { held.lasts(before, after) }
    }
  } by {
    if content is some(held) { outlasts_collection(held, roots, before, after) }
  }
}

proof fn counts_sets(running: [Lane], waiting: [Lane], sets: [Diagram], store: Store) {
  require sets == running.map(lane => lane.set) + waiting.map(lane => lane.set)
  require every lane in running + waiting { lane.has_traced == store.traces(lane.set) }
  claim sets.count(set => store.has(set, store.traced)) == holders(running) + holders(waiting)
}
