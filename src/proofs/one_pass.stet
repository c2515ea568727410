// Where the traced combination is, at each point in a run.
part of one_pass

spec fn is_apart(frame: Int, other: Int, cell_count: Int) -> Bool {
  frame + cell_count <= other or other + cell_count <= frame
}

spec fn are_apart(waiting: [Lane?], free: [Size], cell_count: Int, end: Int) -> Bool {
  (every j, frame in free {
    frame + cell_count <= end and every i in 0..j { is_apart(frame, free[i], cell_count) }
  })
    and every slot, parked in waiting {
      if parked is some(lane) {
        lane.frame + cell_count <= end
          and (every frame in free { is_apart(lane.frame, frame, cell_count) })
          and every i, rival in waiting {
            if i != slot and rival is some(other) { is_apart(lane.frame, other.frame, cell_count) }
          }
      }
    }
}

// The frame is neither free nor a waiting lane's.
spec fn Pass.is_spare(self, frame: Size) -> Bool {
  frame + @cell_count <= @cells.size
    and (every free in @free_frames { is_apart(frame, free, @cell_count) })
    and every parked in @waiting {
      if parked is some(lane) { is_apart(frame, lane.frame, @cell_count) }
    }
}

spec fn Pass.is_in_hand(self, lane: Lane) -> Bool {
  @trails.holds(lane.trail) and @is_spare(lane.frame)
}

spec fn Pass.number_in(self, values: [Held], at: Int) -> Int {
  claim -(1 << 63) <= result < 1 << 63

  @pool.at(values.get(at) else zero, @trails.traced)
}

// From this place on, the values have these numbers in the traced combination.
spec fn Pass.reads(self, values: [Held], start: Int, numbers: [Int]) -> Bool {
  every i, number in numbers { @number_in(values, start + i) == number }
}

spec fn Pass.operand(self, lane: Lane, operand: Operand, levels: [Level]) -> Int {
  claim -(1 << 63) <= result < 1 << 63

  match operand {
    :number(number) => number
    :flag(flag) => Int(@trails.traced.is_on(levels.get(flag) else 0))
    :register(cell) => @number_in(@cells, lane.frame + cell)
  }
}

spec fn Pass.none_ended(self) -> Bool {
  every ending in @endings { not @trails.has(ending.trail) }
}

// No lane has it, other than any that waits at this slot.
spec fn Pass.none_waits(self, but: Int) -> Bool {
  every slot, parked in @waiting {
    if slot != but and parked is some(lane) { not @trails.has(lane.trail) }
  }
}

spec fn Pass.lacks_traced(self) -> Bool { @none_ended() and @none_waits(-1) }

spec fn Pass.stands(self, lane: Lane, slot: Int, state: State) -> Bool {
  state is :running(at, cells)
    and at == slot
    and cells.size == @cell_count
    and @reads(@cells, lane.frame, cells)
}

// It's in just one of the waiting lanes and the endings.
spec fn Pass.has_put_by(self, state: State) -> Bool {
  :running(slot, _) = state else return @none_waits(-1) and @has_ended(state)
  @waiting.get(slot) is some(some(lane))
    and @trails.has(lane.trail)
    and @stands(lane, slot, state)
    and @none_waits(slot)
    and @none_ended()
}

// The lane will be in this state once it has set a cell, if that isn't -1, and taken the edge.
spec fn Pass.leads_to(
  self,
  state: State,
  lane: Lane,
  edge: Edge,
  plan: Plan,
  changed: Int,
  to: Int,
) -> Bool {
  state is :running(slot, cells)
    and slot == edge.to
    and cells.size == @cell_count
    and every cell, number in cells {
      number
        == if dies(cell, edge, plan) {
          0
        } else if cell == changed {
          to
        } else {
          @number_in(@cells, lane.frame + cell)
        }
    }
}

spec fn Pass.ends_in(
  self,
  state: State,
  lane: Lane,
  slot: Slot,
  fields: [Operand],
  levels: [Level],
) -> Bool {
  state is :ended(at, none, numbers)
    and at == slot
    and numbers.size == fields.size
    and every i, field in fields { numbers[i] == @operand(lane, field, levels) }
}

// It's put by in this state, or else is only in the lane, and will be once that has taken the edge.
spec fn Pass.follows(self, lane: Lane, edge: Edge, plan: Plan, state: State) -> Bool {
  if not @trails.has(lane.trail) { return @has_put_by(state) }
  @lacks_traced() and @leads_to(state, lane, edge, plan, -1, 0)
}

// The same, but once the lane has run the instruction at this slot.
spec fn Pass.is_bound_for(
  self,
  state: State,
  lane: Lane,
  slot: Slot,
  plan: Plan,
  levels: [Level],
) -> Bool {
  if not @trails.has(lane.trail) { return @has_put_by(state) }
  stage = plan.stages.get(slot) else return true
  @lacks_traced() and match stage.instruction {
    :set(to, from) => @leads_to(state, lane, stage.edges[0], plan, to, @operand(lane, from, levels))
    :compute(operator, to, left, right) => match operator.apply(
      @operand(lane, left, levels),
      @operand(lane, right, levels),
    ) {
      :number(number) => @leads_to(state, lane, stage.edges[0], plan, to, number)
      :fault(fault) => state == :ended(slot, fault, [])
    }
    :jump(_) => @leads_to(state, lane, stage.edges[0], plan, -1, 0)
    :branch(condition, _, _) =>
      @leads_to(state, lane, stage.edges[Int(@operand(lane, condition, levels) == 0)], plan, -1, 0)
    :finish(_, fields) => @ends_in(state, lane, slot, fields, levels)
    :give_up => true
  }
}

proof fn takes_step(pass: Pass, lane: Lane, slot: Slot, plan: Plan, levels: [Level], state: State) {
  require plan.cell_count == pass.cell_count, pass.follows(lane, Edge { to: slot }, plan, state)
  claim if pass.trails.has(lane.trail) {
    pass.is_bound_for(next_state(state, plan, levels, pass.trails.traced), lane, slot, plan, levels)
  } else {
    pass.is_bound_for(state, lane, slot, plan, levels)
  }

  prove if pass.trails.has(lane.trail) and state is :running(_, cells) {
    every operand: Operand {
      if is_below(operand, plan.cell_count) {
        value_of(operand, cells, levels, pass.trails.traced) == pass.operand(lane, operand, levels)
      }
    }
  }
}

spec fn same_outside(before: [Held], cells: [Held], start: Int, count: Int) -> Bool {
  before.size <= cells.size
    and every at, held in before { start <= at < start + count or cells[at] == held }
}

spec fn Pass.only_adds_values(self, before: Pass) -> Bool {
  identical(self, Pass { ..before, pool: @pool, fields: @fields })
    and @pool.keeps_all(before.pool)
    and before.fields.is_prefix_of(@fields)
}

// Any other lane that was in hand still is, with the same values.
spec fn Pass.spares_others(self, before: Pass, parked: Size) -> Bool {
  every frame: Size {
    if before.is_spare(frame) and is_apart(frame, parked, @cell_count) {
      @is_spare(frame) and every at in frame..frame + @cell_count { @cells[at] == before.cells[at] }
    }
  }
}

spec fn Pass.has_chosen(
  self,
  before: Pass,
  condition: Held,
  from: Int,
  to: Int,
  count: Int,
) -> Bool {
  every i in 0..count {
    @number_in(@cells, to + i)
      == if before.pool.at(condition, @trails.traced) != 0 {
        before.number_in(before.cells, from + i)
      } else {
        before.number_in(before.cells, to + i)
      }
  }
}

// A collection leaves the lanes and the endings as they were.
spec fn Pass.is_tidied(self, before: Pass) -> Bool {
  identical(self, Pass { ..before, pool: @pool, trails: @trails, cells: @cells })
    and @trails.traced == before.trails.traced
    and @cells.size == before.cells.size
    and (every ending in @endings { @trails.has(ending.trail) == before.trails.has(ending.trail) })
    and (every parked in @waiting {
      if parked is some(lane) { @trails.has(lane.trail) == before.trails.has(lane.trail) }
    })
    and (every at in 0..@fields.size { @number_in(@fields, at) == before.number_in(@fields, at) })
    and every at in 0..@cells.size {
      @number_in(@cells, at) == before.number_in(before.cells, at)
        or any free in @free_frames { free <= at < free + @cell_count }
    }
}

proof fn stays_put(before: Pass, after: Pass, state: State) {
  claim if after.only_adds_values(before) and before.has_put_by(state) { after.has_put_by(state) }
}

proof fn still_leads(
  before: Pass,
  after: Pass,
  state: State,
  lane: Lane,
  edge: Edge,
  plan: Plan,
  changed: Int,
  to: Int,
) {
  require after.cells == before.cells, after.cell_count == before.cell_count
  require after.pool.keeps_all(before.pool), after.trails.traced == before.trails.traced
  claim after.leads_to(state, lane, edge, plan, changed, to)
    == before.leads_to(state, lane, edge, plan, changed, to)
}

// These two say what src/rollout.stet does, for a combination that has the flags by level.
spec fn is_in(setting: Setting, levels: [Level], c: Combination) -> Bool {
  c.is_on(levels.get(setting.flag) else 0) == setting.is_on
}

spec fn matches(rule: Rule, levels: [Level], c: Combination) -> Bool {
  every setting in rule.settings { is_in(setting, levels, c) }
}
