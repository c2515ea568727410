// What a plan does in one combination alone. The one-pass machine's claims are about this, and none
// of it is built.
import ./arithmetic { Fault }
import ./bytecode { Operand }
import ./combination { Combination }
import ./partitions { Level }
import ./plan { Edge, Plan }

pub spec type State =
  | running(slot: Int, cells: List<Int>)
  | ended(slot: Int, fault: Fault?, fields: List<Int>)

// Where it is after this many steps. Once it has ended, it stays as it is.
pub spec fn state_after(
  steps: Int,
  plan: Plan,
  inputs: [Int],
  levels: [Level],
  c: Combination,
) -> State {
  decreases steps

  if steps <= 0 {
    return :running(0, first_cells(plan, inputs, plan.input_cells.size))
  }

  next_state(state_after(steps - 1, plan, inputs, levels, c), plan, levels, c)
}

// The cells once this many of the inputs are in them.
pub spec fn first_cells(plan: Plan, inputs: [Int], count: Int) -> [Int] {
  decreases count
  claim result.size == plan.cell_count

  if count <= 0 { return range_list(0, plan.cell_count).map(_ => 0) }
  cells = first_cells(plan, inputs, count - 1)
  cell = plan.input_cells.get(count - 1) else none
  if cell is some(at) { with_cell(cells, at, inputs.get(count - 1) else 0) } else { cells }
}

pub spec fn next_state(state: State, plan: Plan, levels: [Level], c: Combination) -> State {
  :running(slot, cells) = state else return state
  stage = plan.stages.get(slot) else return state
  match stage.instruction {
    :set(to, from) =>
      along(stage.edges[0], with_cell(cells, to, value_of(from, cells, levels, c)), plan)
    :compute(operator, to, left, right) => match operator.apply(
      value_of(left, cells, levels, c),
      value_of(right, cells, levels, c),
    ) {
      :number(number) => along(stage.edges[0], with_cell(cells, to, number), plan)
      :fault(fault) => :ended(slot, fault, [])
    }
    :jump(_) => along(stage.edges[0], cells, plan)
    :branch(condition, _, _) =>
      along(stage.edges[Int(value_of(condition, cells, levels, c) == 0)], cells, plan)
    :finish(_, fields) => :ended(slot, none, fields.map(field => value_of(field, cells, levels, c)))
    :give_up => state
  }
}

pub spec fn value_of(operand: Operand, cells: [Int], levels: [Level], c: Combination) -> Int {
  claim -(1 << 63) <= result < 1 << 63

  match operand {
    :number(number) => number
    :flag(flag) => Int(c.is_on(levels.get(flag) else 0))
    :register(cell) => if cells.get(cell) is some(number) and -(1 << 63) <= number < 1 << 63 {
      number
    } else {
      0
    }
  }
}

spec fn with_cell(cells: [Int], cell: Int, number: Int) -> [Int] {
  if 0 <= cell < cells.size { cells.with_item_at(cell, number) } else { cells }
}

// A cell that dies on the way is cleared.
spec fn along(edge: Edge, cells: [Int], plan: Plan) -> State {
  :running(edge.to, range_list(0, cells.size)
    .map(cell => if dies(cell, edge, plan) { 0 } else { cells.get(cell) else 0 }))
}

pub spec fn dies(cell: Int, edge: Edge, plan: Plan) -> Bool {
  any i in edge.dying.0..edge.dying.1 { plan.dying.get(i) is some(dying) and dying == cell }
}
