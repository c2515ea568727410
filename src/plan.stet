// A program with no loops, arranged once so that each sample can run it in a single pass.
import ./bytecode { Flag, Instruction, Operand, Program, Register }
import ./schedule { Schedule, Slot }
import ./weights { Example, flag_bits, max_flags }

// `dying` is a range of the plan's list of that name.
pub data Edge { to: Slot = 0, dying: (Size, Size) = (0, 0) }

// A branch has its true edge and then its false one. The instruction's own addresses aren't used.
pub data Stage {
  instruction: Instruction,
  line: Int,
  edges: [Edge; 2],
  changed: Register?,  // The program's own register, if the step does arithmetic into one.
  // It's a branch whose sides don't soon rejoin, such as a refusal, or a comparison that leads up
  // to one. This only affects speed.
  is_parting: Bool = false,
}

// Registers whose lives don't overlap share a *cell*, and the instructions name cells. So a branch
// copies only as many as are in use at once.
pub type Plan {
  pub readonly stages: List<Stage>,
  pub readonly dying: List<Size>,
  pub readonly cell_count: Size,
  pub readonly input_cells: List<Size?>,  // It's none for an input that's never read.
  pub readonly flags_by_first_use: List<Flag>,
}
  // So one lane can't reach into another's cells.
  claim every cell in @dying { cell < @cell_count }
  claim every stage in @stages { stays_below(stage.instruction, @cell_count) }

pub fn stays_below(instruction: Instruction, cell_count: Size) -> Bool {
  match instruction {
    :set(to, from) => to < cell_count and is_below(from, cell_count)
    :compute(_, to, left, right) =>
      to < cell_count and is_below(left, cell_count) and is_below(right, cell_count)
    :branch(condition, _, _) => is_below(condition, cell_count)
    :finish(_, fields) => fields.all(field => is_below(field, cell_count))
    :jump(_) | :give_up => true
  }
}

pub fn is_below(operand: Operand, cell_count: Size) -> Bool {
  if operand is :register(cell) { cell < cell_count } else { true }
}

// Returns none if the program has a loop or too many flags, or might pass the limit on jumps.
pub fn Plan.of(program: Program, schedule: Schedule, max_jumps: Size) -> Plan? {
  if program.flags.size > max_flags or (try most_backward_jumps(schedule)) > max_jumps {
    return none
  }

  (cells, cell_count) = assign_cells(program, schedule)
  var dying = List<Size>(), stages = List<Stage>()
  for step in schedule.steps {
    var edges = [Edge {}; 2]
    for k, exit in step.exits {
      start = dying.size
      for register in exit.dying { dying.push(cells[register]) }
      edges[k] = Edge { to: exit.to, dying: (start, dying.size) }
    }

    instruction = renamed(program.code[step.address], cells)
    changed = match program.code[step.address] {
      :compute(operator, to, _, _) if not operator.is_test() => some(to)
      else => none
    }

    stages.push(Stage { instruction, line: program.lines[step.address], edges, changed })
  }

  mark_partings(edit stages)
  if dying.any(cell => cell >= cell_count)
      or not stages.all(stage => stays_below(stage.instruction, cell_count)) {
    panic("each register that's used has a cell")
  }

  unread = Set.of(schedule.entry.dying)
  input_cells = List.filled_by(program.input_count, input => {
    if unread.has(input) { none } else { some(cells[input]) }
  })

  Plan { stages, dying, cell_count, input_cells, flags_by_first_use: schedule.flags_by_first_use }
}

// Returns whether each flag is on. An example's bits are in the order of the flags' first uses.
pub fn Plan.flags_of(self, example: Example) -> List<Bool> {
  var flags = List.filled(@flags_by_first_use.size, false)
  for bit, flag in @flags_by_first_use { flags[flag] = (flag_bits(example) >> bit) & 1 == 1 }
  flags
}

// The sides of a branch that skips more steps than this aren't expected to rejoin soon.
const short_skip = 8

fn mark_partings(edit stages: [Stage]) {
  var next_branch_parts = false
  for slot in reverse 0..stages.size {
    match stages[slot].instruction {
      :branch(_, _, _) => {
        far = max(stages[slot].edges[0].to, stages[slot].edges[1].to)
        next_branch_parts = far > slot + short_skip
          or stages[slot..far].any(stage => stage.instruction is :finish(_, _))
        stages[slot].is_parting = next_branch_parts
      }
      :compute(operator, _, _, _) =>
        stages[slot].is_parting = next_branch_parts and operator.is_test()
      :set(_, _) | :jump(_) | :finish(_, _) | :give_up => {}
    }
  }
}

// Returns none if there's a loop.
fn most_backward_jumps(schedule: Schedule) -> Size? {
  var most = List.filled(schedule.steps.size, 0)
  for slot, step in reverse schedule.steps {
    for exit in step.exits {
      if exit.to <= slot { return none }
      most[slot] = max(most[slot], most[exit.to] + Int(exit.is_backward))
    }
  }

  most[0]
}

// A register keeps its cell from the first step that names it to the last. With no loops, it can't
// be live outside those. Returns each register's cell, and the number of cells.
fn assign_cells(program: Program, schedule: Schedule) -> (List<Size>, Size) {
  named = schedule.steps.map(step => registers_in(program.code[step.address]))
  var last_slots: List<Slot?> = List.filled(program.registers.size, none)
  for slot, registers in named {
    for register in registers { last_slots[register] = slot }
  }

  var cells: List<Size> = List.filled_by(program.registers.size, register => register)
  var has_cell = List.filled_by(program.registers.size, register => register < program.input_count)
  var free = List<Size>(), cell_count = program.input_count
  for slot, registers in named {
    for register in registers {
      if has_cell[register] { continue }
      has_cell[register] = true
      cells[register] = free.pop() else cell_count
      cell_count = max(cell_count, cells[register] + 1)
    }

    for register in registers {
      if last_slots[register] == slot { free.push(cells[register]) }
    }
  }

  (cells, cell_count)
}

// Has each of them once.
fn registers_in(instruction: Instruction) -> List<Register> {
  var registers = Set<Register>()
  for operand in instruction.operands() {
    if operand is :register(register) { registers.add(register) }
  }

  if instruction.destination() is some(register) { registers.add(register) }
  registers.keys()
}

fn renamed(instruction: Instruction, cells: [Size]) -> Instruction {
  match instruction {
    :set(to, from) => :set(cells[to], in_cell(from, cells))
    :compute(operator, to, left, right) =>
      :compute(operator, cells[to], in_cell(left, cells), in_cell(right, cells))
    :branch(condition, if_true, if_false) => :branch(in_cell(condition, cells), if_true, if_false)
    :finish(kind, fields) => :finish(kind, fields.map(field => in_cell(field, cells)))
    :jump(_) | :give_up => instruction
  }
}

fn in_cell(operand: Operand, cells: [Size]) -> Operand {
  if operand is :register(register) { :register(cells[register]) } else { operand }
}
