// Runs a program under all combinations, with the same limit on backward jumps that each has alone.
import ./bytecode { Address, Instruction, Program }
import ./diagrams { Budget }
import ./machine { Exploration }
import ./rollout { Rule }
import ./schedule { Schedule }

// Leaves out the combinations that a rule matches. It only fails if the rules outgrow the budget.
pub fn run(
  program: Program,
  schedule: Schedule,
  inputs: [Int],
  max_jumps: Size,
  budget: Budget,
  rules: [Rule] = [],
) -> Exploration {
  claim if succeeds { result.holds_outcomes() }

  // Counting each combination's jumps splits a value where the program itself doesn't, so the first
  // run has no counter. There's a second, with one, if a combination may have taken too many jumps,
  // and sometimes if the budget ran out.
  if machine.explore(program, schedule, inputs, rules, budget, max_jumps) is some(found) {
    if found.unfinished.is_empty() { return found }

    // The counter usually takes more nodes, but it also reorders the steps, and a few samples only
    // fit that way. That costly chance is kept for a sample whose branches together have passed the
    // limit. Any other test here would change which samples are finished, or what the rest list.
    if found.backward_jumps_run <= max_jumps { return found }
  }

  counting = with_jump_counter(program, max_jumps)

  // The counter can change which side of a branch runs first. The flags have to keep their order,
  // since that chooses among equally simple examples.
  counted = Schedule { ..Schedule.of(counting), flags_by_first_use: schedule.flags_by_first_use }
  machine.explore(counting, counted, inputs, rules, budget, none)
    else panic("a run with no limit can't pass it")
}

// Returns a program that does the same, but counts its own backward jumps and gives up at the
// limit.
fn with_jump_counter(program: Program, max_jumps: Size) -> Program {
  (count, is_spent) = (program.registers.size, program.registers.size + 1)

  // The first instruction is new, so each of the others moves up by one.
  var code: List<Instruction> = [:set(count, :number(0))]
  var lines = [program.lines[0]] + program.lines
  var detours = List<Instruction>()
  for address, instruction in program.code {
    code.push(retarget(instruction, to => {
      if to > address { return to + 1 }

      detour = 1 + program.code.size + detours.size
      steps: List<Instruction> = [
        :compute(:ge, is_spent, :register(count), :number(max_jumps)),
        :branch(:register(is_spent), detour + 2, detour + 3),
        :give_up,
        :compute(:add, count, :register(count), :number(1)),
        :jump(to + 1),
      ]
      lines.grow_by(steps.size, program.lines[address])
      detours.append(steps)
      detour
    }))
  }

  registers = program.registers + ["(jumps)", "(is spent)"]
  Program { ..program, registers, code: code + detours, lines }
}

fn retarget(instruction: Instruction, new_target: fn(Address) -> Address) -> Instruction {
  match instruction {
    :jump(to) => :jump(new_target(to))
    :branch(condition, if_true, if_false) =>
      :branch(condition, new_target(if_true), new_target(if_false))
    :set(_, _) | :compute(_, _, _, _) | :finish(_, _) | :give_up => instruction
  }
}
