// Chooses the order in which a sample's diagrams ask about the flags. Any order gives the same
// answers, but the diagrams are smallest if it's the order in which the flags come to matter.
//
// That depends on the sample, since its inputs switch whole rules off. So a rough rehearsal finds
// which flags reach each write. The register that's changed most often has the largest diagram, so
// its needs come first.
import ./bytecode { Instruction, Operand }
import ./partitions { Level }
import ./plan { Plan }
import ./schedule { Slot }

// With fewer changes than this to one register, a rehearsal takes more time than it saves.
const min_changes = 16

// A rollout's rules are worked out again for each order, which for more than this costs too much.
const max_rules = 32

const never_needed = Int.max_value()

// `flags` has a bit for each flag that the value may depend on. The number only counts if it's 0.
type Guess { number: Int, flags: u64 }

pub type Ordering {
  changes_busiest: List<Bool>,       // By slot. It's empty if there's to be no rehearsal.
  pub readonly levels: List<Level>,  // By flag.
}

// It starts in the order of the flags' first uses.
pub fn Ordering.new(plan: Plan, rule_count: Size = 0) -> Ordering {
  var levels = List.filled(plan.flags_by_first_use.size, Level(0)), changes = Map<Size, Int>()
  for level, flag in plan.flags_by_first_use { levels[flag] = Level(level) }
  for stage in plan.stages {
    if stage.changed is some(register) { changes.increment(register) }
  }

  var changes_busiest = List<Bool>()
  if changes.entry_list().max_by(entry => entry.value) is some(busiest)
      and busiest.value >= min_changes
      and rule_count <= max_rules {
    changes_busiest = plan.stages.map(stage => stage.changed == busiest.key)
  }

  Ordering { changes_busiest, levels }
}

// Says whether the order is the same for every sample.
pub fn Ordering.is_fixed(self) -> Bool { @changes_busiest.is_empty() }

pub fn Ordering.suit(edit self, plan: Plan, inputs: [Int]) {
  if @is_fixed() { return }
  needed_at = @rehearse(plan, inputs)
  for level, flag in plan.flags_by_first_use.sorted_by(flag => needed_at[flag]) {
    @levels[flag] = Level(level)
  }
}

// Returns when each flag is first needed. All branches share one set of cells, which is wrong where
// they write the same one, but is close enough.
fn Ordering.rehearse(self, plan: Plan, inputs: [Int]) -> List<Int> {
  var cells = List.filled(plan.cell_count, Guess { number: 0, flags: 0 })
  for input, cell in plan.input_cells {
    if cell is some(at) { cells[at].number = inputs[input] }
  }

  // For each step that's reached, the flags that decided that since branches last rejoined.
  var deciding: List<u64?> = List.filled(plan.stages.size, none)
  deciding[0] = u64(0)
  var needed_at = List.filled(@levels.size, never_needed), needed = u64(0), busiest_needs = u64(0)
  for slot, stage in plan.stages {
    control = deciding[slot] else continue
    needs = act(stage.instruction, control, edit cells)
    var fresh = needs & ~if @changes_busiest[slot] { busiest_needs } else { needed }
    while fresh != 0 {
      needed_at[fresh.trailing_zeros()] = slot
      fresh &= fresh - 1
    }

    needed |= needs
    if @changes_busiest[slot] { busiest_needs |= needs }
    match stage.instruction {
      :branch(condition, _, _) => {
        guess = guess_of(condition, cells)
        for side, edge in stage.edges {
          if guess.flags == 0 and side != Int(guess.number == 0) { continue }
          reach(edit deciding, edge.to, control | guess.flags)
        }
      }
      :set(_, _) | :compute(_, _, _, _) | :jump(_) =>
        reach(edit deciding, stage.edges[0].to, control)
      :finish(_, _) | :give_up => {}
    }
  }

  needed_at
}

inline fn reach(edit deciding: [u64?], slot: Slot, control: u64) {
  deciding[slot] = if deciding[slot] is none { control } else { u64(0) }
}

// Returns the flags that the instruction needs. A test needs none until its answer is used.
inline fn act(instruction: Instruction, control: u64, edit cells: [Guess]) -> u64 {
  match instruction {
    :set(to, from) => {
      guess = guess_of(from, cells)
      cells[to] = Guess { ..guess, flags: guess.flags | control }
      cells[to].flags
    }
    :compute(operator, to, left, right) => {
      (a, b) = (guess_of(left, cells), guess_of(right, cells))
      number = if operator.apply(a.number, b.number) is :number(n) { n } else { 0 }
      is_decided = match operator {
        :both | :mul => a.is_known(false) or b.is_known(false)
        :either => a.is_known(true) or b.is_known(true)
        else => false
      }

      flags = if is_decided { 0 } else { a.flags | b.flags }
      cells[to] = Guess { number, flags: if operator.is_test() { flags } else { flags | control } }
      if operator.is_test() { 0 } else { flags | control }
    }
    :finish(_, _) => control
    :branch(_, _, _) | :jump(_) | :give_up => 0
  }
}

inline fn guess_of(operand: Operand, cells: [Guess]) -> Guess {
  match operand {
    :number(number) => Guess { number, flags: 0 }
    :flag(flag) => Guess { number: 0, flags: u64(1) << flag }
    :register(cell) => cells[cell]
  }
}

inline fn Guess.is_known(self, truth: Bool) -> Bool { @flags == 0 and (@number != 0) == truth }
