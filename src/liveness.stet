// Finds where each register is live, which means that its value may still be read.
//
// Forgetting the others keeps two branches from being told apart by values that no longer matter.
import ./bytecode { Address, Program, Register }

pub data Liveness {
  // The registers that stop being live on the way from one instruction to another.
  dying: Map<(Address, Address), List<Register>> = Map(),
  unread_inputs: List<Register> = [],
  // An instruction that may read a register that nothing has set.
  unset_read: (Address, Register)? = none,
}

// Takes one register at a time, and walks backward from its reads to its writes. So the work
// depends on how far values travel, and not on the registers times the instructions.
pub fn analyze(program: Program) -> Liveness {
  flow = program.flow()
  predecessors = flow.reversed()
  var liveness = Liveness {}

  // For each instruction, the latest register that was found to be live just before it.
  var marks: List<Register?> = List.filled(program.code.size, none)

  for register, accesses in accesses_by_register(program) {
    is_input = register < program.input_count
    var holders = copy accesses.writes  // The instructions that end with a value in the register.
    for reader in accesses.reads {
      var unvisited: List<Address> = [reader]
      while unvisited.pop() is some(address) {
        if marks[address] == register { continue }
        marks[address] = register
        holders.push(address)
        if address == 0 and not is_input { liveness.unset_read = (reader, register) }
        for earlier in predecessors.successors(address) {
          if program.code[earlier].destination() != register { unvisited.push(earlier) }
        }
      }
    }

    if is_input and marks[0] != register { liveness.unread_inputs.push(register) }
    for from in holders {
      for to in flow.successors(from) {
        if marks[to] == register { continue }
        edit dying = liveness.dying.get_or_insert((from, to), [])
        if dying.last() != register { dying.push(register) }
      }
    }
  }

  liveness
}

type Accesses { reads: List<Address> = [], writes: List<Address> = [] }

fn accesses_by_register(program: Program) -> List<Accesses> {
  var accesses = List.filled(program.registers.size, Accesses {})
  for address, instruction in program.code {
    for operand in instruction.operands() {
      if operand is :register(register) { accesses[register].reads.push(address) }
    }

    if instruction.destination() is some(register) { accesses[register].writes.push(address) }
  }

  accesses
}
