// Puts a program's instructions in the order that makes branches rejoin as early as possible.
//
// The machine always runs the earliest step that any combination has reached. So a step comes after
// all that lead to it, wherever they are in the file, and a loop's steps come together, ahead of
// whatever follows the loop. (This is known as a weak topological order.) A loop's first
// instruction has a second step at the loop's end, where those that go round again wait for one
// another.
import graph { Graph }
import ./bytecode { Address, Flag, Program, Register }
import ./liveness

// A position in a Schedule's steps.
pub type Slot = Size

pub data Exit {
  to: Slot,
  dying: List<Register>,
  is_backward: Bool,  // In the file, whatever the order here.
}

// A branch has its true exit and then its false one. One that ends the run has none.
pub data Step { address: Address, exits: List<Exit> }

pub data Schedule { entry: Exit, steps: List<Step>, flags_by_first_use: List<Flag> }

pub fn Schedule.of(program: Program) -> Schedule {
  flow = program.flow()
  order = running_order(flow)
  live = liveness.analyze(program)

  var first_slots = Map<Address, Slot>(), last_slots = Map<Address, Slot>()
  for slot, address in order {
    _ = first_slots.get_or_insert(address, slot)
    last_slots[address] = slot
  }

  steps = order.map(address => {
    exits = flow.successors(address).map(next => {
      goes_round = first_slots[next] <= first_slots[address]
      to = if goes_round { last_slots[next] } else { first_slots[next] }
      Exit { to, dying: live.dying.get((address, next)) else [], is_backward: next <= address }
    })

    Step { address, exits }
  })

  Schedule {
    entry: Exit { to: 0, dying: live.unread_inputs, is_backward: false },
    steps,
    flags_by_first_use: flags_by_first_use(program, order),
  }
}

// Says whether each exit leads to a step for the instruction that should come next.
pub fn Schedule.is_of(self, program: Program) -> Bool {
  @leads([@entry], 0, 0) and @steps.all(step => {
    match program.code.get(step.address) {
      some(:set(_, _) | :compute(_, _, _, _)) => @leads(step.exits, 0, step.address + 1)
      some(:jump(to)) => @leads(step.exits, 0, to)
      some(:branch(_, if_true, if_false)) =>
        @leads(step.exits, 0, if_true) and @leads(step.exits, 1, if_false)
      some(:finish(_, _) | :give_up) => true
      none => false
    }
  })
}

// Says whether each exit that goes to the same or an earlier instruction is marked as backward.
pub fn Schedule.marks_jumps(self) -> Bool {
  @steps.all(step => step.exits.all(exit => {
    exit.is_backward or (@steps.get(exit.to) is some(next) and next.address > step.address)
  }))
}

pub fn Schedule.leads(self, exits: [Exit], which: Int, address: Int) -> Bool {
  exits.get(which) is some(exit) and @steps.get(exit.to) is some(step) and step.address == address
}

type Work = place(Address) | arrange(List<Address>)

// Leaves out the instructions that can't be reached.
fn running_order(flow: Graph) -> List<Address> {
  // allow(slow-guard): The check loops over one item.
  nearest_first: List<Address> = flow.reachable([0]).map(address => Size(address))
  var distance_rank = List.filled(flow.node_count, 0)
  for rank, address in nearest_first { distance_rank[address] = rank }

  heights = heights_of(flow)

  // Work is taken from the end, so what comes last in the order is pushed first.
  var order = List<Address>(), work: List<Work> = [:arrange(nearest_first)]
  while work.pop() is some(next) {
    match next {
      :place(address) => order.push(address)
      :arrange(region) => for group in groups_last_first(flow, region, heights) {
        // The member that's nearest to the start is one by which a loop is entered.
        head = group.min_by(address => distance_rank[address]) else panic("a group has members")
        if group.size > 1 or flow.successors(head).has(u32(head)) {
          work.push(:place(head))
          work.push(:arrange(group.filter(address => address != head)))
        }

        work.push(:place(head))
      }
    }
  }

  order
}

// Divides a region into loops and single instructions, each ahead of those that lead to it.
fn groups_last_first(flow: Graph, region: [Address], heights: [Int]) -> List<List<Address>> {
  members = Set.of(region)
  var edges = List<(Address, Address)>()
  for from in region {
    for to in flow.successors(from) {
      if members.has(to) { edges.push((from, to)) }
    }
  }

  // What the search follows last runs first. Letting the shorter side of a branch finish first
  // means that more is known if the budget runs out.
  edges.sort_by_int(((_, to)) => -heights[to])
  graph.strongly_connected_components(region, edges)
}

// Estimates how many instructions can follow each one, without going round a loop.
fn heights_of(flow: Graph) -> List<Int> {
  var heights = List.filled(flow.node_count, 0)

  // allow(slow-guard): The check loops over one item.
  for from in flow.postorder([0]) {
    for to in flow.successors(from) { heights[from] = max(heights[from], heights[to] + 1) }
  }

  heights
}

// Flags that are never used come last.
fn flags_by_first_use(program: Program, order: [Address]) -> List<Flag> {
  var flags = Set<Flag>()
  for address in order {
    for operand in program.code[address].operands() {
      if operand is :flag(flag) { flags.add(flag) }
    }
  }

  for flag in 0..program.flags.size { flags.add(flag) }
  flags.keys()
}
