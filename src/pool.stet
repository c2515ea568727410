// Keeps the values that registers hold, from one sample to the next.
//
// Small values are *shared*: equal ones are stored once, and what's computed from them is
// remembered, since other samples are likely to need it too. Large ones seldom come again, so
// they're *private*, and are freed once nothing holds them.
part proofs/pool

import ./arithmetic { Answer, Fault, Operator }
import ./combination { Combination }
import ./diagrams { Budget, OverBudget }
import ./numbering { all_differ, hash }
import ./partitions { Level }
import ./splits { Split, Workshop, all_among }
import ./weights { Example, Weight, max_flags }

// What a register holds. The lowest two bits are a tag, and the rest are a number or a position in
// the pool. A number that doesn't fit is a split with one alternative.
pub type Held = distinct Int

const number_tag = 0
const shared_tag = 1
const private_tag = 2
const code_tag = 3  // Not a value. It names an operation, or the lack of an answer.

pub const zero = Held(0)
pub const one = Held(4)
const no_answer = Held(code_tag)

inline fn tagged(payload: Int, tag: Int) -> Held {
  claim if 0 <= tag < 4 { result.payload() == payload and result.tag() == tag }

  Held(4 * payload + tag)
}

inline fn Held.tag(self) -> Int { Int(self) & 3 }

inline fn Held.payload(self) -> Int { Int(self) >> 2 }

pub inline fn Held.is_number(self) -> Bool { @tag() == number_tag }

pub inline fn Held.is_private(self) -> Bool { @tag() == private_tag }

// What's asked about an operator's answers.
type Question =
  | answer  // There's none if any is a fault.
  | answer_or_zero
  | overflows
  | divides_by_zero

// The third operand is an operation's code, unless the operation is a choice.
type Memo { a: Held, b: Held, c: Held, answer: Held }

const no_memo = Memo { a: no_answer, b: no_answer, c: no_answer, answer: no_answer }
const first_memos = 1 << 8
const max_memos = 1 << 15

// The first few splits stand in for an operation's plain numbers.
const reserved = 3

// When to do what. Tests use lower limits, so that small programs reach all of the code.
pub data Limits {
  small_nodes: Size = 100,       // A value with any more nodes is private.
  spare_nodes: Size = 1 << 14,   // This many may be made before unneeded ones are looked for.
  shared_nodes: Size = 1 << 17,  // Shared values with more than this in all are forgotten.
  cap: Size? = none,             // A large value with any more bulk counts as over the budget.
}

// Lowers the limits, so that values which aren't needed can't take up much of this budget.
pub fn Limits.fitted(self, budget: Budget) -> Limits {
  Limits {
    ..self,
    spare_nodes: min(@spare_nodes, budget / 4),
    shared_nodes: min(@shared_nodes, budget / 4),
  }
}

pub type Pool {
  limits: Limits,
  workshop: Workshop,
  splits: List<Split>,
  tags: ProofOnly<List<Int>> = proof_only([number_tag, number_tag, number_tag]),  // By split.
  free: List<u32> = [],
  private: List<u32> = [],
  shared: Map<u64, u32> = Map(),  // By hash. If two collide, the later one replaces the other.
  all_shared: List<u32> = [],
  shared_nodes: Size = 0,
  kept_nodes: Size = 0,  // Those of the shared values that were still needed when last it forgot.
  pub is_sharing: Bool = true,  // While it's false, new values are private even if they're small.
  has_had_large: Bool = false,  // Since it last forgot.
  memos: List<Memo>,  // A hash table in which a new entry replaces the old one.
  new_memos: Size = 0,
  // These two are asked for so often that they have places of their own.
  flags: [Held; max_flags] = [no_answer; max_flags],  // By level.
  known_sides: List<[Held; 2]> = [],                  // By shared value.
  // How many numbers and cells private values have taken since a collection.
  new_entries: Size = 0,
  next_collection: Size,  // A count of those and of nodes.
  // It goes up whenever a shared value is freed, after which its Held may be used for another.
  pub readonly generation: Int = 0,
}
  // Each diagram that it holds is one of those that the workshop counts against the budget.
  claim all_among(@splits, @workshop.counted)
  claim every method { @workshop.budget == old @workshop.budget }

  claim @tags.size == @splits.size >= reserved
    and every id in 0..reserved { @tags[id] == number_tag }
  claim are_tagged(@free, @tags, number_tag)
  claim are_tagged(@private, @tags, private_tag) and are_tagged(@all_shared, @tags, shared_tag)
  claim every _, id in @shared { @tags.get(id) == shared_tag and @splits[id].pending is none }

  // What it remembers is right, whichever sample it came from.
  claim every memo in @memos { memo == no_memo or is_right(memo, @splits, @tags) }
  claim every level, held in @flags { held == no_answer or is_flag(held, level, @splits, @tags) }
  claim every id, sides in @known_sides {
    sides[0] == no_answer or are_sides(sides, id, @splits, @tags)
  }

pub spec fn Pool.budget(self) -> Int { @workshop.budget }

// It's a value, and hasn't been freed.
pub spec fn Pool.holds(self, held: Held) -> Bool { is_held(held, @tags) }

// A value's number in a combination. This is what a Held means.
pub spec fn Pool.at(self, held: Held, c: Combination) -> Int {
  claim -(1 << 63) <= result < 1 << 63

  number_at(held, @splits, c)
}

// It still holds the value, with the same numbers as before.
pub spec fn Pool.keeps(self, before: Pool, held: Held) -> Bool {
  @holds(held) and every c: Combination { @at(held, c) == before.at(held, c) }
}

pub spec fn Pool.keeps_all(self, before: Pool) -> Bool {
  every held: Held {
    if before.holds(held) { @keeps(before, held) }
  }
}

pub spec fn Pool.answer_at(self, operator: Operator, a: Held, b: Held, c: Combination) -> Answer {
  operator.apply(@at(a, c), @at(b, c))
}

// The budget only decides where it fails. So what it can do on one, it can do on any larger one.
pub fn Pool.new(budget: Budget, limits: Limits = Limits {}) -> Pool {
  claim result.budget() == budget

  workshop = Workshop.new(budget, limits.small_nodes)
  Pool {
    limits,
    splits: List.filled(reserved, workshop.constant(0)),
    workshop,
    memos: List.filled(first_memos, no_memo),
    next_collection: limits.spare_nodes,
  }
}

// An upper bound on the most nodes that it has held at once.
pub fn Pool.peak_node_count(self) -> Size { @workshop.peak_node_count }

pub inline fn Pool.number(edit self, number: Int) -> Held {
  claim @keeps_all(old self)
    and @holds(result)
    and every c: Combination { @at(result, c) == number }

  if -(1 << 61) <= number < 1 << 61 { tagged(number, number_tag) } else { @wide_number(number) }
}

fn Pool.wide_number(edit self, number: Int) -> Held { @share(@workshop.constant(number)) }

pub inline fn Pool.flag(edit self, level: Level) -> Held {
  claim @keeps_all(old self)
  claim if succeeds {
    @holds(result) and every c: Combination { @at(result, c) == Int(c.is_on(level)) }
  }

  if @flags[level] == no_answer { @new_flag(level) } else { @flags[level] }
}

fn Pool.new_flag(edit self, level: Level) -> Held {
  split = @workshop.flag(level)
  held = @share(split)
  @flags[level] = held
  held
}

// Returns none if it faults, or seems to, in any combination.
pub inline fn Pool.compute(edit self, operator: Operator, a: Held, b: Held) -> Held? {
  proved require @holds(a) and @holds(b)
  claim @keeps_all(old self)
  claim if succeeds and result is some(held) {
    @holds(held) and every c: Combination { @answer_at(operator, a, b, c) == :number(@at(held, c)) }
  }

  if a.is_number() and b.is_number() {
    :number(number) = operator.apply(a.payload(), b.payload()) else return none
    return @number(number)
  }

  answer = @ask(:answer, operator, a, b)
  if answer == no_answer { none } else { answer }
}

// Gives 0 wherever it faults.
pub inline fn Pool.compute_or_zero(edit self, operator: Operator, a: Held, b: Held) -> Held {
  proved require @holds(a) and @holds(b)
  claim @keeps_all(old self)
  claim if succeeds {
    @holds(result) and every c: Combination {
      @at(result, c) == if @answer_at(operator, a, b, c) is :number(n) { n } else { 0 }
    }
  }

  @ask(:answer_or_zero, operator, a, b)
}

// Gives 1 wherever it has this fault, and 0 elsewhere.
pub fn Pool.faults(edit self, fault: Fault, operator: Operator, a: Held, b: Held) -> Held {
  proved require @holds(a) and @holds(b)
  claim @keeps_all(old self)
  claim if succeeds {
    @holds(result) and every c: Combination {
      @at(result, c) == Int(@answer_at(operator, a, b, c) == :fault(fault))
    }
  }

  match fault {
    :overflow => @ask(:overflows, operator, a, b)
    :division_by_zero => @ask(:divides_by_zero, operator, a, b)
  }
}

// Gives 1 where the condition is true and 0 elsewhere, and then the opposite.
pub inline fn Pool.sides(edit self, condition: Held) -> [Held; 2] {
  proved require @holds(condition)
  claim @keeps_all(old self)
  claim if succeeds {
    @holds(result[0]) and @holds(result[1]) and every c: Combination {
      @at(result[0], c) == Int(@at(condition, c) != 0)
        and @at(result[1], c) == Int(@at(condition, c) == 0)
    }
  }

  if condition.tag() == shared_tag
      and @known_sides.get(condition.payload()) is some(sides)
      and sides[0] != no_answer {
    return sides
  }

  @work_out_sides(condition)
}

fn Pool.work_out_sides(edit self, condition: Held) -> [Held; 2] {
  proved require @holds(condition)

  sides = [@compute_or_zero(:ne, condition, zero), @compute_or_zero(:eq, condition, zero)]
  if condition.tag() == shared_tag and not sides.any(side => side.is_private()) {
    @known_sides.grow_to(condition.payload() + 1, [no_answer; 2])
    @known_sides[condition.payload()] = sides
  }

  sides
}

inline fn Pool.ask(edit self, question: Question, operator: Operator, a: Held, b: Held) -> Held {
  proved require @holds(a) and @holds(b)
  claim @keeps_all(old self)
  claim if succeeds { replies(result, question, operator, a, b, @splits, @tags) }

  @recall(a, b, code_of(question, operator)) else @work_out(question, operator, a, b)
}

inline fn code_of(question: Question, operator: Operator) -> Held {
  tagged(4 * Int(operator) + Int(question), code_tag)
}

fn Pool.work_out(edit self, question: Question, operator: Operator, a: Held, b: Held) -> Held {
  proved require @holds(a) and @holds(b)
  claim @keeps_all(old self)
  claim if succeeds { replies(result, question, operator, a, b, @splits, @tags) }

  chosen = @line_up([a, b])
  split = if b.is_number() {
    @workshop.map(@splits[chosen[0]], x => reply(question, operator, x, b.payload()))
  } else if a.is_number() {
    @workshop.map(@splits[chosen[1]], y => reply(question, operator, a.payload(), y))
  } else {
    @workshop.combine(@splits, chosen, (x, y, _) => reply(question, operator, x, y))
  }

  answer = if take split is some(whole) { @keep(whole) } else { no_answer }
  @remember(a, b, code_of(question, operator), answer)
  answer
}

inline fn reply(question: Question, operator: Operator, x: Int, y: Int) -> Int? {
  match operator.apply(x, y) {
    :number(number) => if question is :answer | :answer_or_zero { number } else { 0 }
    :fault(_) if question is :answer => none
    :fault(fault) =>
      Int((question, fault) is (:overflows, :overflow) | (:divides_by_zero, :division_by_zero))
  }
}

// Gives `b` where the condition is 0, and `a` elsewhere.
pub inline fn Pool.choose(edit self, condition: Held, a: Held, b: Held) -> Held {
  proved require @holds(condition) and @holds(a) and @holds(b)
  claim @keeps_all(old self)
  claim if succeeds {
    @holds(result) and every c: Combination {
      @at(result, c) == if @at(condition, c) != 0 { @at(a, c) } else { @at(b, c) }
    }
  }

  @recall(condition, a, b) else @work_out_choice(condition, a, b)
}

fn Pool.work_out_choice(edit self, condition: Held, a: Held, b: Held) -> Held {
  proved require @holds(condition) and @holds(a) and @holds(b)
  claim @keeps_all(old self)
  claim if succeeds { is_choice(result, condition, a, b, @splits, @tags) }

  chosen = @line_up([condition, a, b])
  split = @workshop.combine(@splits, chosen, (x, y, z) => if x != 0 { y } else { z })
    else panic("a choice always has an answer")
  answer = @keep(split)
  @remember(condition, a, b, answer)
  answer
}

// Finds the operands' places. Changes can only go on waiting if they're all to one large diagram.
fn Pool.line_up<n>(edit self, operands: [Held; n]) -> [u32; n] {
  proved require n <= reserved and every held in operands { @holds(held) }
  claim @keeps_all(old self)
  claim if succeeds {
    every k, id in result { is_at(operands[k], id, @splits) }
  }

  var chosen = [u32(0); n], large: Int? = none, has_several = false
  for k, held in operands {
    if held.is_number() { @splits[k].set_only(held.payload()) }
    chosen[k] = u32(if held.is_number() { k } else { held.payload() })
    split = @splits[chosen[k]]
    if not @workshop.is_large(split) { continue }
    if large is some(serial) and serial != split.shape.serial { has_several = true }
    large = split.shape.serial
  }

  if has_several {
    for id in chosen { @settle(id) }
  }

  chosen
}

// Works a value's pending changes into its diagram now. It stays the same value.
pub inline fn Pool.catch_up(edit self, held: Held) {
  claim @keeps_all(old self)

  if held.is_private() { @settle(u32(held.payload())) }
}

fn Pool.settle(edit self, id: u32) {
  claim @keeps_all(old self)
  claim if succeeds {
    @splits.size == old @splits.size and every i, split in @splits {
      every c: Combination { split.at(c) == (old @splits)[i].at(c) }
    }
  }

  if @splits[id].pending is not none { @splits[id] = @workshop.settled(@splits[id]) }
}

// Visits each list of numbers that the values have together where both `set` and `within` are 1.
// Each of those is 0 elsewhere. `flags` is as for Scale.weigh.
pub fn Pool.weigh(
  edit self,
  set: Held,
  within: Held,
  values: [Held],
  flags: [Example],
  visit: fn([Int], Weight),
) {
  proved require @holds(set) and @holds(within) and every held in values { @holds(held) }
  claim @keeps_all(old self)

  if within == zero { return }
  var numbers = values.map(held => held.payload()), varying = List<Size>()
  for k, held in values {
    invariant @keeps_all(old self)

    if held.is_number() { continue }
    @settle(u32(held.payload()))
    varying.push(k)
  }

  // The set is folded into the largest value, as a number that it doesn't have. That keeps the
  // other values, which are laid over one another first, from being multiplied by the set.
  largest = varying.max_by(k => @splits[values[k].payload()].node_count())
  var masked = set, outside = 0
  if largest is some(k) {
    outside = absent_from(@splits[values[k].payload()].numbers)
    masked = if set == one { values[k] } else { @choose(set, values[k], @number(outside)) }
    varying.retain(other => other != k)
  }

  prove @keeps_all(old self) and @holds(masked)
  var chosen = @line_up([masked]).list()
  @settle(chosen[0])
  for k in varying { chosen.push(u32(values[k].payload())) }

  // This one may be as large as all the rest, and folding it in would make a far larger diagram.
  if within != one {
    @settle(u32(within.payload()))
    chosen.push(u32(within.payload()))
  }

  // No split changes after this.
  prove @keeps_all(old self)
  @workshop.weigh(@splits, chosen, flags, (found, weight) => {
    if found[0] == outside or (within != one and found[found.size - 1] == 0) { return }
    if largest is some(k) { numbers[k] = found[0] }
    for i, k in varying { numbers[k] = found[i + 1] }
    visit(numbers, weight)
  })
}

// Returns the negative number nearest to 0 that isn't in the list.
fn absent_from(numbers: [Int]) -> Int {
  var absent = -1
  for number in reverse numbers.filter(number => number < 0).sorted() {
    if number == absent { absent -= 1 }
  }

  absent
}

fn Pool.keep(edit self, take split: Split) -> Held {
  proved require split.is_among(@workshop.counted)
  claim @keeps_all(old self)
  claim if succeeds {
    @holds(result) and every c: Combination { @at(result, c) == split.at(c) }
  }

  if split.numbers is [only] { return @number(only) }
  if @workshop.is_large(split) {
    if @limits.cap is some(cap) and bulk(split) > cap { fail OverBudget {} }
    @has_had_large = true
  } else if @is_sharing and split.pending is none {
    return @share(split)
  }

  @new_entries += split.numbers.size
  if split.pending is some(pending) { @new_entries += pending.cells.size }
  id = @store(split, proof_only(private_tag))
  @private.push(id)
  tagged(id, private_tag)
}

// Roughly how many nodes take as long to work on as one alternative does.
pub const nodes_per_alternative = 16

fn bulk(split: Split) -> Size {
  max(split.numbers.size, split.node_count() / nodes_per_alternative)
}

fn Pool.share(edit self, take split: Split) -> Held {
  proved require split.is_among(@workshop.counted) and split.pending is none
  claim @keeps_all(old self)
    and result.tag() == shared_tag
    and @holds(result)
    and every c: Combination { @at(result, c) == split.at(c) }

  key = fingerprint(split)
  if @shared.get(key) is some(id)
      and @splits[id].numbers == split.numbers
      and @splits[id].shape.partition == split.shape.partition {
    return tagged(id, shared_tag)
  }

  @shared_nodes += cost_to_share(split)
  id = @store(split, proof_only(shared_tag))
  @shared[key] = id
  @all_shared.push(id)
  tagged(id, shared_tag)
}

// Even a value with no nodes takes memory.
fn cost_to_share(split: Split) -> Size { split.node_count() + 1 }

fn fingerprint(split: Split) -> u64 {
  var sum = u64(0)
  for number in split.numbers { sum = hash(sum +% u64.wrap(number) +% 1) }
  for layer in split.shape.partition.layers { sum = sum *% 67 +% u64(layer.level) }
  for node in split.shape.partition.nodes { sum = sum *% 1_000_003 +% node }
  sum
}

fn Pool.store(edit self, take split: Split, tag: ProofOnly<Int>) -> u32 {
  proved require split.is_among(@workshop.counted)
  claim @keeps_all(old self)
    and reserved <= result < @splits.size
    and @tags[result] == tag
    and identical(@splits[result], old split)
  claim not @private.has(result) and not @all_shared.has(result)

  if @free.pop() is some(id) {
    @splits[id] = split
    @tags = proof_only(@tags.with_item_at(id, tag))
    return id
  }

  @splits.push(split)
  @tags = proof_only(@tags + [tag])
  u32(@splits.size - 1)
}

inline fn Pool.recall(self, a: Held, b: Held, c: Held) -> Held? {
  memo = @memos[memo_slot(a, b, c, @memos.size)]
  if memo.is_for(a, b, c) { memo.answer } else { none }
}

inline fn Memo.is_for(self, a: Held, b: Held, c: Held) -> Bool {
  claim result == (@a == a and @b == b and @c == c)

  (@a ^ a) | (@b ^ b) | (@c ^ c) == zero
}

fn Pool.remember(edit self, a: Held, b: Held, c: Held, answer: Held) {
  proved require is_true(Memo { a, b, c, answer }, @splits, @tags)
  claim identical(self, Pool { ..old self, memos: @memos, new_memos: @new_memos })

  if a.is_private() or b.is_private() or c.is_private() or answer.is_private() { return }
  @new_memos += 1
  if 2 * @new_memos > @memos.size and @memos.size < max_memos {
    for memo in replace(edit @memos, List.filled(2 * @memos.size, no_memo)) {
      if memo != no_memo {
        @memos[memo_slot(memo.a, memo.b, memo.c, @memos.size)] = memo
      }
    }
  }

  @memos[memo_slot(a, b, c, @memos.size)] = Memo { a, b, c, answer }
}

inline fn memo_slot(a: Held, b: Held, c: Held, size: Size) -> Int {
  key = u64.wrap(Int(a)) ^ u64.wrap(Int(b)).rotate_left(21) ^ u64.wrap(Int(c)).rotate_left(42)
  Int(hash(key) >> 32) & (size - 1)
}

// Says whether enough has been made since the last collection to pay for another.
pub inline fn Pool.is_due_for_collection(self) -> Bool {
  @workshop.node_count + @new_entries > @next_collection or @has_too_many_shared()
}

// Where there are large values, they take nearly all of the time, and few small ones come again.
inline fn Pool.has_too_many_shared(self) -> Bool {
  @shared_nodes - 2 * @kept_nodes > @limits.shared_nodes >> if @has_had_large { 3 } else { 0 }
}

// Frees the private values that aren't among the roots, and the shared ones too if they've grown
// too many. The roots stay as they are, and so does any shared value until `generation` changes.
pub fn Pool.collect(edit self, roots: [Held]) {
  claim every root in roots {
    if (old self).holds(root) { @keeps(old self, root) }
  }

  var is_needed = List.filled(@splits.size, false)
  for done, root in roots {
    invariant every i in 0..done {
      roots[i].is_number() or is_needed.get(roots[i].payload()) == true
    }

    if not root.is_number() { is_needed[root.payload()] = true }
  }

  sweep(edit @private, is_needed, @workshop, edit @splits, edit @free, edit @tags)
  if @has_too_many_shared() { @forget(is_needed) }

  @workshop.recount(@splits)
  @new_entries = 0

  // A collection's own time depends on how many roots and values there are.
  @next_collection =
    @workshop.node_count + max(@limits.spare_nodes, (roots.size + @private.size) / 4)
}

fn Pool.forget(edit self, is_needed: [Bool]) {
  claim stay(is_needed, old @splits, old @tags, @splits, @tags)

  sweep(edit @all_shared, is_needed, @workshop, edit @splits, edit @free, edit @tags)
  @shared.retain((_, id) => is_needed[id])
  @shared_nodes = @all_shared.sum(id => cost_to_share(@splits[id]))
  (@kept_nodes, @has_had_large, @new_memos) = (@shared_nodes, false, 0)
  @memos.fill(no_memo)
  @flags.fill(no_answer)
  @known_sides.clear()
  @generation += 1
}

// Frees the splits in the list that aren't needed, and leaves it with the others.
fn sweep(
  edit ids: List<u32>,
  is_needed: [Bool],
  workshop: Workshop,
  edit splits: [Split],
  edit free: List<u32>,
  edit tags: ProofOnly<List<Int>>,
) {
  proved require tags.size == splits.size and all_among(splits, workshop.counted)
  proved require are_tagged(free, tags, number_tag) and all_differ(ids)
  proved require every id in ids { reserved <= id < tags.size and tags[id] != number_tag }
  claim all_among(splits, workshop.counted) and are_tagged(free, tags, number_tag)
  claim all_differ(ids) and every id in ids { (old ids).has(id) and is_needed.get(id) == true }
  claim are_swept(old ids, is_needed, old splits, old tags, splits, tags)

  for done, id in ids {
    invariant are_swept(ids[..done], is_needed, old splits, old tags, splits, tags)

    if is_needed[id] { continue }
    splits[id] = workshop.constant(0)
    tags = proof_only(tags.with_item_at(id, number_tag))
    free.push(id)
  }

  ids.retain(id => is_needed[id])
}
