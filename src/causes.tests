import random { Rng }
import ./plain_reports { expect_true_causes }
import ./truth_tables { flags_of }

const flag_count = 8

// A sample's bad combinations, with the simplest first. Having more flags on needn't keep one bad.
fn random_bad(edit rng: Rng, least_on: Size) -> List<List<Bool>> {
  List
    .filled_by(rng.below(1 << rng.below(7)), _ => flags_of(rng.below(1 << flag_count), flag_count))
    .filter(flags => count_on(flags) >= least_on)
    .sorted_by(flags => count_on(flags))
}

// Stands in for the machines, and outgrows the budget once it has found `room` suspects.
fn plain_search(bad: [List<Bool>], search: Search, room: Size) -> Suspects {
  var found = List<List<Bool>>()
  for flags in bad {
    if (search.known + found).any(earlier => covers(earlier, flags)) { continue }
    if found.size == room { return Suspects { found, rest: :over_budget } }
    found.push(flags)
    if found.size == search.wanted { return Suspects { found, rest: :unexamined } }
  }

  Suspects { found, rest: :cleared }
}

fn find_among(bad: [List<List<Bool>>], room: fn(Size) -> Size) -> Causes {
  first = bad.map(own => Suspects.starting_with(own.first().map(flags => copy flags)))
  find(
    first,
    (samples, search) => samples.map(sample => plain_search(bad[sample], search, room(sample))),
  )
}

test "the causes are the bad combinations that no other is part of" (seed: u64) {
  var rng = random.new(seed)
  least_on = rng.below(5)
  bad = List.filled_by(rng.between(1, 1 << rng.below(6)), _ => random_bad(edit rng, least_on))
  causes = find_among(bad, _ => 99)
  expect causes.extent is not :over_budget
  expect_true_causes(causes, bad.flat_map(own => own))

  rooms = bad.map(_ => rng.below(6))
  cramped = find_among(bad, sample => rooms[sample])
  expect_true_causes(cramped, bad.flat_map(own => own))

  // A list that doesn't mention the budget mustn't depend on it.
  expect cramped == causes or cramped.extent is :over_budget
}

fn with_on(flags: [Int]) -> List<Bool> { List.filled_by(20, flag => flags.has(flag)) }

test "one sample's cause can cover all of another's first suspects" {
  crowded = List.filled_by(15, i => with_on([0, 1, 2 + i])) + [with_on([2, 3, 4, 5])]
  expect find_among([[with_on([19])] + crowded, [with_on([18, 19]), with_on([0, 1])]], _ => 99)
    == Causes { found: [with_on([19]), with_on([0, 1]), with_on([2, 3, 4, 5])], extent: :whole }
}

test "ten causes are a whole list, and eleven aren't" {
  count = each(10, 11)
  causes = find_among([List.filled_by(count, flag => with_on([flag]))], _ => 99)
  expect causes.found.size == 10 and causes.extent == if count == 10 { :whole } else { :more }
}

test "a suspect isn't listed if a search that outgrew the budget may hide a simpler one" {
  bad: List<List<List<Bool>>> = [[with_on([0]), with_on([1])], [with_on([1, 2])], [with_on([3])]]
  expect find_among(bad, _ => 0)
    == Causes { found: [with_on([0]), with_on([3])], extent: :over_budget }
}

test "a search that outgrows the budget never just changes which of the ties are listed" {
  bad = [0, 8].map(start => List.filled_by(8, i => with_on([start + i])))
  expect find_among([bad[0], bad[1] + [with_on([16]), with_on([17])]], sample => 99 * sample).extent
    is :over_budget
}

test "samples that can't have one of the simplest causes aren't run again" {
  few = List.filled_by(11, flag => with_on([flag]))
  first = List.filled_by(
    1000,
    i => Suspects.starting_with(if i == 500 { few[0] } else { with_on([18, 19]) }),
  )
  var searched = 0
  causes = find(first, (samples, search) => {
    searched += samples.size
    samples.map(_ => plain_search(few, search, 99))
  })

  expect causes.extent is :more and searched == 1
}
