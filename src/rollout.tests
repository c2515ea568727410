import ./parser
import ./source { Mistake }

fn read(text: Str) -> Rollout {
  parse(text, parser.parse("flag a\nflag b\ninput n\nreturn ok\nreturn locked days=n"))
}

test "a rollout has rules and bad outcomes, in any order" {
  rollout =
    read("\u{feff}# Plans\r\nnever b,!a  # Not yet.\r\n\r\n  bad locked\nnever\ta\nbad locked")
  expect rollout.rules.map(rule => rule.settings.map(each => (each.flag, each.is_on)))
    == [[(1, true), (0, false)], [(0, true)]]
  expect rollout.is_bad(:returned(1, [each(0, 7)])) and not rollout.is_bad(:returned(0, []))
}

test "every fault is bad, even in an empty file" {
  rollout = read("")
  expect rollout.rules.is_empty() and not rollout.is_bad(:returned(1, [0]))
  expect rollout.is_bad(:faulted(:overflow, 3)) and rollout.is_bad(:gave_up(3))
}

fn expect_mistake(line: Str, message: Str) {
  expect read("never a\n\n{line}\nbad ok") fails Mistake { line: 3, message }
}

test "any other line is refused, with its number" {
  expect_mistake("always a", "expected 'never' or 'bad', but found 'always'")
  expect_mistake(
    each("never", "never a, b", "never ! a"),
    "expected 'never FLAGS', as in 'never a,b,!c'",
  )
  expect_mistake(each("bad", "bad ok locked", "bad locked days=1"), "expected 'bad OUTCOME'")
  expect_mistake("never a,n", "the program has no flag 'n'")
  expect_mistake("never -", "the program has no flag '-'")
  expect_mistake("never !!a", "the program has no flag '!a'")
  expect_mistake(each("never a,", "never a,,b", "never !"), "the program has no flag ''")
  expect_mistake(each("never a,b,a", "never !a,a"), "'a' is given twice")
  expect_mistake("bad fault", "no return has the outcome 'fault'")
}

fn narrow_nodes_of(text: Str, total: u64) -> Size? {
  parse(text, parser.parse("flag a\nflag b\nflag c\nflag d\nreturn ok"))
    .narrow_nodes(Nat.from_u64(total), 4)
}

test "whether a rollout is narrow depends only on the flags that it ties together" {
  tied = "never a,!b\nnever b,!c\nnever c,!a\n"
  expect narrow_nodes_of(tied, 4) == 6 and narrow_nodes_of("{tied}never d", 2) == 6
  expect narrow_nodes_of("", 16) is none and narrow_nodes_of("never a,b", 12) is none
  expect narrow_nodes_of("never a\nnever b\nnever !c", 2) is none
}
