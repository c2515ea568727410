// Why what the pool remembers stays right while values come and go.
part of pool

// A split that's free, or stands in for a plain number, has the tag of a number.
spec fn are_tagged(ids: [u32], tags: [Int], tag: Int) -> Bool {
  all_differ(ids) and every id in ids { reserved <= id < tags.size and tags[id] == tag }
}

spec fn is_held(held: Held, tags: [Int]) -> Bool {
  held.is_number() or (held.tag() != code_tag and tags.get(held.payload()) == held.tag())
}

spec fn number_at(held: Held, splits: [Split], c: Combination) -> Int {
  claim -(1 << 63) <= result < 1 << 63

  if held.is_number() { return held.payload() }
  split = splits.get(held.payload()) else return 0
  split.at(c)
}

spec fn is_at(held: Held, id: u32, splits: [Split]) -> Bool {
  id < splits.size and every c: Combination { splits[id].at(c) == number_at(held, splits, c) }
}

spec fn replies(
  answer: Held,
  question: Question,
  operator: Operator,
  a: Held,
  b: Held,
  splits: [Split],
  tags: [Int],
) -> Bool {
  if answer == no_answer { return question is :answer }
  is_held(answer, tags) and every c: Combination {
    reply(question, operator, number_at(a, splits, c), number_at(b, splits, c))
      == number_at(answer, splits, c)
  }
}

spec fn is_choice(
  answer: Held,
  condition: Held,
  a: Held,
  b: Held,
  splits: [Split],
  tags: [Int],
) -> Bool {
  is_held(answer, tags) and every c: Combination {
    number_at(answer, splits, c)
      == if number_at(condition, splits, c) != 0 {
        number_at(a, splits, c)
      } else {
        number_at(b, splits, c)
      }
  }
}

spec fn is_true(memo: Memo, splits: [Split], tags: [Int]) -> Bool {
  is_held(memo.a, tags)
    and is_held(memo.b, tags)
    and if memo.c.tag() == code_tag {
      every question: Question {
        every operator: Operator {
          if memo.c == code_of(question, operator) {
            replies(memo.answer, question, operator, memo.a, memo.b, splits, tags)
          }
        }
      }
    } else {
      is_held(memo.c, tags) and is_choice(memo.answer, memo.a, memo.b, memo.c, splits, tags)
    }
}

// It's true, and names nothing that could be freed before the pool next forgets.
spec fn is_right(memo: Memo, splits: [Split], tags: [Int]) -> Bool {
  is_true(memo, splits, tags)
    and not (memo.a.is_private()
      or memo.b.is_private()
      or memo.c.is_private()
      or memo.answer.is_private())
}

spec fn lasts(held: Held, tags: [Int]) -> Bool { is_held(held, tags) and not held.is_private() }

spec fn is_flag(held: Held, level: Int, splits: [Split], tags: [Int]) -> Bool {
  lasts(held, tags) and every c: Combination { number_at(held, splits, c) == Int(c.is_on(level)) }
}

spec fn are_sides(sides: [Held; 2], id: Int, splits: [Split], tags: [Int]) -> Bool {
  tags.get(id) == shared_tag
    and id < splits.size
    and lasts(sides[0], tags)
    and lasts(sides[1], tags)
    and every c: Combination {
      number_at(sides[0], splits, c) == Int(splits[id].at(c) != 0)
        and number_at(sides[1], splits, c) == Int(splits[id].at(c) == 0)
    }
}

// The splits that are needed are as they were.
spec fn stay(
  is_needed: [Bool],
  before: [Split],
  tags_before: [Int],
  splits: [Split],
  tags: [Int],
) -> Bool {
  splits.size == before.size == tags.size == tags_before.size and every id, split in splits {
    if is_needed.get(id) == true { identical(split, before[id]) and tags[id] == tags_before[id] }
  }
}

// So are those that aren't in the list.
spec fn are_swept(
  ids: [u32],
  is_needed: [Bool],
  before: [Split],
  tags_before: [Int],
  splits: [Split],
  tags: [Int],
) -> Bool {
  splits.size == before.size == tags.size == tags_before.size and every id, split in splits {
    (identical(split, before[id]) and tags[id] == tags_before[id])
      or (is_needed.get(id) != true and any listed in ids { listed == id })
  }
}
