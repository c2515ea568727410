// Why a shortcut picks out the same set as the links that it skips.
part of trails

// What the claims know of a trail. `above` has the trail itself, and all that led to it.
spec data Mark { has: Bool, is_kept: Bool, above: List<Int> }

spec fn root_mark() -> Mark { Mark { has: true, is_kept: true, above: [0] } }

spec fn mark_below(marks: [Mark], parent: Trail, is_met: Bool) -> Mark {
  mark = marks.get(parent) else root_mark()
  Mark { has: mark.has and is_met, is_kept: true, above: mark.above + [marks.size] }
}

spec fn are_marked(links: [Link], marks: [Mark]) -> Bool {
  marks.size == links.size
    and links.size >= 1
    and identical(marks[0], root_mark())
    and is_alike(links[0], root)
    and (every trail in 1..links.size {
      link = links[trail]
      link.parent < trail
        and marks[trail].above.has(link.parent)
        and marks[trail].above.has(link.shortcut)
        and every higher in marks[trail].above {
          higher == trail or marks[link.parent].above.has(higher)
        }
    })
    and every trail, mark in marks {
      mark.above.has(trail) and every higher in mark.above {
        0 <= higher <= trail
          and (not mark.is_kept or marks[higher].is_kept)
          and every highest in marks[higher].above { mark.above.has(highest) }
      }
    }
}

spec fn is_alike(a: Link, b: Link) -> Bool {
  a.parent == b.parent
    and a.shortcut == b.shortcut
    and a.condition == b.condition
    and a.since_shortcut == b.since_shortcut
}

spec fn are_alike(links: [Link], others: [Link]) -> Bool {
  links.size == others.size and every trail, link in links { is_alike(link, others[trail]) }
}

spec fn trail_at(steps: [(Trail, Held)], place: Int, end: Trail) -> Trail {
  if steps.get(place) is some((trail, _)) { trail } else { end }
}

// Each step's condition picks its trail's set out of the next one's.
spec fn lead_up(
  steps: [(Trail, Held)],
  start: Trail,
  end: Trail,
  goal: Trail,
  marks: [Mark],
  pool: Pool,
  c: Combination,
) -> Bool {
  trail_at(steps, 0, end) == start and every place, (trail, condition) in steps {
    next = trail_at(steps, place + 1, end)
    trail != goal
      and max(trail, next) < marks.size
      and marks[trail].is_kept
      and marks[trail].above.has(next)
      and pool.holds(condition)
      and marks[trail].has == (marks[next].has and pool.at(condition, c) != 0)
  }
}

// Each trail that's been seen has its conditions in the roots, and its parent seen or next.
spec fn are_seen(is_seen: [Bool], next: Int, links: [Link], marks: [Mark], roots: [Held]) -> Bool {
  is_seen.size == links.size == marks.size and every trail, link in links {
    if is_seen[trail] {
      marks[trail].is_kept
        and roots.has(link.condition)
        and roots.has(link.since_shortcut)
        and (link.parent == next or is_seen.get(link.parent) == true)
    }
  }
}

proof fn sees_all_above(is_seen: [Bool], links: [Link], marks: [Mark], count: Int) {
  require are_marked(links, marks), is_seen.size == links.size, count <= links.size
  require every trail, link in links {
    if is_seen[trail] { is_seen[link.parent] }
  }

  claim every trail in 0..count {
    if is_seen[trail] {
      every higher in marks[trail].above { is_seen[higher] }
    }
  }

  if count > 0 { sees_all_above(is_seen, links, marks, count - 1) }
}

spec fn kept_if(is_seen: [Bool], marks: [Mark]) -> [Mark] {
  range_list(0, marks.size).map(trail => {
    Mark { ..marks.get(trail) else root_mark(), is_kept: trail == 0 or is_seen.get(trail) == true }
  })
}
