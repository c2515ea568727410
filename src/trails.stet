// Sets of running combinations, each kept as the conditions that led to it.
//
// Once some combinations have been refused, the set of those that go on is a large diagram. But to
// join two branches, only the conditions since they parted matter, and those are usually tiny.
part proofs/trails

import ./combination { Combination, untraced }
import ./pool { Held, Pool, one }

// A position in the list of links. A link always comes after its parent.
pub type Trail = u32

pub const everyone: Trail = 0

// The part of the parent's set in which the condition is 1. It's 0 elsewhere. The same set is also
// the part of an ancestor's, `shortcut`, in which `since_shortcut` is 1.
type Link {
  parent: Trail,
  shortcut: Trail,
  condition: Held,
  since_shortcut: Held,
  used_at: Size = 0,   // The number of costly folds, when the shortcut was last made or taken.
  signed_at: u32 = 0,  // Where the condition is in a signature, or 0.
}

const root = Link { parent: everyone, shortcut: everyone, condition: one, since_shortcut: one }

// A shortcut can hold a large diagram, so it's dropped if this many costly folds haven't taken it.
const shortcut_life = 64

pub type Trails {
  links: List<Link> = [root],
  unfolded: List<(Trail, Held)> = [],
  costly_folds: Size = 0,  // Those whose answers were private.
  // The claims follow one combination, which could be any.
  pub readonly traced: ProofOnly<Combination> = untraced(),
  marks: ProofOnly<List<Mark>> = proof_only([root_mark()]),  // By trail.
}
  claim @links.size >= 1 and are_marked(@links, @marks)

// The traced combination is in the trail's set.
pub spec fn Trails.has(self, trail: Trail) -> Bool { @marks.get(trail) is some(mark) and mark.has }

// The trail can still be used.
pub spec fn Trails.holds(self, trail: Trail) -> Bool {
  @marks.get(trail) is some(mark) and mark.is_kept
}

// The conditions of the trails that it holds are in the pool, and pick out those trails' sets.
pub spec fn Trails.agree_with(self, pool: Pool) -> Bool {
  every trail, link in @links {
    if @marks[trail].is_kept {
      pool.holds(link.condition)
        and pool.holds(link.since_shortcut)
        and @marks[trail].has == (@has(link.parent) and pool.at(link.condition, @traced) != 0)
        and @marks[trail].has
          == (@has(link.shortcut) and pool.at(link.since_shortcut, @traced) != 0)
    }
  }
}

pub spec fn Trails.keeps_all(self, before: Trails) -> Bool {
  @traced == before.traced and every trail: Trail {
    if before.holds(trail) { @holds(trail) and @has(trail) == before.has(trail) }
  }
}

// The roots have every condition that it needs.
pub spec fn Trails.are_among(self, roots: [Held]) -> Bool {
  every trail, link in @links {
    if trail > 0 and @marks[trail].is_kept {
      roots.has(link.condition) and roots.has(link.since_shortcut)
    }
  }
}

pub fn Trails.new() -> Trails { Trails {} }

// Makes every Trail void but `everyone`.
pub fn Trails.clear(edit self, traced: ProofOnly<Combination>) {
  @links.truncate(1)
  (@traced, @marks) = (traced, proof_only([root_mark()]))
}

pub inline fn Trails.narrowed(edit self, pool: Pool, trail: Trail, condition: Held) -> Trail {
  proved require @agree_with(pool) and @holds(trail) and pool.holds(condition)
  claim @agree_with(pool) and @keeps_all(old self) and @holds(result)
  claim @has(result) == (@has(trail) and pool.at(condition, @traced) != 0)

  if condition == one { return trail }
  @links.push(Link { parent: trail, shortcut: trail, condition, since_shortcut: condition })
  @marks = proof_only(@marks + [mark_below(@marks, trail, pool.at(condition, @traced) != 0)])
  Trail(@links.size - 1)
}

// Returns the last set that both were part of.
pub inline fn Trails.parting(self, a: Trail, b: Trail) -> Trail {
  var later = max(a, b), earlier = min(a, b)
  while later != earlier {
    link = @links[later]
    above = if link.shortcut >= earlier { link.shortcut } else { link.parent }
    (later, earlier) = (max(above, earlier), min(above, earlier))
  }

  later
}

// Returns a condition that picks the trail's set out of its ancestor's.
pub inline fn Trails.since(edit self, edit pool: Pool, ancestor: Trail, trail: Trail) -> Held {
  proved require @agree_with(pool) and @holds(trail)
  claim @agree_with(pool) and @keeps_all(old self) and pool.keeps_all(old pool)
  claim pool.budget() == (old pool).budget()
  claim if succeeds {
    @holds(ancestor)
      and pool.holds(result)
      and @has(trail) == (@has(ancestor) and pool.at(result, @traced) != 0)
  }

  link = @links[trail]
  if trail == ancestor { return one }
  if link.parent == ancestor { return link.condition }
  @fold(edit pool, ancestor, trail)
}

// Leaves shortcuts behind, so that a long trail isn't worked out again for each refusal.
fn Trails.fold(edit self, edit pool: Pool, ancestor: Trail, trail: Trail) -> Held {
  proved require @agree_with(pool) and @holds(trail)

  @unfolded.clear()
  var at = trail
  while at != ancestor {
    invariant @holds(at) and lead_up(@unfolded, trail, at, ancestor, @marks, pool, @traced)

    link = @links[at]
    can_skip = link.shortcut >= ancestor
    @unfolded.push((at, if can_skip { link.since_shortcut } else { link.condition }))
    at = if can_skip { link.shortcut } else { link.parent }
  }

  var whole = one
  for done, (passed, condition) in reverse @unfolded {
    invariant are_marked(@links, @marks) and @agree_with(pool) and pool.keeps_all(old pool)
    invariant pool.holds(whole) and pool.budget() == (old pool).budget()
    invariant {
      from = trail_at(@unfolded, done, ancestor)
      @marks[from].above.has(ancestor)
        and @has(from) == (@has(ancestor) and pool.at(whole, @traced) != 0)
    }

    whole = if whole == one { condition } else { pool.compute_or_zero(:both, whole, condition) }
    edit link = @links[passed]
    link.used_at = @costly_folds

    // One that was taken is kept, since refusals for two reasons may take turns.
    if link.shortcut == link.parent or link.shortcut < ancestor {
      (link.shortcut, link.since_shortcut) = (ancestor, whole)
    }
  }

  @costly_folds += Int(whole.is_private())
  whole
}

// Adds the conditions that led to a trail, up to the first that's already in the signature, and
// then where that one is. Returns false if one of them won't last. All calls until the next `clear`
// have to be for one signature, which can't start out empty.
pub inline fn Trails.sign(edit self, trail: Trail, edit signature: List<Int>) -> Bool {
  claim @traced == old @traced and identical(@marks, old @marks) and are_alike(@links, old @links)

  var at = trail
  while at != everyone and @links[at].signed_at == 0 {
    edit link = @links[at]
    if link.condition.is_private() { return false }
    link.signed_at = u32(signature.size)
    signature.push(Int(link.condition))
    at = link.parent
  }

  // A condition is never negative.
  signature.push(-1 - Int(@links[at].signed_at))
  true
}

// Adds each value that these trails need. Any trail that didn't lead to one of them is then void.
pub fn Trails.add_roots(edit self, pool: Pool, trails: [Trail], edit roots: List<Held>) {
  proved require @agree_with(pool) and every trail in trails { @holds(trail) }
  claim @agree_with(pool) and @are_among(roots) and every held in old roots { roots.has(held) }
  claim @traced == old @traced
  claim every trail in trails { @holds(trail) and @has(trail) == (old self).has(trail) }

  var is_seen = List.filled(@links.size, false)
  for done, trail in trails {
    invariant are_seen(is_seen, -1, @links, @marks, roots)

    var at = trail
    while not is_seen[at] {
      invariant are_marked(@links, @marks)
        and @agree_with(pool)
        and every held in old roots { roots.has(held) }
      invariant @holds(at) and are_seen(is_seen, at, @links, @marks, roots)
      invariant (at == trail or is_seen[trail]) and every i in 0..done { is_seen[trails[i]] }

      is_seen[at] = true
      edit link = @links[at]
      if link.used_at + shortcut_life < @costly_folds {
        (link.shortcut, link.since_shortcut) = (link.parent, link.condition)
      }

      roots.extend([link.condition, link.since_shortcut])
      at = link.parent
    }
  }

  proof sees_all_above(is_seen, @links, @marks, @links.size)
  @marks = proof_only(kept_if(is_seen, @marks))
}
