// Sets of running combinations, each kept as the conditions that led to it.
//
// Once some combinations have been refused, the set of those that go on is a large diagram. But to
// join two branches, only the conditions since they parted matter, and those are usually tiny.
import ./pool { Held, Pool, one }

// A position in the list of links. A link always comes after its parent.
pub type Trail = u32

pub const everyone: Trail = 0

// The part of the parent's set in which the condition is 1. It's 0 elsewhere. The same set is also
// the part of an ancestor's, `shortcut`, in which `since_shortcut` is 1.
type Link {
  parent: Trail,
  shortcut: Trail,
  condition: Held,
  since_shortcut: Held,
  used_at: Size = 0,   // The number of costly folds, when the shortcut was last made or taken.
  signed_at: u32 = 0,  // Where the condition is in a signature, or 0.
}

const root = Link { parent: everyone, shortcut: everyone, condition: one, since_shortcut: one }

// A shortcut can hold a large diagram, so it's dropped if this many costly folds haven't taken it.
const shortcut_life = 64

pub type Trails {
  links: List<Link> = [root],
  unfolded: List<(Trail, Held)> = [],
  costly_folds: Size = 0,  // Those whose answers were private.
}

pub fn Trails.new() -> Trails { Trails {} }

// Makes every Trail void but `everyone`.
pub fn Trails.clear(edit self) { @links.truncate(1) }

pub inline fn Trails.narrowed(edit self, trail: Trail, condition: Held) -> Trail {
  if condition == one { return trail }
  @links.push(Link { parent: trail, shortcut: trail, condition, since_shortcut: condition })
  Trail(@links.size - 1)
}

// Returns the last set that both were part of.
pub inline fn Trails.parting(self, a: Trail, b: Trail) -> Trail {
  var later = max(a, b), earlier = min(a, b)
  while later != earlier {
    link = @links[later]
    above = if link.shortcut >= earlier { link.shortcut } else { link.parent }
    (later, earlier) = (max(above, earlier), min(above, earlier))
  }

  later
}

// Returns a condition that picks the trail's set out of its ancestor's.
pub inline fn Trails.since(edit self, edit pool: Pool, ancestor: Trail, trail: Trail) -> Held {
  link = @links[trail]
  if trail == ancestor { return one }
  if link.parent == ancestor { return link.condition }
  @fold(edit pool, ancestor, trail)
}

// Leaves shortcuts behind, so that a long trail isn't worked out again for each refusal.
fn Trails.fold(edit self, edit pool: Pool, ancestor: Trail, trail: Trail) -> Held {
  @unfolded.clear()
  var at = trail
  while at != ancestor {
    link = @links[at]
    can_skip = link.shortcut >= ancestor
    @unfolded.push((at, if can_skip { link.since_shortcut } else { link.condition }))
    at = if can_skip { link.shortcut } else { link.parent }
  }

  var whole = one
  for (passed, condition) in reverse @unfolded {
    whole = if whole == one { condition } else { pool.compute_or_zero(:both, whole, condition) }
    edit link = @links[passed]
    link.used_at = @costly_folds

    // One that was taken is kept, since refusals for two reasons may take turns.
    if link.shortcut == link.parent or link.shortcut < ancestor {
      (link.shortcut, link.since_shortcut) = (ancestor, whole)
    }
  }

  @costly_folds += Int(whole.is_private())
  whole
}

// Adds the conditions that led to a trail, up to the first that's already in the signature, and
// then where that one is. Returns false if one of them won't last. All calls until the next `clear`
// have to be for one signature, which can't start out empty.
pub inline fn Trails.sign(edit self, trail: Trail, edit signature: List<Int>) -> Bool {
  var at = trail
  while at != everyone and @links[at].signed_at == 0 {
    edit link = @links[at]
    if link.condition.is_private() { return false }
    link.signed_at = u32(signature.size)
    signature.push(Int(link.condition))
    at = link.parent
  }

  // A condition is never negative.
  signature.push(-1 - Int(@links[at].signed_at))
  true
}

// Adds each value that these trails need.
pub fn Trails.add_roots(edit self, trails: [Trail], edit roots: List<Held>) {
  var is_seen = List.filled(@links.size, false)
  for trail in trails {
    var at = trail
    while not is_seen[at] {
      is_seen[at] = true
      edit link = @links[at]
      if link.used_at + shortcut_life < @costly_folds {
        (link.shortcut, link.since_shortcut) = (link.parent, link.condition)
      }

      roots.extend([link.condition, link.since_shortcut])
      at = link.parent
    }
  }
}
