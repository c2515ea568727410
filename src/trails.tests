import ./partition_tables { ample }
import ./pool { zero }

// Each step narrows an earlier trail by a flag, and then asks where it parted from another.
test "two trails are told apart by the conditions since they parted" (steps: List<(u8, u8, u8)>) {
  var pool = Pool.new(ample), trails = Trails.new()
  var made: List<(Trail, Held)> = [(everyone, one)]
  for (from, choice, other) in steps {
    (parent, set) = made[made.size - 1 - Int(from % 4) % made.size]
    flag = pool.flag(choice % 6)
    condition = pool.compute_or_zero(if choice < 200 { :ne } else { :eq }, flag, zero)
    made.push(
      (trails.narrowed(pool, parent, condition), pool.compute_or_zero(:both, set, condition))
    )

    both = [made[made.size - 1], made[Int(other) % made.size]]
    parting = trails.parting(both[0].0, both[1].0)
    expect ancestors(trails, both[0].0).intersection(ancestors(trails, both[1].0)).keys().max()
      == parting
    for (trail, whole) in both {
      since = trails.since(edit pool, parting, trail)
      expect pool.compute_or_zero(:both, made[parting].1, since) == whole
    }
  }
}

fn ancestors(trails: Trails, trail: Trail) -> Set<Trail> {
  var found = Set.of([trail]), at = trail
  while at != everyone {
    at = trails.links[at].parent
    found.add(at)
  }

  found
}
