// The same, as if the rollout weren't narrow.
pub fn without_cap(setup: Setup) -> Setup { Setup { ..setup, narrow_nodes: none } }
