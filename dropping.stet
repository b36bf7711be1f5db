// Takes some keys out of one layout after another.

part proofs/dropping

import ./tree { Layout, Tree }

// The layout that's left, and the positions that the dropped keys had, from first to last.
data Plan { rest: Layout, positions: List<Int> }

// It remembers each layout's plan, so it's only good for one tree, until that's next swept.
pub type Dropping {
  pub readonly keys: Set<Text>,
  plans: Map<Layout, Plan>,
  // Where the plan that `apply` last used is in `plans`.
  latest: Int = 0,
}

pub fn Dropping.new(take keys: Set<Text>) -> Dropping { Dropping { keys, plans: Map() } }

// Returns the layout that's left without the keys, or none if this one lacks them all.
internal fn Dropping.apply(edit self, edit tree: Tree, layout: Layout) -> Layout? {
  proved require @fits(tree) and tree.has(layout)
  claim 0 <= @latest < @plans.size and (result is none) == @positions().is_empty()
  claim tree.drops_keys(layout, @keys, result else layout, @positions())
  claim @follows(old self, tree) and tree.grew_from(old tree, 0)

  @latest = @plans.position(layout) else {
    (rest, positions) = tree.without_keys(layout, @keys)
    @plans.position_or_insert(layout, Plan { rest, positions })
  }

  plan = @plans.value_at(@latest)
  if plan.positions.is_empty() { none } else { plan.rest }
}

// Where the keys were in the layout that `apply` was last given. It can't return these itself
// without copying them for each record.
pub fn Dropping.positions(self) -> [Int] { @plans.value_at(@latest).positions }
