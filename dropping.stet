// Takes some keys out of one layout after another.

import ./tree { Layout, Tree }

// The layout that's left, and the positions that the dropped keys had, from first to last.
pub data Plan { rest: Layout, positions: List<Int> }

// It remembers each layout's plan, so it's only good for one tree, until that's next swept.
pub type Dropping { pub readonly keys: Set<Text>, plans: Map<Layout, Plan> }

pub fn Dropping.new(take keys: Set<Text>) -> Dropping { Dropping { keys, plans: Map() } }

// Makes a plan for the layout unless there is one, and returns its number.
internal fn Dropping.prepare(edit self, edit tree: Tree, layout: Layout) -> Int {
  proved require @fits(tree) and tree.has(layout)
  claim 0 <= result < @plans.size
  claim tree.drops_keys(layout, @keys, @plan(result).rest, @plan(result).positions)
  claim @follows(old self, tree) and tree.grew_from(old tree, 0)

  if @plans.position(layout) is some(known) { return known }
  (rest, positions) = tree.without_keys(layout, @keys)
  @plans.position_or_insert(layout, Plan { rest, positions })
}

pub fn Dropping.plan(self, number: Int) -> read Plan { @plans.value_at(number) }

// The rest is only for claims.

// Whether all that it remembers is true of this tree.
pub spec fn Dropping.fits(self, tree: Tree) -> Bool {
  every layout: Layout {
    if @plans.get(layout) is some(plan) {
      tree.drops_keys(layout, @keys, plan.rest, plan.positions)
    }
  }
}

// Whether it's for the same keys as an earlier one, and fits this tree.
pub spec fn Dropping.follows(self, earlier: Dropping, tree: Tree) -> Bool {
  identical(@keys, earlier.keys) and @fits(tree)
}
