// The terms that a Dropping's claims use.

part of dropping

// Whether all that it remembers is true of this tree.
pub spec fn Dropping.fits(self, tree: Tree) -> Bool {
  every layout: Layout {
    if @plans.get(layout) is some(plan) {
      tree.drops_keys(layout, @keys, plan.rest, plan.positions)
    }
  }
}

// Whether it's for the same keys as an earlier one, and fits this tree.
pub spec fn Dropping.follows(self, earlier: Dropping, tree: Tree) -> Bool {
  identical(@keys, earlier.keys) and @fits(tree)
}
