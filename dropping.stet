// Takes some keys out of one layout after another.

import ./tree { Layout, Tree }

// The layout that's left, and the positions that the dropped keys had, from first to last.
pub data Plan { rest: Layout, positions: List<Int> }

// It remembers each layout's plan, so it's only good for one tree, until that's next swept.
pub type Dropping { pub readonly keys: Set<Text>, plans: Map<Layout, Plan> }

pub fn Dropping.new(keys: [Text]) -> Dropping { Dropping { keys: Set.of(keys), plans: Map() } }

// Makes a plan for the layout unless there is one, and returns its number.
pub fn Dropping.prepare(edit self, edit tree: Tree, layout: Layout) -> Int {
  if @plans.position(layout) is some(known) { return known }
  (rest, positions) = tree.without_keys(layout, @keys)
  @plans.position_or_insert(layout, Plan { rest, positions })
}

pub fn Dropping.plan(self, number: Int) -> read Plan { @plans.value_at(number) }
