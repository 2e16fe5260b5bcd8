// The mulberry trees, which are the only source of leaves.
import bytes { Bytes }
import ./leaf { Leaf, divide, kilogram }

pub type Percent = Int where 0 <= it <= 100

// A tree's reserves, in thousandths. It dies when they run out.
pub type Roots = Int where 0 <= it <= 1000

type Crown = Int where kilogram <= it <= 40 * kilogram

pub data Tree {
  crown: Crown,  // what it carries in full leaf
  leaves: Leaf,
  roots: Roots,
} where leaves <= crown

// A tree lives off its roots below the first of these covers, and feeds them from the second.
pub const draining_below = 35
pub const thriving_from = 50

pub fn Tree.is_alive(self) -> Bool { @roots > 0 }

pub fn Tree.cover(self) -> Percent { @leaves * 100 / @crown }

pub fn Tree.is_draining(self) -> Bool {
  claim result == (@is_alive() and 100 * @leaves < 35 * @crown)

  @is_alive() and @cover() < draining_below
}

// What can be picked while leaving `keep` percent of a full crown.
pub fn Tree.spare(self, keep: Percent) -> Leaf { max(@leaves - (@crown * keep).ceil_div(100), 0) }

// Leaves make leaves, until they shade each other: growth is quickest at half a crown. A bare tree
// has only its buds.
pub fn Tree.growth(self, season: Percent) -> Leaf {
  claim result <= @crown - @leaves

  // A tree with fair roots that isn't nearly full always grows something.
  claim if @roots >= 100 and season >= 10 and 10 * @leaves <= 9 * @crown { result > 0 }

  @best_growth() * (@roots * season) / 100_000
}

fn Tree.best_growth(self) -> Leaf {
  gap = @crown - @leaves
  (20 * min(@leaves, gap) + gap) / 450
}

pub fn Tree.after_day(self, season: Percent) -> Tree {
  claim result.crown == @crown
  claim if not @is_alive() { result.roots == 0 and result.leaves == 0 }

  // A tree that keeps half its leaves is safe.
  claim if @is_alive() and 2 * @leaves >= @crown {
    result.roots >= @roots and result.leaves >= @leaves
  }

  claim if result.is_alive() { result.leaves == @leaves + @growth(season) }

  cover = @cover()
  change = if cover >= thriving_from { 3 } else { -max(draining_below - cover, 0).ceil_div(3) }
  roots = @roots_after(change)
  Tree { ..self, roots, leaves: if roots == 0 { 0 } else { @leaves + @growth(season) } }
}

// The leaves that are left in autumn feed the roots, and the roots make next spring's leaves.
pub fn Tree.after_winter(self) -> Tree {
  claim if 2 * @leaves >= @crown { result.roots >= @roots }
  claim if not @is_alive() { result.roots == 0 and result.leaves == 0 }

  in_spring(@crown, @roots_after(4 * (@cover() - thriving_from)))
}

fn Tree.roots_after(self, change: Int) -> Roots {
  require -1000 <= change <= 1000

  if @is_alive() { (@roots + change).clamp(0, 1000) } else { 0 }
}

fn in_spring(crown: Crown, roots: Roots) -> Tree {
  cover = if roots == 0 { 0 } else { draining_below + roots / 50 }
  Tree { crown, roots, leaves: (crown * cover).ceil_div(100) }
}

// A tree that's no worse off than another of its size stays so, through a day or a winter. So
// leaving more on a tree never costs it anything later.
pub proof fn leaving_more_never_hurts(less: Tree, more: Tree, season: Percent) {
  require less.crown == more.crown, less.roots <= more.roots, less.leaves <= more.leaves

  claim less.after_day(season).roots <= more.after_day(season).roots
  claim less.after_day(season).leaves <= more.after_day(season).leaves
  claim less.after_winter().roots <= more.after_winter().roots
  claim less.after_winter().leaves <= more.after_winter().leaves

  // Shading can slow the fuller tree's growth, but never by as much as its lead.
  lead = more.leaves - less.leaves
  scaling_keeps_lead(
    less.best_growth(),
    more.best_growth(),
    lead,
    less.roots * season,
    more.roots * season,
  )
}

proof fn scaling_keeps_lead(a: Int, b: Int, lead: Int, a_scale: Int, b_scale: Int) {
  require 0 <= a <= b + lead, b >= 0, lead >= 0, 0 <= a_scale <= b_scale <= 100_000

  claim a * a_scale / 100_000 <= b * b_scale / 100_000 + lead
}

pub const tree_count = 8
pub type TreeId = Int where 0 <= it < tree_count

pub type Grove { pub readonly trees: List<Tree> } where trees.size == tree_count

pub Grove is Bytes

pub fn Grove.new() -> Grove {
  crowns = [40, 32, 28, 24, 24, 20, 18, 14]
  Grove { trees: crowns.map(kilograms => in_spring(kilograms * kilogram, 850)) }
}

pub fn Grove.leaves(self) -> Leaf { @trees.sum(tree => tree.leaves) }

pub fn Grove.cover(self) -> Percent { 100 * @leaves() / @trees.sum(tree => Int(tree.crown)) }

pub fn Grove.spare(self, keep: Percent) -> Leaf { @trees.sum(tree => tree.spare(keep)) }

pub fn Grove.health(self) -> Percent { @trees.sum(tree => tree.roots) / (10 * tree_count) }

pub fn Grove.dead_trees(self) -> Size { @trees.count(tree => not tree.is_alive()) }

// No tree has gained a leaf, and none has been changed in any other way.
pub spec fn has_only_lost_leaves(before: Grove, after: Grove) -> Bool {
  every id: TreeId {
    (was, now) = (before.trees[id], after.trees[id])
    now.leaves <= was.leaves and now.roots == was.roots and now.crown == was.crown
  }
}

// Picks from one tree, down to its bare branches if that's what it takes. Returns what was picked.
pub fn Grove.pick_tree(edit self, id: TreeId, wanted: Leaf) -> Leaf {
  claim result == min(wanted, (old @trees)[id].leaves)
  claim @trees[id].leaves == (old @trees)[id].leaves - result
  claim @leaves() == (old self).leaves() - result
  claim has_only_lost_leaves(old self, self) and @trees == (old @trees).with_item_at(id, @trees[id])

  picked = min(wanted, @trees[id].leaves)
  @trees[id].leaves -= picked
  picked
}

// Picks from every tree in proportion to what it can spare. Returns what was picked.
pub fn Grove.pick_evenly(edit self, wanted: Leaf, keep: Percent) -> Leaf {
  claim result == min(wanted, (old self).spare(keep))
  claim @leaves() == (old self).leaves() - result
  claim has_only_lost_leaves(old self, self)

  // No tree that's picked is left with less than it was to keep.
  claim every id, tree in @trees {
    tree.leaves == (old @trees)[id].leaves or 100 * tree.leaves >= keep * tree.crown
  }

  picked = min(wanted, @spare(keep))
  shares = divide(picked, @trees.map(tree => tree.spare(keep)))
  for id in 0..tree_count { @trees[id].leaves -= shares[id] }
  picked
}

pub fn Grove.pass_day(edit self, season: Percent) {
  claim every id: TreeId { @trees[id] == (old @trees)[id].after_day(season) }

  @trees = @trees.map(tree => tree.after_day(season))
}

pub fn Grove.pass_winter(edit self) {
  claim every id: TreeId { @trees[id] == (old @trees)[id].after_winter() }

  @trees = @trees.map(tree => tree.after_winter())
}
