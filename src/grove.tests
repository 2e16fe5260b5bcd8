import ./leaf { gram }

fn tree_at(cover: Percent) -> Tree {
  Tree { crown: 20 * kilogram, leaves: cover * kilogram / 5, roots: 850 }
}

fn Tree.after_days(self, days: Size) -> Tree {
  var tree = self
  for _ in 0..days { tree = tree.after_day(90) }
  tree
}

test "regrowth is quickest at half a crown, and a bare tree barely buds" {
  growth = [0, 25, 50, 75, 100].map(cover => tree_at(cover).growth(100) / gram)
  expect growth == [37, 217, 396, 198, 0]
}

test "a month after picking, what was left decides what there is" {
  expect tree_at(50).after_days(30).cover() > 80
  expect tree_at(0).after_days(30).cover() < 10
}

test "a tree survives being stripped once, but not twice" {
  once = tree_at(0).after_days(50)
  expect once.is_alive() and once.roots < 400
  expect not Tree { ..once, leaves: 0 }.after_days(50).is_alive()
}

test "a tree that's stripped in autumn is weaker in spring" {
  expect (tree_at(0).after_winter().roots, tree_at(0).after_winter().cover()) == (650, 48)
  expect (tree_at(90).after_winter().roots, tree_at(90).after_winter().cover()) == (1000, 55)
}

test "picking evenly stops at what the trees are to keep" {
  var grove = Grove.new()
  expect grove.pick_evenly(100 * kilogram, 40) == 24 * kilogram
  expect grove.trees.all(tree => tree.cover() == 40)
  expect grove.pick_evenly(1, 40) == 0
}

test "one tree can be picked bare, and no further" {
  var grove = Grove.new()
  expect grove.pick_tree(7, 100 * kilogram) == 7_280 * gram
  expect grove.trees[7].leaves == 0 and grove.trees[..7] == Grove.new().trees[..7]
}
