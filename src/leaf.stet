// Weights of mulberry leaf.

// In milligrams, since a hatchling eats only a few of them in a day.
pub type Leaf = Size

pub const gram = 1_000
pub const kilogram = 1_000_000

// What a house can have in store. With a quarter wilting each night, that's four days' picking.
pub const most_leaves = 80 * kilogram
pub type Stock = Int where 0 <= it <= most_leaves

// What's left of a basket after a night, in which a quarter wilts.
pub fn wilted(basket: Leaf) -> Leaf { basket * 3 / 4 }

// Divides an amount in proportion to the weights, with nothing lost to rounding.
pub fn divide(amount: Leaf, weights: [Size]) -> List<Leaf> {
  proved require weights.sum() <= Int.max_value()

  claim result.size == weights.size
  claim result.sum() == if weights.sum() == 0 { 0 } else { amount }
  claim if amount <= weights.sum() {
    every at, weight in weights { result[at] <= weight }
  }

  claim if amount == weights.sum() { result == weights }

  var shares = List<Leaf>(), amount_left = amount, weight_left = weights.sum(weight => Int(weight))
  for at, weight in weights {
    invariant weight_left == weights[at..].sum() and shares.sum() + amount_left == amount
    invariant if weight_left == 0 {
      amount_left == if weights.sum() == 0 { amount } else { 0 }
    }

    invariant if amount <= weights.sum() {
      amount_left <= weight_left and every done in 0..at { shares[done] <= weights[done] }
    }

    invariant if amount == weights.sum() { amount_left == weight_left and shares == weights[..at] }

    share = if weight == 0 { 0 } else { Int(i128(amount_left) * weight / weight_left) }
    shares.push(share)
    amount_left -= share
    weight_left -= weight
  }

  shares
}

expect divide(10, [1, 0, 1, 1]) == [3, 0, 3, 4]
expect divide(10, [0, 0]) == [0, 0]
expect divide(1 << 50, [1 << 50, 3 << 50]) == [1 << 48, 3 << 48]
