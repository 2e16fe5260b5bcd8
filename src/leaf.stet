// Weights of mulberry leaf.

// In milligrams, since a hatchling eats only a few of them in a day.
pub type Leaf = Size
