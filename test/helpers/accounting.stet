// The check that no particle is lost or counted twice.

// Whether these are the indexes of `count` particles, each exactly once, in any order.
pub fn has_each_once(indexes: [Size], count: Size) -> Bool {
  indexes.sorted() == List.filled_by(count, index => Size(index))
}
