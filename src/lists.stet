// What the search for positions needs of lists, and the prelude lacks.

// Adds each of the others, unless one of the items has its key.
pub fn with_new<T: Copy, K: Key + Copy>(items: [T], others: [T], key: fn(T) -> K) -> List<T> {
  claim result.size >= items.size
  claim every one in result {
    (any item in items { identical(one, item) }) or any other in others { identical(one, other) }
  }

  known = Set.of(items.map(key))
  items + others.filter(other => not known.has(key(other)))
}
