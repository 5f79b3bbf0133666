// How far apart two words are, counted in letters.

// How many items the longer one has between those that both begin with and those that both end
// with.
fn count_unmatched<T: Equal>(a: [T], b: [T]) -> Size {
  start = a.common_prefix(b).size
  max(a.size, b.size) - start - a[start..].common_suffix(b[start..]).size
}

// Whether at most one item is changed, added or dropped.
pub fn is_one_away<T: Equal>(a: [T], b: [T]) -> Bool { count_unmatched(a, b) <= 1 }

// How many letters differ between two words, for a caller that also wants those that are further
// than one letter away. It's none if either is empty, or their lengths are more than one apart.
pub fn count_wrong(a: [Int], b: [Int]) -> Size? {
  if a.is_empty() or b.is_empty() or (a.size - b.size).abs() > 1 { return none }
  if a.size != b.size { return count_unmatched(a, b) }

  // Words of one length stay in step, so the letters between two wrong ones may still be right.
  var wrong = 0
  for i, sign in a {
    if sign != b[i] { wrong += 1 }
  }

  wrong
}
