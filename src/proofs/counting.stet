// Facts about a list whose items have been shared out among some parts.

// Each item is in the parts as often as it's in the whole, and nothing else is.
pub spec fn shares_out<T: Equal + Copy>(parts: [List<T>], whole: [T]) -> Bool {
  every item: T {
    parts.sum(part => part.count_of(item)) == whole.count_of(item)
  }
}

pub proof fn flat_count<T: Equal + Copy>(parts: [List<T>], item: T) {
  claim parts.flat_map(part => part).count_of(item) == parts.sum(part => part.count_of(item))
}

pub proof fn sum_by_parts<T: Equal + Copy>(parts: [List<T>], whole: [T], f: fn(T) -> Int) {
  require shares_out(parts, whole)
  claim parts.sum(part => part.sum(f)) == whole.sum(f)

  flat = parts.flat_map(part => part)
  prove every item in flat + whole { flat.count_of(item) == whole.count_of(item) } by {
    flat_count(parts, item)
  }

  permutation_sum(flat, whole, f)
  sum_by_pieces(flat, parts, f)
}

pub proof fn parts_have_no_others<T: Equal + Copy>(parts: [List<T>], whole: [T]) {
  require shares_out(parts, whole)
  claim every part in parts {
    every item in part { whole.has(item) }
  }
}
