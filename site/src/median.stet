// The middle of some whole numbers.

// Whether `value` would be at this index if the numbers were in order.
spec fn has_rank(value: Int, rank: Int, numbers: [Int]) -> Bool {
  numbers.count(it => it < value) <= rank and numbers.count(it => it > value) < numbers.size - rank
}

pub spec fn is_median(middle: Int, numbers: [Int]) -> Bool {
  any low in numbers {
    any high in numbers {
      has_rank(low, (numbers.size - 1) / 2, numbers)
        and has_rank(high, numbers.size / 2, numbers)
        and middle - low <= high - middle <= middle - low + 1
    }
  }
}

// With an even number of them, it's midway between the middle two, rounded down.
pub fn median(numbers: [Int]) -> Int? {
  claim (result is none) == numbers.is_empty()
  claim if result is some(middle) { is_median(middle, numbers) }
  claim if result is some(middle) {
    numbers.count(it => it < middle) * 2 <= numbers.size
      and numbers.count(it => it > middle) * 2 <= numbers.size
  }

  if numbers.is_empty() { return none }
  ordered = numbers.sorted()
  (low, high) = ((ordered.size - 1) / 2, ordered.size / 2)
  midway = (ordered[low] + ordered[high]).floor_div(2)
  proof counts_either_side(ordered, low, ordered[low])
  proof counts_either_side(ordered, high, ordered[high])
  proof counts_either_side(ordered, low, midway)
  proof counts_either_side(ordered, high, midway)
  prove has_rank(ordered[low], low, numbers) and has_rank(ordered[high], high, numbers)
  midway
}

// In a sorted list, smaller numbers only come before a place, and larger ones after it.
proof fn counts_either_side(ordered: [Int], at: Int, value: Int) {
  require 0 <= at < ordered.size
  require every later in 0..ordered.size {
    every earlier in 0..later { ordered[earlier] <= ordered[later] }
  }

  claim if value <= ordered[at] { ordered.count(it => it < value) <= at }
  claim if value >= ordered[at] { ordered.count(it => it > value) < ordered.size - at }
}

test median {
  []               => none
  [9, -4, 0]       => 0
  [100, 0, 7, -50] => 3
  [-7, 0]          => -4
}
