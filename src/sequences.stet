// Finds the items that keep a list from being distinct or in order.
import ./number { Number }

// The positions of an item and of an earlier one that it conflicts with.
pub data Clash { earlier: Size, later: Size }

// Returns a clash for each key that has appeared before.
pub fn duplicates<K: Key + Copy + Owned>(keys: [K]) -> List<Clash> {
  claim every clash in result {
    clash.earlier < clash.later < keys.size and keys[clash.earlier] == keys[clash.later]
  }

  claim if result.is_empty() {
    every later in 0..keys.size {
      every earlier in 0..later { keys[earlier] != keys[later] }
    }
  }

  var first_seen = Map<K, Size>(), clashes = List<Clash>()
  for later, key in keys {
    invariant every seen, at in first_seen { at < later and keys[at] == seen }

    if first_seen.get(key) is some(earlier) {
      clashes.push(Clash { earlier, later })
    } else {
      first_seen[key] = later
    }
  }

  clashes
}

spec fn may_follow(earlier: Number, later: Number, is_strict: Bool) -> Bool {
  earlier.value() < later.value() or (earlier.value() == later.value() and not is_strict)
}

// Returns a clash for each number that's below the one before it, or if `is_strict`, not above it.
pub fn descents(numbers: [Number], is_strict: Bool) -> List<Clash> {
  claim every clash in result {
    clash.earlier < clash.later < numbers.size
      and not may_follow(numbers[clash.earlier], numbers[clash.later], is_strict)
  }

  claim if result.is_empty() {
    every at in 1..numbers.size { may_follow(numbers[at - 1], numbers[at], is_strict) }
  }

  var clashes = List<Clash>()
  for later in 1..numbers.size {
    order = numbers[later - 1].compare(numbers[later])
    if order > 0 or (order == 0 and is_strict) { clashes.push(Clash { earlier: later - 1, later }) }
  }

  clashes
}
