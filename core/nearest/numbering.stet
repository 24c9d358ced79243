// Lemmas about a list that numbers its own places: each item is a different one of its indexes.

pub spec fn is_numbering(numbers: [Int]) -> Bool {
  every at, number in numbers {
    0 <= number < numbers.size and every earlier in 0..at { numbers[earlier] != number }
  }
}

proof fn numbering_has_all(numbers: [Int]) {
  require is_numbering(numbers)

  claim every number in 0..numbers.size { numbers.has(number) }

  pigeonhole_in_range(numbers, number => number, 0, numbers.size)
}

// Reading a list in a numbering's order takes each item once.
pub proof fn renumbering_permutes(numbers: [Int], items: [Int], reordered: [Int]) {
  require is_numbering(numbers), items.size == numbers.size, reordered.size == numbers.size
  require every at, number in numbers { reordered[at] == items[number] }

  claim is_permutation(reordered, items)

  indexes = range_list(0, numbers.size)
  numbering_has_all(numbers)
  prove every index in 0..numbers.size {
    numbers.count_of(index) == 1 and indexes.count_of(index) == 1
  } by {
    occurs_once(numbers, index)
  }

  permutation_map(numbers, indexes, index => items.get(index) else 0)
  prove numbers.map(index => items.get(index) else 0) == reordered
}

proof fn occurs_once(numbers: [Int], number: Int) {
  require every at, each in numbers {
    every earlier in 0..at { numbers[earlier] != each }
  }

  decreases numbers.size

  claim numbers.count_of(number) == Int(numbers.has(number))

  if numbers.size > 0 { occurs_once(numbers[..numbers.size - 1], number) }
}
