// Why the test for a tree, which works on numbers, sees all the sharing and cycles of a frame.
part of shapes

spec fn is_numbering(targets: [List<Int>], frame: Frame) -> Bool {
  targets.size == frame.cards.size and every number, entry in frame.cards.entry_list() {
    lists_targets(targets[number], entry.value.lines, frame)
  }
}

// Each line's target is listed, and one that two lines have is listed twice.
spec fn lists_targets(numbers: [Int], lines: Lines, frame: Frame) -> Bool {
  lists_first_targets(numbers, lines, lines.size, frame)
}

spec fn lists_first_targets(numbers: [Int], lines: Lines, count: Int, frame: Frame) -> Bool {
  every at, entry in lines.entry_list() {
    if at < count
        and entry.value.value is some(:pointer(id))
        and frame.cards.position(id) is some(number) {
      numbers.has(number) and every earlier in 0..at {
        if lines.entry_list()[earlier].value.value == entry.value.value {
          has_twice(numbers, number)
        }
      }
    }
  }
}

spec fn has_twice(numbers: [Int], number: Int) -> Bool {
  any second in 0..numbers.size {
    numbers[second] == number and any first in 0..second { numbers[first] == number }
  }
}

spec fn are_numbers_of(numbers: [Int], ids: [Text], frame: Frame) -> Bool {
  numbers.size == ids.size and every at, id in ids { frame.cards.position(id) == numbers[at] }
}

proof fn sharing_shows_in_numbers(
  members: [Text],
  numbers: [Int],
  targets: [List<Int>],
  frame: Frame,
) {
  require is_numbering(targets, frame), are_numbers_of(numbers, members, frame)
  require trees.has_no_sharing(targets, numbers)
  claim has_no_sharing(members, frame)
}

proof fn cycles_show_in_numbers(
  members: [Text],
  numbers: [Int],
  targets: [List<Int>],
  frame: Frame,
) {
  require is_numbering(targets, frame), are_numbers_of(numbers, members, frame)
  require trees.has_no_cycle(targets, numbers)
  claim has_no_cycle(members, frame)

  prove every path: [Text] {
    if path.size > 1 and is_path(path, frame) and members.has(path[0]) {
      path[path.size - 1] != path[0]
    }
  } by {
    spec numbered = path.map(id => frame.cards.position(id) else -1)

    prove if path[path.size - 1] == path[0] { trees.is_path(targets, numbered) }
  }
}

proof fn order_is_ignored(members: [Text], reordered: [Text], frame: Frame) {
  require is_tree_in(members, frame), every id in reordered { members.has(id) }
  claim is_tree_in(reordered, frame)
}
