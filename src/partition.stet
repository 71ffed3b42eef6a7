// Union-find over keys of any type.
import graph

pub type Partition<K: Key> { numbers: Map<K, Int>, sets: graph.UnionFind }

pub fn Partition.new<K: Key>() -> Partition<K> {
  Partition { numbers: Map(), sets: graph.UnionFind.new() }
}

pub fn Partition.join<K: Key + Copy + Owned>(edit self, a: K, b: K) {
  _ = @sets.union(@part_of(a), @part_of(b))
}

// A number that's the same for keys that have been joined. It holds until the next join.
pub fn Partition.part_of<K: Key + Copy + Owned>(edit self, key: K) -> Int {
  @sets.find(@numbers.position_or_insert(key, 0))
}

// The keys of each part, in the order that they were first mentioned.
pub fn Partition.parts<K: Key + Copy + Owned>(edit self) -> List<List<K>> {
  var parts = Map<Int, List<K>>()
  for key in @numbers.keys() { parts.get_or_insert(@part_of(key), []).push(key) }

  parts.values()
}

// Each key's `part_of`.
pub fn Partition.numbered<K: Key + Copy + Owned>(edit self) -> Map<K, Int> {
  var numbers = copy @numbers, at = 0
  for _, edit number in numbers {
    number = @sets.find(at)
    at += 1
  }

  numbers
}
