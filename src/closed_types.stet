// The firm rule for families: a closed type's structures hold that type alone. It overrules any
// guess.
import ./usages { Usage }

// A type is closed if it points to itself, and no field with the name of one of those links joins
// it to another type.
pub fn in_step(usages: Set<Usage>) -> Set<Text> {
  links = Set.of(
    usages
      .filter(usage => usage.target == usage.owner)
      .map(usage => (usage.owner, link_name(usage.field)))
  )

  var closed = Set.of(links.map(((name, _)) => name))
  for usage in usages {
    target = usage.target else continue
    if target == usage.owner or usage.is_fault { continue }

    for name in [usage.owner, target] {
      if links.has((name, link_name(usage.field))) { closed.swap_remove(name) }
    }
  }

  closed
}

// The types that are closed in every step where a pointer leads to or from them.
pub fn in_all_steps(by_step: [Set<Usage>]) -> Set<Text> {
  var closed = Set<Text>(), open = Set<Text>()
  for usages in by_step {
    now = in_step(usages)
    closed.add_all(now)
    for usage in usages {
      target = usage.target else continue
      open.extend([usage.owner, target].filter(name => not now.has(name)))
    }
  }

  closed.difference(open)
}

// `slots[0].child` and `slots[1].child` are one link, but `slots[0].key` is another field. The rule
// has to tell those apart, or a tree's keys would keep its nodes from being closed. The guesses are
// coarser, and go by `guesses.stem`.
fn link_name(field: Str) -> Text {
  field.split('[').map(part => part.cut(']').1 else part).join("[]")
}
