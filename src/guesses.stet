// Guesses from the fields' names which types are nodes, and which fields hold payloads. It only
// counts where the rule for closed types doesn't decide.
import ./usages { Usage }

// What a pointer is for.
pub type Role =
  | to_closed  // It leads to a closed type, which no pointer can relate to another.
  | payload    // It leads from a node to what that holds.
  | link       // It leads to a node, or to a leaf, though it may come from a header.
  | recurring  // It's a link between nodes, since its target goes on by a field of the same name.

// Each of the payloads is a type's name and a field's stem.
pub type Guess { payloads: Set<(Text, Text)> }

pub fn Guess.new(usages: Set<Usage>) -> Guess { Guess { payloads: payload_fields(usages) } }

// `target` is the usage's.
pub fn Guess.role_of(self, usage: Usage, target: Str) -> Role {
  if @payloads.has((usage.owner, stem(usage.field))) { return :payload }
  if usage.recurs and not @payloads.has((target, stem(usage.field))) { :recurring } else { :link }
}

// A field such as `next`, by which some type points to itself, marks the types that have it as
// nodes.
pub fn node_types(usages: Set<Usage>) -> Set<Text> {
  recursive =
    Set.of(usages.filter(usage => usage.target == usage.owner).map(usage => stem(usage.field)))
  Set.of(usages.filter(usage => recursive.has(stem(usage.field))).map(usage => usage.owner))
}

// A node's fields that never lead to a node hold payloads.
fn payload_fields(usages: Set<Usage>) -> Set<(Text, Text)> {
  nodes = node_types(usages)
  of_nodes = usages.filter(usage => nodes.has(usage.owner))
  links = Set.of(
    of_nodes
      .filter(usage => usage.target is some(name) and nodes.has(name))
      .map(usage => stem(usage.field))
  )
  Set.of(
    of_nodes
      .map(usage => (usage.owner, stem(usage.field)))
      .filter(((_, field)) => not links.has(field))
  )
}

// A whole array is taken to have one use, so `slots[0].child` and `slots[1].key` are both `slots`.
// That's coarser than `closed_types.link_name`, and using either for both would rename structures.
fn stem(field: Str) -> Text { field.cut('[').0 }
