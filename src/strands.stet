// Puts a list's members in order, even if it's doubly linked and some of its links are wrong.
import ./frames { Frame }
import ./links { Links, entry, entry_rank, is_singly_linked, link_fields }

// Members in the order that a list has them.
pub data Strand { order: List<Text>, is_ring: Bool }

// The same list, read from its other end. A ring keeps its start.
fn Strand.reversed(self) -> Strand {
  kept = if @is_ring { 1 } else { 0 }
  Strand { order: @order[..kept] + @order[kept..].reversed(), is_ring: @is_ring }
}

// Returns none unless all the members can be read as a list. `held` has what variables point to.
pub fn find(links: Links, frame: Frame, held: Set<Text>) -> Strand? {
  if is_singly_linked(links, frame) {
    next = Map.of_pairs(links.filter_map((id, outgoing) => (id, (try outgoing.first()).target)))
    return Way { next, links, held }.whole()
  }

  fields = link_fields(links)
  if fields.size != 2 { return none }

  listed = links.filter_map((id, _) => frame.cards[id].order_of(fields)).first() else fields.keys()
  [first, second] = listed.sorted_by(field => sounds_backward(field)) else panic("there are two")
  as_double_list(Way.along(first, links, held), Way.along(second, links, held))
}

// The pointers of a doubly linked list look the same from both ends, so only a name can tell.
fn sounds_backward(field: Str) -> Bool {
  ["prev", "pred", "back", "before", "parent"].any(word => field.lower_ascii().contains(word))
}

// A list is read along whichever way is whole, which is forward if both are. The one exception is a
// cut ring, and the last resort is to read it in pieces.
fn as_double_list(forward: Way, backward: Way) -> Strand? {
  partners = forward.next.count((id, target) => backward.next.get(target) == id)
  as_cut_ring(forward, backward, partners)
    else forward.whole()
    else from_behind(forward, backward, partners)
    else in_pieces(forward, backward, partners)
}

// A ring that only lacks some forward links is still a ring the other way round.
fn as_cut_ring(forward: Way, backward: Way, partners: Int) -> Strand? {
  is_cut = partners == forward.next.size and forward.next.size < forward.links.size
  if is_cut and backward.whole() is some(ring) and ring.is_ring { ring } else { none }
}

// Whole backward links give the order from the tail. But if forward links are few, and few have
// partners, it's a singly linked list with some pointers in another field, and is read as it runs.
fn from_behind(forward: Way, backward: Way, partners: Int) -> Strand? {
  strand = try backward.whole()
  is_double = forward.next.size * 2 > backward.next.size or partners * 2 >= backward.next.size
  if is_double { strand.reversed() } else { strand }
}

// Neither way is whole if a wrong link leads out of the list, so the way with the longest piece is
// taken. A binary tree would pass for such a list, but for having few partners.
fn in_pieces(forward: Way, backward: Way, partners: Int) -> Strand? {
  if partners * 2 < forward.links.size { return none }

  ways = [forward.pieces(), backward.pieces().map(strand => strand.reversed())]
  pieces = try ways.filter(way => way.size > 0).max_by(way => way[0].order.size)
  Strand { order: pieces.flat_map(piece => piece.order), is_ring: pieces[0].is_ring }
}

// One way through a structure. `next` has those of its links that go this way.
data Way { next: Map<Text, Text>, links: read Links, held: read Set<Text> }

fn Way.along(field: Str, links: Links, held: Set<Text>) -> Way {
  next = Map.of_pairs(links.filter_map((id, outgoing) => {
    (id, (try outgoing.first_where(link => link.field == field)).target)
  }))

  Way { next, links, held }
}

// Returns none unless the walk meets every member, and then ends or comes back to its start.
fn Way.whole(self) -> Strand? {
  strand = try @follow(entry(@links.keys(), Set.of(@next.values()), @held))
  if strand.order.size == @links.size { strand } else { none }
}

// The separate lists that the members are in, longest first. There are none if two of them merge.
fn Way.pieces(self) -> List<Strand> {
  linked_to = Set.of(@next.values())
  if linked_to.size < @next.size { return [] }

  var found = List<Strand>(), met = Set<Text>()
  for start in @links.keys().sorted_by(id => entry_rank(id, linked_to, @held)) {
    if met.has(start) { continue }

    strand = @follow(start) else panic("no two links lead to one member")
    met.extend(strand.order)
    found.push(strand)
  }

  found.sorted_by(strand => -strand.order.size)
}

// Returns none if the walk loops into its middle.
fn Way.follow(self, start: Str) -> Strand? {
  var order = Set<Text>(), at: Text? = start
  while at is some(id) and not order.has(id) {
    order.add(id)
    at = @next.get(id)
  }

  if at is none or at == start {
    Strand { order: order.keys(), is_ring: at == start }
  } else {
    none
  }
}
