// Draws objects, freed objects, folds and variables.
import markup
import ./folds { Folds }
import ./frames { Card, Frame, Line, Lines }
import ./shapes { Shape, Structure }
import ./stages { Rect, Stage, header_height, lane_width, line_height }
import ./wording { Face, brief }

const inset = 10
const sheet_offset = 3
const sheet_radius = 6

// `frame` is the one to draw. The structures are those of `whole`, in which nothing is folded.
pub fn draw(
  frame: Frame,
  whole: Frame,
  structures: [Structure],
  folded: Folds,
  stage: Stage,
) -> List<Html> {
  proved require shapes.are_trees_sound(structures, whole), stage.keeps_apart(frame)

  roles = roles_in(structures)
  variables = frame.variables.map((name, line) => {
    variable(name, line, stage.rect(:variable(name), frame))
  })

  cards = frame.cards.map((id, card) => {
    box = stage.rect(:object(id), frame)
    if card.is_fold {
      fold(card, common_shape(folded.members[id], roles), box)
    } else {
      live_object(id, card, roles.get(id), whole, box)
    }
  })

  freed = frame.freed.map((id, remains) => {
    object_box(Face.of_remains(id, remains), "freed", stage.rect(:object(id), frame))
  })

  variables + cards + freed
}

// Every member of a structure has its shape's color, and the first has its name as a tag.
data Role { shape: Shape, is_first: Bool }

fn roles_in(structures: [Structure]) -> Map<Text, Role> {
  claim every id, role in result {
    any structure in structures { structure.shape == role.shape and structure.links.has(id) }
  }

  var roles = Map<Text, Role>()
  for structure in structures {
    for id, _ in structure.links {
      roles[id] = Role { shape: structure.shape, is_first: id == structure.first() }
    }
  }

  roles
}

// Objects that are in no structure, such as payloads, have no say.
fn common_shape(ids: [Text], roles: Map<Text, Role>) -> Shape? {
  [shape] = Set.of(ids.filter_map(id => roles.get(id)?.shape)).keys() else return none
  shape
}

fn variable(name: Str, line: Line, box: Rect) -> Html {
  """
    <g class="variable"><title>{wording.name(name, line)}</title>
    {rect("body", box, box.height / 2)}
    {field(name, line, box, box.height / 2)}
    {rect("outline", box, box.height / 2)}
    </g>

    """
}

fn live_object(id: Str, card: Card, role: Role?, whole: Frame, box: Rect) -> Html {
  // A box is only colored or tagged as a tree's if it's in one, in this very frame.
  proved require if role?.shape == :tree {
    any structure: Structure {
      structure.links.has(id) and shapes.is_tree_in(structure.links.keys(), whole)
    }
  }

  shape = role?.shape.name else "lone"
  tag = if role?.is_first == true { shape } else { "" }
  is_retyped = card.former_type is not none
  mark = if is_retyped { " retyped" } else { "" }
  object_box(Face.of_card(id, card), "{shape} {reach(card)}{mark}", box, tag, is_retyped)
}

fn object_box(
  face: Face,
  classes: Str,
  box: Rect,
  tag: Str = "",
  is_retyped: Bool = false,
) -> Html {
  highlight: Html = if is_retyped { rect("highlight", behind_type(face, box), 3) } else { "" }
  left = box.x + inset
  right = box.right() - inset
  """
    <g class="object {classes}"><title>{face.id}</title>
    {rect("body", box, 3)}
    {rect("header", Rect { ..box, height: header_height }, 3)}
    {highlight}{text("type", left, box.y + 17, face.type_name)}{text("tag", right, box.y + 17, tag)}
    {text("id", left, box.y + 31, face.id)}{text("status", right, box.y + 31, face.status)}
    {fields(face.lines, box)}{rect("outline", box, 3)}
    </g>

    """
}

// A stack of three sheets, which are tinted all over, and have no id.
fn fold(card: Card, shape: Shape?, box: Rect) -> Html {
  depth = 2 * sheet_offset
  front = Rect { x: box.x, y: box.y + depth, width: box.width - depth, height: box.height - depth }
  sheets = [depth, sheet_offset, 0].map(back => {
    sheet = Rect { ..front, x: front.x + back, y: front.y - back }
    drawn: Html = "{rect("header", sheet, sheet_radius)}{rect("outline", sheet, sheet_radius)}\n"
    drawn
  })

  left = front.x + inset
  right = front.right() - inset
  """
    <g class="fold {shape?.name else "lone"} {reach(card)}"><title>{card.type_name}</title>
    {rect("body", box, sheet_radius)}
    {sheets}{text("type", left, box.y + 23, card.type_name)}{text("status", right, box.y + 36, wording.status(card))}
    {fields(card.lines, Rect { ..box, width: front.width })}</g>

    """
}

fn reach(card: Card) -> Str {
  if card.is_reachable { "reachable" } else { "unreachable" }
}

fn fields(lines: Lines, box: Rect) -> List<Html> {
  var drawn = List<Html>()
  for name, line in lines {
    y = box.y + header_height + drawn.size * line_height
    drawn.push(field(name, line, Rect { ..box, y, height: line_height }, 0))
  }

  drawn
}

fn behind_type(face: Face, box: Rect) -> Rect {
  width = wording.width(brief(face.type_name)) * lane_width
  Rect { x: box.x + inset - 3, y: box.y + 4, width: width + 6, height: 17 }
}

fn field(name: Str, line: Line, box: Rect, radius: Int) -> Html {
  var classes = "field"
  if line.is_changed { classes += " changed" }
  if line.value is none { classes += " removed" }
  if line.is_dangling { classes += " dangling" }

  highlight: Html = if line.is_changed { rect("highlight", box, radius) } else { "" }
  baseline = box.y + box.height / 2 + 4
  label = text("name", box.x + inset, baseline, wording.name(name, line))
  value = text("value", box.right() - inset, baseline, wording.value(line))
  "<g class=\"{classes}\">{highlight}{label}{value}</g>\n"
}

pub fn rect(class: Str, box: Rect, radius: Int) -> Html {
  """
    <rect class="{class}" x="{box.x}" y="{box.y}" width="{box.width}" height="{box.height}" rx="{radius}"/>
    """
}

// Text that had to be shortened is kept whole in a tooltip.
pub fn text(class: Str, x: Int, y: Int, words: Str, columns: Int = wording.max_columns) -> Html {
  if words.is_empty() { return "" }

  shown = brief(words, columns)
  tooltip: Html = if shown == words { "" } else { "<title>{words}</title>" }
  "<text class=\"{class}\" x=\"{x}\" y=\"{y}\">{tooltip}{shown}</text>"
}
