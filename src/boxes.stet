// Draws objects and variables.
import markup
import ./frames { Card, Frame, Line }
import ./shapes { Shape, Structure }
import ./stages { Rect, Stage, header_height, lane_width, line_height }
import ./wording { brief }

const inset = 10

pub fn draw(frame: Frame, structures: [Structure], stage: Stage) -> List<Html> {
  proved require shapes.are_trees_sound(structures, frame), stage.keeps_apart(frame)

  roles = roles_in(structures)
  variables = frame.variables.map((name, line) => {
    variable(name, line, frame, stage.rect(:variable(name), frame))
  })

  variables + frame.cards.map((id, card) => {
    object(id, card, roles.get(id), frame, stage.rect(:object(id), frame))
  })
}

// Every member of a structure has its shape's color, and the first has its name as a tag.
data Role { shape: Shape, is_first: Bool }

fn roles_in(structures: [Structure]) -> Map<Text, Role> {
  claim every id, role in result {
    any structure in structures { structure.shape == role.shape and structure.links.has(id) }
  }

  var roles = Map<Text, Role>()
  for structure in structures {
    for id, _ in structure.links {
      roles[id] = Role { shape: structure.shape, is_first: id == structure.first() }
    }
  }

  roles
}

fn variable(name: Str, line: Line, frame: Frame, box: Rect) -> Html {
  """
    <g class="variable"><title>{name}</title>
    {rect("body", box, box.height / 2)}
    {field(name, line, frame, box, box.height / 2)}
    {rect("outline", box, box.height / 2)}
    </g>

    """
}

fn object(id: Str, card: Card, role: Role?, frame: Frame, box: Rect) -> Html {
  // A box is only colored or tagged as a tree's if it's in one, in this very frame.
  proved require if role?.shape == :tree {
    any structure: Structure {
      structure.links.has(id) and shapes.is_tree_in(structure.links.keys(), frame)
    }
  }

  var fields = List<Html>()
  for name, line in card.lines {
    y = box.y + header_height + fields.size * line_height
    fields.push(field(name, line, frame, Rect { ..box, y, height: line_height }, 0))
  }

  shape = role?.shape.name else "lone"
  tag = if role?.is_first == true { shape } else { "" }
  reach = if card.is_reachable { "reachable" } else { "unreachable" }
  is_retyped = card.former_type is not none
  mark = if is_retyped { " retyped" } else { "" }
  highlight: Html = if is_retyped { rect("highlight", behind_type(card, box), 3) } else { "" }
  left = box.x + inset
  right = box.right() - inset
  """
    <g class="object {shape} {reach}{mark}"><title>{id}</title>
    {rect("body", box, 3)}
    {rect("header", Rect { ..box, height: header_height }, 3)}
    {highlight}{text("type", left, box.y + 17, card.type_name)}{text("tag", right, box.y + 17, tag)}
    {text("id", left, box.y + 31, id)}{text("status", right, box.y + 31, wording.status(card))}
    {fields}{rect("outline", box, 3)}
    </g>

    """
}

fn behind_type(card: Card, box: Rect) -> Rect {
  width = wording.width(brief(card.type_name)) * lane_width
  Rect { x: box.x + inset - 3, y: box.y + 4, width: width + 6, height: 17 }
}

fn field(name: Str, line: Line, frame: Frame, box: Rect, radius: Int) -> Html {
  var classes = "field"
  if line.is_changed { classes += " changed" }
  if line.value is none { classes += " removed" }
  if frame.dangles(line) { classes += " dangling" }

  highlight: Html = if line.is_changed { rect("highlight", box, radius) } else { "" }
  baseline = box.y + box.height / 2 + 4
  label = text("name", box.x + inset, baseline, name)
  value = text("value", box.right() - inset, baseline, wording.value(line, frame))
  "<g class=\"{classes}\">{highlight}{label}{value}</g>\n"
}

pub fn rect(class: Str, box: Rect, radius: Int) -> Html {
  """
    <rect class="{class}" x="{box.x}" y="{box.y}" width="{box.width}" height="{box.height}" rx="{radius}"/>
    """
}

// Text that had to be shortened is kept whole in a tooltip.
pub fn text(class: Str, x: Int, y: Int, words: Str, columns: Int = wording.max_columns) -> Html {
  if words.is_empty() { return "" }

  shown = brief(words, columns)
  tooltip: Html = if shown == words { "" } else { "<title>{words}</title>" }
  "<text class=\"{class}\" x=\"{x}\" y=\"{y}\">{tooltip}{shown}</text>"
}
