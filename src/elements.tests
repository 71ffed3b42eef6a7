// Reads the XML of a picture. It panics at anything that a browser would refuse to show.

// `text` leaves out the children's text, and has its escapes undone.
pub data Element {
  tag: Text,
  attributes: Map<Text, Text> = Map(),
  text: Text = "",
  children: List<Element> = [],
}

pub fn Element.number(self, name: Str) -> Int {
  @attributes[name].to_int() else panic("it isn't a number")
}

pub fn Element.classes(self) -> List<Text> {
  (@attributes.get("class") else "").words().map(word => copy word)
}

pub fn Element.has_class(self, class: Str) -> Bool { @classes().has(class) }

pub fn Element.with_class(self, class: Str) -> List<Element> {
  @children.filter(child => child.has_class(class))
}

pub fn Element.with_tag(self, tag: Str) -> List<Element> {
  @children.filter(child => child.tag == tag)
}

pub fn only(elements: [Element]) -> Element {
  [element] = elements else panic("there should be exactly one such element")
  element
}

pub fn is_allowed(c: Char) -> Bool {
  c is '\t' | '\n' | '\r' or (c >= ' ' and c is not '\u{FFFE}' | '\u{FFFF}')
}

pub fn parse(source: Str) -> Element {
  if not source.char_list().all(c => is_allowed(c)) { panic("XML forbids a character") }

  var open: List<Element> = [Element { tag: "" }]
  for piece in source.strip_prefix("<")?.split('<').list() else panic("it starts with a tag") {
    (tag, some(text)) = piece.cut('>') else panic("a tag doesn't end")
    if tag.strip_prefix("/") is some(name) {
      closed = open.pop() else panic("nothing is open")
      if closed.tag != name { panic("the wrong element is closed") }
      open[open.size - 1].children.push(closed)
    } else if tag.strip_suffix("/") is some(empty) {
      open[open.size - 1].children.push(read_tag(empty))
    } else {
      open.push(read_tag(tag))
    }

    open[open.size - 1].text += unescape(text)
  }

  only(only(open).children)
}

fn read_tag(source: Str) -> Element {
  (tag, rest) = source.cut(' ')
  var element = Element { tag }
  for pair in (rest else "").split('"').list().chunks(2) {
    if pair == [""] { break }
    name = pair[0].trim().strip_suffix("=") else panic("an attribute has no value")
    if element.attributes.put(name, unescape(pair[1])) is not none { panic("an attribute repeats") }
  }

  element
}

fn unescape(source: Str) -> Text {
  var text = ""
  for index, piece in source.split('&').list() {
    if index == 0 {
      text += piece
      continue
    }

    (name, some(rest)) = piece.cut(';') else panic("an & isn't escaped")
    text += match name {
      "lt" => "<"
      "gt" => ">"
      "amp" => "&"
      "quot" | "#34" => "\""
      "#39" | "#x27" => "'"
      else => panic("an escape is unknown")
    }

    text += rest
  }

  text
}

test "elements nest, and their escapes are undone" {
  root = parse(`<a class="x y"><b n="-1"/>1 &lt; 2<c>&amp;lt;</c></a>`)
  expect root.classes() == ["x", "y"] and root.text == "1 < 2"
  expect only(root.with_tag("b")).number("n") == -1 and only(root.with_tag("c")).text == "&lt;"
}
