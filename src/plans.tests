import ./boards
import ./stories
import ./storyboards { Detail, Storyboard }

fn planned(steps: [Text], detail: Detail = :whole) -> Map<Text, Spot> {
  spots = Storyboard(stories.written(steps), detail).stage.plan.floor.spots
  Map.of_pairs(spots.map((item, spot) => match item {
    :object(name) | :variable(name) => (name, spot)
  }))
}

fn center(spot: Spot) -> Int { spot.left + spot.width / 2 }

test "variables, a header, its list and the payloads are in rows from the top down" {
  spots = planned(["n=1 p>h h:List x:Text y:Text h.first>a a.n>b a.data>x b.n> b.data>y"])
  expect ["n", "p", "h", "a", "b", "x", "y"].map(name => spots[name].row) == [0, 1, 2, 3, 3, 4, 4]
  expect ["p", "h", "x"].all(name => center(spots[name]) == center(spots["a"]))
  expect center(spots["y"]) == center(spots["b"]) and spots["a"].left < spots["b"].left
}

test "variables are in the order of where they mostly point" {
  list = "a.n>b b.n>c c.n>"
  spots = planned([
    "cur>a head>a {list}",
    "cur>b head>a {list}",
    "cur>b head>a {list}",
    "cur>b head>b {list}",
  ])
  expect spots["head"].left < spots["cur"].left
}

test "structures that never meet use the same space" {
  spots = planned(["a.n>b b.n>", "", "c.n>d d.n>"])
  expect spots["a"].left == spots["c"].left and spots["a"].row == spots["c"].row
}

test "a new object doesn't take the place of one that's freed in the same step" {
  spots = planned(["a.n>b b.n>", "a.n>c c.n>"])
  expect spots["b"].row == spots["c"].row
  expect (spots["b"].left - spots["c"].left).abs() >= spots["b"].width
}

test "an empty heap has an empty plan" { expect planned([""]).is_empty() }

fn folded_rows(steps: [Text]) -> List<Text> {
  boards.rows(steps, :folded([]), with_variables: true)
}

// Each object points to the next by that field.
fn linked(ids: Str, field: Str = "n") -> Text {
  List.filled_by(ids.size - 1, at => "{ids[at..at + 1]}.{field}>{ids[at + 1..at + 2]}").join(" ")
}

test "a fold stands in its list's row, its ring's loop or its graph's layers" {
  list = "P>a {linked("abcdefgh")}"
  expect folded_rows(["{list} h.n>", "{list} h.n> e.x=1"]) == ["P", "abef"]
  expect folded_rows(["{list} h.n>a", "{list} h.n>a e.x=1"]) == ["P", "ab", "fe"]

  diamond = "P>a {linked("abcdz", "l")} {linked("aefgz", "r")} z.l>"
  expect folded_rows([diamond, "{diamond} z.x=1"]) == ["P", "a", "be", "z"]
}

test "a fold stays in the row if it has the list's header and payloads too" {
  list = "P>o o:Owner o.list>H H:List H.head>a {linked("abcde")} e.n>"
  payloads = "a.data>x x:Item x.more>y y:Item y.more>z z:Item c.data>w w:Item e.data>v v:Item"
  expect folded_rows(["{list} {payloads}", "{list} {payloads} c.x=1"]) == ["P", "o", "Hcd", "w"]
}

test "lists that share a fold keep rows of their own" {
  outer = "P>a {linked("abcd")} d.n> b.data>p c.data>u"
  inner = "{linked("pqr", "more")} {linked("uvw", "more")} p:I q:I r:I u:I v:I w:I"
  expect folded_rows(["{outer} {inner}", "{outer} {inner} q.x=1 v.x=1"]) == ["P", "ab", "qrvw"]
}

test "a fold is on its own side in a tree, above the children that it has adopted" {
  tree = "P>m m.l>c m.r>s c.l>b c.r>d s.l>o s.r>u o.l>n o.r>p b.l> d.l> n.l> p.l> u.l>"
  steps: List<Text> = [tree, "{tree} p.x=1 u.x=1"]
  expect folded_rows(steps) == ["P", "m", "cs", "pu"]

  spots = planned(steps, :folded([]))
  expect ["c", "m", "p", "s", "u"].map(name => center(spots[name])).is_sorted()
}

test "a tree's children keep their sides, whichever node's payload grows into a long list" {
  tree = "P>m m.l>k m.r>o k.l>j k.r>l o.l>n o.r>p j.l> l.l> n.l> p.l>"
  ids = "abcdef"[..each(2..=6)]
  list = "{linked(ids, "more")} {ids.char_list().map(id => "{id}:Item").join(" ")}"
  pointer = "{each("j", "k", "l", "m", "n", "o", "p")}.data>{each("a", ids.last_bytes(1))}"
  spots = planned([tree, "{tree} {pointer} Q>a {list}"])
  expect ["j", "k", "l", "m", "n", "o", "p"].map(name => center(spots[name])).is_sorted()
}
