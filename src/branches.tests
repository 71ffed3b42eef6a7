import ./sketches

fn arranged(steps: [Text]) -> List<Text> {
  sketches.of_steps(steps, (sightings, seating) => tree([sightings], seating))
}

test "a parent is between its children, and an only child keeps its side" {
  expect arranged(["d.l>b d.r>f b.l>a b.r>c f.l>e f.r>g a.l> c.l> e.l> g.l>"])
    == ["   d", " b   f", "a c e g"]
  expect arranged(["b.l>a b.r>c a.l> c.l> c.r>d d.l>"]) == [" b", "a c", "   d"]
}

test "a parent of three is over the middle one" {
  expect arranged(["p.x>a p.y>b p.z>c a.x> b.x> c.x>"]) == ["  p", "a b c"]
}

test "nodes from other steps are fitted in, even above the root" {
  expect arranged(["b.l>a b.r>c a.l> c.l>", "d.l>b d.r>e b.l>a b.r> a.l> e.l>"])
    == ["  d", " b e", "a c"]
}

test "a rotation leaves the nodes in order" {
  expect arranged(["b.l>a b.r>c a.l> a.r> c.l> c.r>", "a.l> a.r>b b.l> b.r>c c.l> c.r>"])
    == [" b", "a c"]
}

test "children keep their sides if `right` is listed first, or null fields are left out" {
  expect arranged(["b.rb_right>c b.rb_left>a a:Node c:Node"]) == [" b", "a c"]
  expect arranged(["c.l>b c.r>d b.l>a d.r>e a:Node e:Node"]) == ["  c", " b d", "a   e"]
}

test "an array's only item is straight below its owner" {
  expect arranged(["b.kids[0]>a b.kids[1]>c c.kids[0]>d a:Node d:Node"]) == [" b", "a  c", "   d"]
}

test "a step that's full of wrong pointers adds as few rows as it can" {
  dense = List.filled_by(200, n => "{n}.l>{n + 1} {n}.r>{(2 * n + 2) % 200}").join(" ")
  expect arranged(["p>0 0.l>1 0.r>2 1.l> 2.l>", "p>0 {dense}"]).size <= 14
}
