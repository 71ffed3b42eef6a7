fn variables_of(text: Str) -> Fields {
  parse(`{"snapshots":[{"variables":` + text + "}]}").snapshots[0].variables
}

fn objects_of(text: Str) -> Map<Text, Object> {
  parse(`{"snapshots":[{"objects":` + text + "}]}").snapshots[0].objects
}

test "values are pointers, nulls or literals as they were written" {
  fields =
    variables_of(`{"a":{"ref":"x"},"b":{"ref":7},"c":null,"d":{"ref":null},"e":1.50,"f":"x"}`)
  expect fields.keys() == ["a", "b", "c", "d", "e", "f"]
  expect fields.values()
    == [:pointer("x"), :pointer("7"), :null, :null, :literal("1.50"), :literal(`"x"`)]
}

test "arrays and inline records are flattened" {
  fields = variables_of(`{"kids":[{"ref":"x"},null],"at":{"x":1,"y":[true]},"none":[]}`)
  expect fields.filter((_, value) => value is :parts).keys() == ["kids", "at.y", "at"]
  leaves = fields.filter((_, value) => value is not :parts)
  expect leaves.keys() == ["kids[0]", "kids[1]", "at.x", "at.y[0]", "none"]
  expect leaves.values() == [:pointer("x"), :null, :literal("1"), :literal("true"), :literal("[]")]
  expect variables_of(`{"a":[1],"a[0]":2}`) fails json.Error { .. }
  expect variables_of(each(`{"a":[[1]],"a[0]":2}`, `{"a[0]":2,"a":[[1]]}`))["a[0]"] == :literal("2")
}

test "an array's items are known by their parts, and a name with brackets isn't an item" {
  object = objects_of(`[{"id":1,"fields":{"a":[1,{"x":[2,3],"y":[]}],"a[2]":4,"b[0]":5}}]`)["1"]
  expect object.arrays.keys() == ["a[1].x", "a[1].y", "a"]
  parts = [("a", 0), ("a", 1), ("a[1].x", 1), ("a", 2), ("b", 0)].map(((array, index)) => {
    item_parts(object.fields, object.arrays, array, index).join(" ")
  })

  expect parts == ["a[0]", "a[1].x[0] a[1].x[1] a[1].y", "a[1].x[1]", "", ""]
}

test "an object may be listed twice, if the listings agree" {
  expect objects_of(`[{"id":1,"fields":{"n":1}},{"id":"1","fields":{"n":1}}]`).keys() == ["1"]
  expect objects_of(`[{"id":1,"fields":{"n":1}},{"id":1,"fields":{"n":2}}]`) fails json.Error {
    path: "snapshots[0].objects[1]",
    ..,
  }
}

test "a listing with no type agrees with one of the type `object`, and with no other" {
  both = each(`[{"id":1},{"id":1,"type":"object"}]`, `[{"id":1,"type":"object"},{"id":1}]`)
  expect objects_of(both)["1"].type_name == "object"
  expect objects_of(`[{"id":1},{"id":1,"type":null}]`)["1"].type_name is none
  expect objects_of(`[{"id":1},{"id":1,"type":"T"}]`) fails json.Error { .. }
}

test "a listing with an empty type is like one with none" {
  expect objects_of(`[{"id":1,"type":""},{"id":1}]`)["1"].given_type() is none
  expect objects_of(`[{"id":1,"type":""},{"id":1,"type":"object"}]`)["1"].given_type() == "object"
  expect objects_of(`[{"id":1,"type":""},{"id":1,"type":"T"}]`) fails json.Error { .. }
}

test "mistakes are refused, with their place" {
  expect parse(`{"snapshots":[]}`) fails json.Error { path: "snapshots", .. }
  expect parse(`{"snapshots":[{"object":[]}]}`) fails json.Error { .. }
  expect objects_of(`[{"type":"T"}]`) fails json.Error { path: "snapshots[0].objects[0].id", .. }
  expect variables_of(
    each(`{"p":{"ref":""}}`, `{"p":{"ref":true}}`, `{"p":{"ref":1,"x":2}}`)
  ) fails json.Error { .. }
}

test "two spellings of one string are the same value" {
  expect variables_of(`{"s":"\u0041\/"}`) == variables_of(`{"s":"A/"}`)
}

test "a pointer is never taken for a plain value, however deeply it's nested" {
  depth = each(90..110)
  (open, close) = each(("[", "]"), (`{"a":`, "}"))
  nested = `{"p":` + open.repeat(depth) + `{"ref":"x"}` + close.repeat(depth) + "}"
  if depth <= 95 {
    expect variables_of(nested).values().filter(value => value is not :parts) == [:pointer("x")]
  } else {
    expect variables_of(nested) fails json.Error { .. }
  }
}
