import ./stories

fn gathered(steps: [Text]) -> List<Text> {
  survey = stories.surveyed(stories.written(steps))
  gather(survey, survey.steps, Seats(survey)).map(group => {
    holders = group.variables.map(variable => variable.name) + [group.holder?.name else "-"]
    "{group.members.join("")} under {holders.join(" ")}"
  })
}

test "lists that trade a node are one group" {
  expect gathered(["p>a q>c a.n>b b.n> c.n>", "p>a q>c a.n> b.n> c.n>b"]) == ["abc under p q -"]
}

test "a list hangs from its header, and a payload from its first owner" {
  expect gathered(["x:Text a.n>b a.data>x b.n> b.data>x h:List h.first>a p>h"])
    == ["h under p -", "ab under h", "x under a"]
}

test "of groups that point to each other, the one with a variable is on top" {
  expect gathered(["a.n>b a.list>h b.n> h:List h.first>a p>h"]) == ["h under p -", "ab under h"]
}
