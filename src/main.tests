// These tests run the real main on a simulated machine.
import server/scenarios { CommandResult, read_file, run_command }
import ./drawings
import ./heaps
import ./rules
import ./sessions { Recipe }

const two_steps = `
  {"snapshots":[
  {"variables":{"head":{"ref":"a"}},
   "objects":[{"id":"a","fields":{"next":{"ref":"b"}}},{"id":"b","fields":{"next":null}}]},
  {"variables":{"head":{"ref":"a"}},
   "objects":[{"id":"a","fields":{"next":null}},{"id":"b","fields":{"next":null}}]}]}
  `

fn with_tool(scene: fn()) {
  scenarios.run(main, autostart: false, files: [("in.json", two_steps)], scene)
}

test "each step is saved and reported, from a file or from standard input" with scenarios {
  with_tool(() => {
    expected = CommandResult {
      stdout: "step-001.svg: chain of 2; 0 changes\nstep-002.svg: 1 change, 1 unreachable\n",
    }

    expect run_command("in.json --out first") == expected
    expect run_command("-o second/deeper", input: two_steps) == expected
    expect read_file("first/step-002.svg") is some(svg) and svg.starts_with("<svg ")
    expect read_file("first/step-002.svg") == read_file("second/deeper/step-002.svg")
  })
}

test "the saved files keep every rule, each for its own step" with scenarios {
  session =
    sessions.generated(Recipe { kind: :bushy_tree, size: 12, has_payloads: true, is_wordy: true })
  with_tool(() => {
    expect run_command("-o out", input: heaps.to_json("", session)).exit_code == 0
    saved = List.filled_by(session.size, step => {
      drawings.read(read_file("out/step-00{step + 1}.svg") else panic("it wasn't saved"))
    })

    story = snapshots.Story { title: "", snapshots: session.map(heap => heap.snapshot()) }
    rules.expect_all(story, saved)
  })
}

test "file names sort in order, however many steps there are" {
  expect file_name(998, 999) == "step-999.svg"
  expect file_name(0, 1000) == "step-0001.svg" and file_name(999, 1000) == "step-1000.svg"
}

test "bad input exits with 1, a missing file with 2, and a failed save with 3" with scenarios {
  with_tool(() => {
    expect run_command("-o out", input: `{"snapshots":[{"objects":[{}]}]}`) == CommandResult {
      exit_code: 1,
      stderr: "storyboard: \"snapshots[0].objects[0].id\": must be an id: a number, or a string that isn't empty\n",
    }

    expect run_command("-o out", input: `{"snapshots":[{"heap":[]}]}`).stderr
      .contains("snapshots[0].heap")
    expect run_command("-o out", input: "[,").stderr
      .starts_with("storyboard: the input must be JSON")
    expect read_file("out/step-001.svg") is none
    expect run_command("x -o out")
      == CommandResult { exit_code: 2, stderr: "storyboard: \"x\": no such file or folder\n" }
    expect run_command("in.json -o in.json").exit_code == 3
  })
}

test "pictures from a longer run are pointed out, and kept" with scenarios {
  with_tool(() => {
    expect run_command("in.json -o .").stderr == ""
    expect run_command("-o .", input: `{"snapshots":[{}]}`) == CommandResult {
      stdout: "step-001.svg: 0 changes\n",
      stderr: "storyboard: the folder still has 1 picture from an earlier run, starting with step-002.svg\n",
    }

    expect read_file("step-002.svg") is not none
  })
}

const reused_address = `
  {"snapshots":[
  {"variables":{"s":{"ref":"a"},"t":{"ref":"b"},"u":{"ref":"c"},"w":{"ref":"d"}},
   "objects":[{"id":"a","type":"Session","fields":{"len":3}},{"id":"b","type":"Item","fields":{}},
              {"id":"c","type":"Item","fields":{}},{"id":"d"}]},
  {"variables":{"s":{"ref":"a"},"t":{"ref":"b"},"u":null,"w":{"ref":"d"}},
   "objects":[{"id":"a","type":"Buffer","fields":{"len":3}},{"id":"c","type":"Item","fields":{}},
              {"id":"d","type":"Item","fields":{}}]},
  {"variables":{"s":{"ref":"a"},"t":{"ref":"b"},"u":null,"w":{"ref":"d"}},
   "objects":[{"id":"a","type":"Buffer","fields":{"len":3}},{"id":"c","type":"Item","fields":{}},
              {"id":"d","type":"Item","fields":{}},{"id":"b","type":"Buffer","fields":{}}]}]}
  `

test "an address that's reused for another type is counted, and says what it was" with scenarios {
  with_tool(() => {
    expect run_command("--out out", input: reused_address).stdout.lines() == [
      "step-001.svg: 0 changes",
      "step-002.svg: 1 change, 1 freed, 1 retyped, 1 unreachable, 1 dangling",
      "step-003.svg: 0 changes, 1 new, 1 unreachable",
    ]

    expect read_file("out/step-002.svg") is some(svg) and svg.contains(">was Session<")
  })
}
