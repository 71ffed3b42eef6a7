// These tests run the real main on a simulated machine.
import server/scenarios { CommandResult, run_command }

const two_steps = `
  {"snapshots":[
  {"variables":{"head":{"ref":"a"}},
   "objects":[{"id":"a","fields":{"next":{"ref":"b"}}},{"id":"b","fields":{"next":null}}]},
  {"variables":{"head":{"ref":"a"}},
   "objects":[{"id":"a","fields":{"next":null}},{"id":"b","fields":{"next":null}}]}]}
  `

fn with_tool(scene: fn()) {
  scenarios.run(main, autostart: false, files: [("in.json", two_steps)], scene)
}

test "each step is reported, from a file or from standard input" with scenarios {
  with_tool(() => {
    expected = CommandResult {
      stdout: "step 1: chain of 2; 0 changes\nstep 2: 1 change, 1 unreachable\n",
    }

    expect run_command("in.json") == expected
    expect run_command("", input: two_steps) == expected
  })
}

test "bad input exits with 1, and a missing file with 2" with scenarios {
  with_tool(() => {
    expect run_command("", input: `{"snapshots":[{"objects":[{}]}]}`) == CommandResult {
      exit_code: 1,
      stderr: "storyboard: \"snapshots[0].objects[0].id\": must be an id: a number, or a string that isn't empty\n",
    }

    expect run_command("x")
      == CommandResult { exit_code: 2, stderr: "storyboard: \"x\": no such file or folder\n" }
  })
}
