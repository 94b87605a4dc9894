// These tests run the real main on a simulated machine.
import server/scenarios { CommandResult, run_command, write_file }
import ./samples { corner_json }

fn with_tool(scene: fn()) {
  scenarios.run(main, autostart: false, files: [("corner.json", corner_json)], scene)
}

test "a plan is printed for a file or for standard input" with scenarios {
  with_tool(() => {
    printed = run_command("corner.json")
    expect printed.exit_code == 0 and printed.stderr == ""
    expect printed.stdout.starts_with("POWER PLAN: 6 runs, 8 cables, 155 m\n")
    expect run_command("-", input: corner_json) == printed
    expect run_command("corner.json --effort 2").exit_code == 0
  })
}

test "without a plan, nothing is printed but the reasons" with scenarios {
  with_tool(() => {
    expect run_command("-", input: corner_json.replace("3.5", "17")) == CommandResult {
      exit_code: 1,
      stderr: "powerplan: no plan is possible.\n  Cavaquinho: no single-phase outlet may carry its 17 A.\n",
    }

    far = run_command("-", input: corner_json.replace("[75, 0]", "[175, 0]"))
    expect far.exit_code == 1 and far.stdout == ""
    expect far.stderr.starts_with("powerplan: no plan was found")
      and far.stderr.contains("Far speakers")
  })
}

test "bad input exits with 2" with scenarios {
  with_tool(() => {
    expect run_command("x")
      == CommandResult { exit_code: 2, stderr: "powerplan: \"x\": no such file or folder\n" }
    expect run_command("-", input: corner_json.replace("Short", "Long")) == CommandResult {
      exit_code: 2,
      stderr: "powerplan: more than one kind of cable is named Long\n",
    }

    write_file("latin1.json", [u8(0xE3)])
    expect run_command("latin1.json")
      == CommandResult { exit_code: 2, stderr: "powerplan: the site's file isn't UTF-8\n" }
    expect run_command("").exit_code == 2 and run_command("corner.json --effort 0").exit_code == 2
  })
}
