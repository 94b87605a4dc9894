// These tests run the real main on a simulated machine.
import server/scenarios { CommandResult, run_command, write_file }
import ./samples { corner_json, tower_json, with_measured }

fn with_tool(scene: fn()) {
  scenarios.run(main, autostart: false, files: [("corner.json", corner_json)], scene)
}

test "a plan is printed for a file or for standard input" with scenarios {
  with_tool(() => {
    printed = run_command("corner.json")
    expect printed.exit_code == 0 and printed.stderr == ""
    expect printed.stdout.starts_with("POWER PLAN: 6 runs, 8 cables, 155 m\n")
    expect run_command("-", input: corner_json) == printed
    expect run_command("corner.json --effort 2").exit_code == 0
  })
}

test "a plan that cuts a measured detour short is printed, with a warning" with scenarios {
  with_tool(() => {
    printed = run_command("-", input: with_measured(tower_json, [("Truck", "Tower", "90")]))
    expect printed.exit_code == 0 and printed.stderr == ""
    expect printed.stdout == """
      POWER PLAN: 2 runs, 2 cables, 30 m
      WARNING: no equipment is marked as main vocals.
      WARNING: no equipment is marked as backup vocals.
      WARNING: Truck and Tower are 90 m apart as measured, but the plan links them in 15 m. Measure Truck to Strip, Strip to Tower.

      CABLE LAYING LIST
      From   Outlet       To     Needs  Cables, from the outlet on
      Truck  1: NBR20 L1  Strip    3 m  Short #1 (5 m)
      Strip  1: NBR20     Tower   16 m  Long #1 (25 m)

      Spare cables: 1 x Reel
      Unused generators and boxes: none

      LOADS IN AMPS (a limit is 80% of the branch's lowest rating)
      Branch       L1  L2  L3  Limit  Used  Phase gap
      Truck      6.00   -   -  16.00   38%
        Strip    6.00   -   -  16.00   38%
          Tower  6.00   -   -  16.00   38%

      IF A GENERATOR STOPS
      Truck: the singers are NOT HEARD.
        Silent: Tower

      """
  })
}

test "without a plan, nothing is printed but the reasons" with scenarios {
  with_tool(() => {
    expect run_command("-", input: corner_json.replace("3.5", "17")) == CommandResult {
      exit_code: 1,
      stderr: "powerplan: no plan is possible.\n  Cavaquinho: no single-phase outlet may carry its 17 A.\n",
    }

    far = run_command("-", input: corner_json.replace("[75, 0]", "[175, 0]"))
    expect far.exit_code == 1 and far.stdout == ""
    expect far.stderr.starts_with("powerplan: no plan was found")
      and far.stderr.contains("Far speakers")
  })
}

test "bad input exits with 2" with scenarios {
  with_tool(() => {
    expect run_command("x")
      == CommandResult { exit_code: 2, stderr: "powerplan: \"x\": no such file or folder\n" }
    expect run_command("-", input: corner_json.replace("Short", "Long")) == CommandResult {
      exit_code: 2,
      stderr: "powerplan: more than one kind of cable is named Long\n",
    }

    write_file("latin1.json", [u8(0xE3)])
    expect run_command("latin1.json")
      == CommandResult { exit_code: 2, stderr: "powerplan: the site's file isn't UTF-8\n" }
    expect run_command("").exit_code == 2 and run_command("corner.json --effort 0").exit_code == 2
  })
}
