// These tests run the real main on a simulated machine.
import server/scenarios { CommandResult, run_command, write_file }
import ./samples {
  corner_at, corner_json, tied_cavaquinho_json, tower_json, two_towers_json, with_measured,
}

fn with_tool(scene: fn()) {
  scenarios.run(main, autostart: false, files: [("corner.json", corner_json)], scene)
}

test "a plan is printed for a file or for standard input" with scenarios {
  with_tool(() => {
    printed = run_command("corner.json")
    expect printed.exit_code == 0 and printed.stderr == ""
    expect printed.stdout.starts_with("POWER PLAN: 6 runs, 8 cables, 155 m\n")
    expect run_command("-", input: corner_json) == printed
    expect run_command("corner.json --effort 2").exit_code == 0
  })
}

test "a plan that cuts a measured detour short is printed, with a warning" with scenarios {
  with_tool(() => {
    printed = run_command("-", input: with_measured(tower_json, [("Truck", "Tower", "90")]))
    expect printed.exit_code == 0 and printed.stderr == ""
    expect printed.stdout == """
      POWER PLAN: 2 runs, 2 cables, 30 m
      WARNING: no equipment is marked as main vocals.
      WARNING: no equipment is marked as backup vocals.
      WARNING: Truck and Tower are 90 m apart as measured, but the plan links them in 15 m. Measure Truck to Strip, Strip to Tower.

      CABLE LAYING LIST
      From   Outlet       To     Needs  Cables, from the outlet on
      Truck  1: NBR20 L1  Strip    3 m  Short #1 (5 m)
      Strip  1: NBR20     Tower   16 m  Long #1 (25 m)

      Spare cables: 1 x Reel
      Unused generators and boxes: none

      LOADS IN AMPS (a limit is 80% of the branch's lowest rating)
      Branch       L1  L2  L3  Limit  Used  Phase gap
      Truck      6.00   -   -  16.00   38%
        Strip    6.00   -   -  16.00   38%
          Tower  6.00   -   -  16.00   38%

      IF A GENERATOR STOPS
      Truck: the singers are NOT HEARD.
        Silent: Tower

      """
  })
}

test "without a plan, nothing is printed but the reasons" with scenarios {
  with_tool(() => {
    expect run_command("-", input: corner_json.replace("3.5", "17")) == CommandResult {
      exit_code: 1,
      stderr: "powerplan: no plan is possible.\n  Cavaquinho: no single-phase outlet may carry its 17 A.\n",
    }

    far = run_command("-", input: corner_json.replace("[75, 0]", "[175, 0]"))
    expect far.exit_code == 1 and far.stdout == ""
    expect far.stderr.starts_with("powerplan: no plan was found")
      and far.stderr.contains("Far speakers")
  })
}

test "bad input exits with 2" with scenarios {
  with_tool(() => {
    expect run_command("x")
      == CommandResult { exit_code: 2, stderr: "powerplan: \"x\": no such file or folder\n" }
    expect run_command("-", input: corner_json.replace("Short", "Long")) == CommandResult {
      exit_code: 2,
      stderr: "powerplan: more than one kind of cable is named Long\n",
    }

    write_file("latin1.json", [u8(0xE3)])
    expect run_command("latin1.json")
      == CommandResult { exit_code: 2, stderr: "powerplan: the site's file isn't UTF-8\n" }
    expect run_command("").exit_code == 2 and run_command("corner.json --effort 0").exit_code == 2
  })
}

const heavy_cable_json: Str = embed "../test/sites/heavy_cable.json"
const at_the_limit_json: Str = embed "../test/sites/at_the_limit.json"
const three_lines_json: Str = embed "../test/sites/three_lines.json"
const delicate_mixer_json: Str = embed "../test/sites/delicate_mixer.json"

fn expect_plan(source: Str, expected: Str) {
  with_tool(() => {
    expect run_command("-", input: source) == CommandResult { exit_code: 0, stdout: expected }
  })
}

test "a voltage with no limit only adds a section to the plan" with scenarios {
  with_tool(() => {
    (before, some(rest)) = run_command("-", input: corner_at("127")).stdout.cut_text("VOLTAGE")
      else panic("it's printed")
    (section, some(after)) = rest.cut_text("\n\n") else panic("the outages follow")
    expect section.contains("Far speakers  117.20  7.72%      -")
    expect before + after == run_command("corner.json").stdout
  })
}

test "the thicker cable goes to the heavier load" with scenarios {
  expected = """
    POWER PLAN: 2 runs, 2 cables, 100 m
    WARNING: no equipment is marked as main vocals.
    WARNING: no equipment is marked as backup vocals.

    CABLE LAYING LIST
    From   Outlet       To          Needs  Cables, from the outlet on
    Truck  1: NBR20 L1  Tower        47 m  Heavy #1 (50 m)
    Truck  2: NBR20 L1  Cavaquinho   47 m  Orange #1 (50 m)

    Spare cables: 1 x Reel
    Unused generators and boxes: none

    LOADS IN AMPS (a limit is 80% of the branch's lowest rating)
    Branch           L1  L2  L3  Limit  Used  Phase gap
    Truck         13.00   -   -  25.60   51%
      Tower       10.00   -   -  12.80   79%
      Cavaquinho   3.00   -   -   8.00   38%

    VOLTAGE AT FULL LOAD (from 127 V)
    Equipment    Volts   Drop  Limit
    Tower       121.36  4.45%  5.00%
    Cavaquinho  124.30  2.13%  5.00%

    IF A GENERATOR STOPS
    Truck: the singers are NOT HEARD.
      Silent: Tower
      Silent: Cavaquinho

    """
  expect_plan(heavy_cable_json, expected)
}

test "a drop may equal its limit" with scenarios {
  expected = """
    POWER PLAN: 1 run, 2 cables, 40 m
    WARNING: no equipment is marked as main vocals.
    WARNING: no equipment is marked as backup vocals.

    CABLE LAYING LIST
    From      Outlet       To     Needs  Cables, from the outlet on
    Portable  1: NBR20 L1  Tower   32 m  Yellow #1 (20 m) + Yellow #2 (20 m)

    Spare cables: none
    Unused generators and boxes: none

    LOADS IN AMPS (a limit is 80% of the branch's lowest rating)
    Branch       L1  L2  L3  Limit  Used  Phase gap
    Portable  11.00   -   -  16.00   69%
      Tower   11.00   -   -  16.00   69%

    VOLTAGE AT FULL LOAD (from 220 V)
    Equipment   Volts   Drop  Limit
    Tower      212.08  3.60%  3.60%

    IF A GENERATOR STOPS
    Portable: the singers are NOT HEARD.
      Silent: Tower

    """
  expect_plan(at_the_limit_json, expected)
}

test "each piece of equipment loses what its own lines do" with scenarios {
  expected = """
    POWER PLAN: 5 runs, 5 cables, 120 m
    WARNING: no equipment is marked as main vocals.
    WARNING: no equipment is marked as backup vocals.

    CABLE LAYING LIST
    From       Outlet          To              Needs  Cables, from the outlet on
    Truck      1: CEE63        Stage box        47 m  Main #1 (50 m)
    Stage box  1: CEE32        Far box          22 m  Trunk #1 (25 m)
    Far box    1: CEE16        Subwoofer rack    7 m  Rack lead #1 (10 m)
    Far box    2: PowerCON L2  Delay            12 m  Blue lead #1 (15 m)
    Stage box  2: NBR20 L1     Tower            12 m  Yellow #1 (20 m)

    Spare cables: none
    Unused generators and boxes: none

    LOADS IN AMPS (a limit is 80% of the branch's lowest rating)
    Branch                   L1     L2    L3  Limit  Used  Phase gap
    Truck                 19.00  11.50  5.00  50.40   38%      14.00
      Stage box           19.00  11.50  5.00  50.40   38%
        Far box            5.00  11.50  5.00  25.60   45%
          Subwoofer rack   5.00   5.00  5.00  12.80   40%
          Delay               -   6.50     -  12.80   51%
        Tower             14.00      -     -  16.00   88%

    VOLTAGE AT FULL LOAD (from 127 V)
    Equipment        Volts   Drop  Limit
    Subwoofer rack  122.48  3.56%      -
    Delay           120.23  5.33%      -
    Tower           118.59  6.62%      -

    IF A GENERATOR STOPS
    Truck: the singers are NOT HEARD.
      Silent: Subwoofer rack
      Silent: Delay
      Silent: Tower

    """
  expect_plan(three_lines_json, expected)
}

test "a delicate mixer gets a run of its own" with scenarios {
  expected = """
    POWER PLAN: 4 runs, 4 cables, 92 m

    CABLE LAYING LIST
    From      Outlet       To         Needs  Cables, from the outlet on
    Truck     1: NBR20 L1  Strip       37 m  Orange #1 (40 m)
    Strip     1: NBR20     Tower        6 m  Short #1 (6 m)
    Truck     2: NBR20 L1  Mixer       39 m  Orange #2 (40 m)
    Portable  1: NBR20 L1  Backup PA    4 m  Short #2 (6 m)

    Spare cables: 1 x Short
    Unused generators and boxes: none

    LOADS IN AMPS (a limit is 80% of the branch's lowest rating)
    Branch          L1  L2  L3  Limit  Used  Phase gap
    Truck        10.50   -   -  16.00   66%
      Strip       9.00   -   -  16.00   57%
        Tower     9.00   -   -  16.00   57%
      Mixer       1.50   -   -   8.00   19%
    Portable      4.00   -   -   4.80   84%
      Backup PA   4.00   -   -   4.80   84%

    VOLTAGE AT FULL LOAD (from 127 V)
    Equipment   Volts   Drop  Limit
    Tower      119.54  5.87%  7.00%
    Mixer      125.92  0.86%  3.00%
    Backup PA  126.56  0.35%  7.00%

    IF A GENERATOR STOPS
    Truck: the singers are heard on the backup vocals.
      Silent: Tower
      Silent: Mixer
    Portable: the singers are heard on the main vocals.
      Silent: Backup PA

    """
  expect_plan(delicate_mixer_json, expected)
}

test "a drop that can't be kept exits with 1, and a missing voltage or section with 2"
    with scenarios {
  with_tool(() => {
    expect run_command("-", input: at_the_limit_json.replace("3.6", "3.59")) == CommandResult {
      exit_code: 1,
      stderr: "powerplan: no plan was found, though a higher --effort may find one. In the best attempt:\n"
        + "  Tower would lose 3.6% of its voltage, and its limit is 3.59%.\n",
    }

    old_black =
      `}, { "name": "Old black", "plug": "NBR20", "socket": "NBR20", "meters": 10, "amps": 10 }`
    expect run_command(
      "-",
      input: at_the_limit_json.replace(`"count": 2 }`, `"count": 2 ` + old_black),
    )
      == CommandResult {
        exit_code: 2,
        stderr: "powerplan: Old black: it needs \"mm2\", since \"volts\" is given\n",
      }

    expect run_command("-", input: at_the_limit_json.replace(`"volts": 220,`, ""))
      == CommandResult {
        exit_code: 2,
        stderr: "powerplan: \"max_drop_percent\" needs \"volts\", at the top of the file\n",
      }
  })
}

const tied_strip_json: Str = embed "../test/sites/tied_strip.json"
const crossed_ties_json: Str = embed "../test/sites/crossed_ties.json"
const tied_drop_json: Str = embed "../test/sites/tied_drop.json"

test "a tie is kept, even if it takes more cable" with scenarios {
  expected = """
    POWER PLAN: 1 run, 1 cable, 40 m
    WARNING: no equipment is marked as main vocals.
    WARNING: no equipment is marked as backup vocals.

    CABLE LAYING LIST
    From      Outlet       To          Needs  Cables, from the outlet on
    Inverter  1: NBR20 L1  Cavaquinho   37 m  Long #1 (40 m)

    Spare cables: 2 x Short, 1 x Long
    Unused generators and boxes: Truck

    LOADS IN AMPS (a limit is 80% of the branch's lowest rating)
    Branch          L1  L2  L3  Limit  Used  Phase gap
    Truck         0.00   -   -  25.60    0%
    Inverter      3.00   -   -   8.00   38%
      Cavaquinho  3.00   -   -   8.00   38%

    IF A GENERATOR STOPS
    Truck: the singers are NOT HEARD.
      Nothing falls silent.
    Inverter: the singers are NOT HEARD.
      Silent: Cavaquinho

    """
  expect_plan(tied_cavaquinho_json, expected)
}

test "other equipment may share the generator and the box of tied equipment" with scenarios {
  expected = """
    POWER PLAN: 4 runs, 4 cables, 100 m
    WARNING: no equipment is marked as main vocals.
    WARNING: no equipment is marked as backup vocals.

    CABLE LAYING LIST
    From      Outlet       To          Needs  Cables, from the outlet on
    Truck     1: NBR20 L1  Tower        38 m  Long #1 (40 m)
    Inverter  1: NBR20 L1  Strip        34 m  Long #2 (40 m)
    Strip     1: NBR20     Guitar        6 m  Short #1 (10 m)
    Strip     2: NBR20     Cavaquinho    7 m  Short #2 (10 m)

    Spare cables: 2 x Short
    Unused generators and boxes: none

    LOADS IN AMPS (a limit is 80% of the branch's lowest rating)
    Branch            L1  L2  L3  Limit  Used  Phase gap
    Truck           7.00   -   -  25.60   28%
      Tower         7.00   -   -  16.00   44%
    Inverter        7.00   -   -   8.00   88%
      Strip         7.00   -   -   8.00   88%
        Guitar      5.00   -   -   8.00   63%
        Cavaquinho  2.00   -   -   4.00   50%

    IF A GENERATOR STOPS
    Truck: the singers are NOT HEARD.
      Silent: Tower
    Inverter: the singers are NOT HEARD.
      Silent: Guitar
      Silent: Cavaquinho

    """
  expect_plan(tied_strip_json, expected)
}

test "two ties may cross" with scenarios {
  expected = """
    POWER PLAN: 2 runs, 2 cables, 80 m
    WARNING: no equipment is marked as main vocals.
    WARNING: no equipment is marked as backup vocals.

    CABLE LAYING LIST
    From      Outlet       To          Needs  Cables, from the outlet on
    Truck     1: NBR20 L1  Tower        38 m  Long #1 (40 m)
    Inverter  1: NBR20 L1  Cavaquinho   37 m  Long #2 (40 m)

    Spare cables: 2 x Short
    Unused generators and boxes: none

    LOADS IN AMPS (a limit is 80% of the branch's lowest rating)
    Branch          L1  L2  L3  Limit  Used  Phase gap
    Truck         6.00   -   -  25.60   24%
      Tower       6.00   -   -  16.00   38%
    Inverter      3.00   -   -   8.00   38%
      Cavaquinho  3.00   -   -   8.00   38%

    IF A GENERATOR STOPS
    Truck: the singers are NOT HEARD.
      Silent: Tower
    Inverter: the singers are NOT HEARD.
      Silent: Cavaquinho

    """
  expect_plan(crossed_ties_json, expected)
}

test "tied equipment keeps its limit on the drop with a thicker cable" with scenarios {
  expected = """
    POWER PLAN: 1 run, 1 cable, 50 m
    WARNING: no equipment is marked as main vocals.
    WARNING: no equipment is marked as backup vocals.

    CABLE LAYING LIST
    From      Outlet       To          Needs  Cables, from the outlet on
    Inverter  1: NBR20 L1  Cavaquinho   37 m  Heavy #1 (50 m)

    Spare cables: 1 x Short, 1 x Long
    Unused generators and boxes: Truck

    LOADS IN AMPS (a limit is 80% of the branch's lowest rating)
    Branch          L1  L2  L3  Limit  Used  Phase gap
    Truck         0.00   -   -  25.60    0%
    Inverter      3.00   -   -   8.00   38%
      Cavaquinho  3.00   -   -   8.00   38%

    VOLTAGE AT FULL LOAD (from 127 V)
    Equipment    Volts   Drop  Limit
    Cavaquinho  125.30  1.34%  2.00%

    IF A GENERATOR STOPS
    Truck: the singers are NOT HEARD.
      Nothing falls silent.
    Inverter: the singers are NOT HEARD.
      Silent: Cavaquinho

    """
  expect_plan(tied_drop_json, expected)
}

test "a tie to something that isn't a generator exits with 2" with scenarios {
  name = each("Portable", "Strip")
  with_tool(() => {
    expect run_command("-", input: tied_strip_json.replace(" inverter", name)) == CommandResult {
      exit_code: 2,
      stderr: "powerplan: Cavaquinho: no generator is named {name}\n",
    }
  })
}

test "a tie that can't be kept exits with 1, and the reason names the generator" with scenarios {
  headline =
    "powerplan: no plan was found, though a higher --effort may find one. In the best attempt:\n"
  with_tool(() => {
    no_heavy_cable = tied_drop_json.replace(`"Heavy",`, `"Heavy", "count": 0,`)
    expect run_command("-", input: no_heavy_cable) == CommandResult {
      exit_code: 1,
      stderr: headline
        + "  Cavaquinho (tied to Inverter) would lose 2.84% of its voltage, and its limit is 2%.\n",
    }

    subwoofer = tied_cavaquinho_json
      .replace("Cavaquinho", "Subwoofer")
      .replace(`3, "generator": "Inverter"`, `8.01, "generator": "inverter"`)
    expect run_command("-", input: subwoofer) == CommandResult {
      exit_code: 1,
      stderr: "powerplan: no plan is possible.\n"
        + "  Over all phases, the equipment tied to Inverter draws 8.01 A, and Inverter may give 8 A.\n",
    }
  })
}

const two_trunks_json: Str = embed "../test/sites/two_trunks.json"

test "two towers share the long cables" with scenarios {
  expected = """
    POWER PLAN: 2 runs, 6 cables, 90 m
    WARNING: no equipment is marked as main vocals.
    WARNING: no equipment is marked as backup vocals.

    CABLE LAYING LIST
    From      Outlet       To          Needs  Cables, from the outlet on
    Truck     1: NBR20 L1  East tower   42 m  Long #1 (25 m) + Short #1 (10 m) + Short #2 (10 m)
    Portable  1: NBR20 L1  West tower   42 m  Long #2 (25 m) + Short #3 (10 m) + Short #4 (10 m)

    Spare cables: 16 x Short
    Unused generators and boxes: none

    LOADS IN AMPS (a limit is 80% of the branch's lowest rating)
    Branch          L1  L2  L3  Limit  Used  Phase gap
    Truck         5.00   -   -  16.00   32%
      East tower  5.00   -   -  16.00   32%
    Portable      5.00   -   -  16.00   32%
      West tower  5.00   -   -  16.00   32%

    IF A GENERATOR STOPS
    Truck: the singers are NOT HEARD.
      Silent: East tower
    Portable: the singers are NOT HEARD.
      Silent: West tower

    """
  expect_plan(two_towers_json, expected)
}

test "two boxes share the long trunks" with scenarios {
  expected = """
    POWER PLAN: 4 runs, 8 cables, 100 m
    WARNING: no equipment is marked as main vocals.
    WARNING: no equipment is marked as backup vocals.

    CABLE LAYING LIST
    From      Outlet       To          Needs  Cables, from the outlet on
    Truck     1: CEE32     East box     42 m  Long trunk #1 (25 m) + Short trunk #1 (10 m) + Short trunk #2 (10 m)
    East box  1: NBR20 L1  East tower    4 m  Lead #1 (5 m)
    Trailer   1: CEE32     West box     42 m  Long trunk #2 (25 m) + Short trunk #3 (10 m) + Short trunk #4 (10 m)
    West box  1: NBR20 L1  West tower    4 m  Lead #2 (5 m)

    Spare cables: 16 x Short trunk
    Unused generators and boxes: none

    LOADS IN AMPS (a limit is 80% of the branch's lowest rating)
    Branch            L1    L2    L3  Limit  Used  Phase gap
    Truck           5.00  0.00  0.00  32.00   16%       5.00
      East box      5.00  0.00  0.00  25.60   20%
        East tower  5.00     -     -  16.00   32%
    Trailer         5.00  0.00  0.00  32.00   16%       5.00
      West box      5.00  0.00  0.00  25.60   20%
        West tower  5.00     -     -  16.00   32%

    IF A GENERATOR STOPS
    Truck: the singers are NOT HEARD.
      Silent: East tower
    Trailer: the singers are NOT HEARD.
      Silent: West tower

    """
  expect_plan(two_trunks_json, expected)
}

const idle_reserve_json: Str = embed "../test/sites/idle_reserve.json"
const exact_path_json: Str = embed "../test/sites/exact_path.json"
const four_obstacles_json: Str = embed "../test/sites/four_obstacles.json"
const uneven_phases_json: Str = embed "../test/sites/uneven_phases.json"
const four_shortcomings_json: Str = embed "../test/sites/four_shortcomings.json"
const heavy_subwoofer_json: Str = embed "../test/sites/heavy_subwoofer.json"
const one_live_generator_json: Str = embed "../test/sites/one_live_generator.json"
const short_way_json: Str = embed "../test/sites/short_way.json"

test "a generator that isn't needed stays idle, and both systems are heard without it"
    with scenarios {
  expected = """
    POWER PLAN: 5 runs, 5 cables, 70 m

    CABLE LAYING LIST
    From      Outlet       To            Needs  Cables, from the outlet on
    Truck     1: NBR20 L1  Tower          22 m  Long #1 (25 m)
    Truck     2: NBR20 L2  Strip          22 m  Long #2 (25 m)
    Strip     1: NBR20     Lead vocals     4 m  Lead #1 (5 m)
    Strip     2: NBR20     Mixer           9 m  Short #1 (10 m)
    Portable  1: NBR20 L1  Spare vocals    5 m  Lead #2 (5 m)

    Spare cables: none
    Unused generators and boxes: Reserve

    LOADS IN AMPS (a limit is 80% of the branch's lowest rating)
    Branch             L1    L2  L3  Limit  Used  Phase gap
    Truck            9.00  6.50   -  16.00   57%       2.50
      Tower          9.00     -   -  16.00   57%
      Strip             -  6.50   -   8.00   82%
        Lead vocals     -  5.00   -   8.00   63%
        Mixer           -  1.50   -   4.00   38%
    Portable         4.00     -   -   8.00   50%
      Spare vocals   4.00     -   -  16.00   25%
    Reserve          0.00     -   -   8.00    0%

    IF A GENERATOR STOPS
    Truck: the singers are heard on the backup vocals.
      Silent: Tower
      Silent: Lead vocals
      Silent: Mixer
    Portable: the singers are heard on the main vocals.
      Silent: Spare vocals
    Reserve: the singers are heard on both vocal systems.
      Nothing falls silent.

    """
  with_tool(() => {
    expect run_command("- --effort 2", input: idle_reserve_json)
      == CommandResult { exit_code: 0, stdout: expected }
  })
}

test "an adapter's own length counts toward a run that just fits the path" with scenarios {
  expected = """
    POWER PLAN: 1 run, 3 cables, 36 m
    WARNING: no equipment is marked as main vocals.
    WARNING: no equipment is marked as backup vocals.

    CABLE LAYING LIST
    From   Outlet       To     Needs  Cables, from the outlet on
    Truck  1: CEE16 L1  Tower   36 m  Blue #1 (25 m) + Adapter #1 (1 m) + Orange #1 (10 m)

    Spare cables: 1 x Reel
    Unused generators and boxes: none

    LOADS IN AMPS (a limit is 80% of the branch's lowest rating)
    Branch     L1  L2  L3  Limit  Used  Phase gap
    Truck    7.00   -   -  16.00   44%
      Tower  7.00   -   -  12.80   55%

    IF A GENERATOR STOPS
    Truck: the singers are NOT HEARD.
      Silent: Tower

    """
  expect_plan(exact_path_json, expected)
}

const impossible = "no plan is possible."
const not_found = "no plan was found, though a higher --effort may find one. In the best attempt:"

fn expect_refusal(source: Str, headline: Str, reasons: [Str]) {
  lines = reasons.map(reason => "  {reason}\n")
  with_tool(() => {
    expect run_command("-", input: source)
      == CommandResult { exit_code: 1, stderr: "powerplan: {headline}\n{lines.join("")}" }
  })
}

test "all that makes a plan impossible is listed" with scenarios {
  expect_refusal(four_obstacles_json, impossible, [
    "The main and backup vocals need two generators.",
    "Over all phases, the equipment draws 24 A, and the generators may give 16 A.",
    "Lead vocals: no single-phase outlet may carry its 17 A.",
    "Cavaquinho: no cable that ends in PowerCON may carry its 3 A.",
  ])
}

test "the phase gap may be all that's in the way" with scenarios {
  expect_refusal(uneven_phases_json, not_found, [
    "Truck has 4 A between its phases, and the limit is 3.99 A.",
  ])
}

test "what's left out comes first, then the phase gaps, the boxes and the drops" with scenarios {
  expect_refusal(four_shortcomings_json, not_found, [
    "Tower is left out: each outlet with room would put it over 50 m of cable from its generator.",
    "Truck has 5 A between its phases, and the limit is 4 A.",
    "Corner box isn't connected: no outlet of its kind is free and has power.",
    "Cavaquinho would lose 1.19% of its voltage, and its limit is 1%.",
  ])
}

test "equipment may be too much for each generator, though not for both" with scenarios {
  expect_refusal(heavy_subwoofer_json, not_found, [
    "Subwoofer is left out: its 8.01 A would overload each outlet that it could use, or something upstream.",
  ])
}

test "of two vocal systems that can't both have power, the smaller is left out" with scenarios {
  expect_refusal(one_live_generator_json, not_found, [
    "Spare vocals is left out: each free outlet depends on a generator of the other vocal system.",
  ])
}

test "a measured way that's shorter than a straight line exits with 2" with scenarios {
  with_tool(() => {
    expect run_command("-", input: short_way_json) == CommandResult {
      exit_code: 2,
      stderr: "powerplan: the measured way between Truck and Tower is shorter than a straight line\n",
    }
  })
}
