import ./samples { corner, corner_at, corner_runs, corner_with, with_max_drop, with_own_max_drop }
import ./site_file

fn report_for(site: Site) -> Text { write(plan.check(site, corner_runs())) }

test "the whole report" {
  expect report_for(corner()) == """
    POWER PLAN: 6 runs, 8 cables, 155 m

    CABLE LAYING LIST
    From        Outlet       To            Needs  Cables, from the outlet on
    Truck       1: CEE32     Corner box     47 m  Trunk #1 (25 m) + Trunk #2 (25 m)
    Corner box  1: NBR20 L1  Lead vocals     7 m  Short #1 (10 m)
    Corner box  2: NBR20 L1  Cavaquinho      9 m  Short #2 (10 m)
    Corner box  3: NBR20 L2  Subwoofer      17 m  Long #1 (25 m)
    Corner box  5: NBR20 L3  Far speakers   32 m  Long #2 (25 m) + Long #3 (25 m)
    Portable    1: NBR20 L1  Spare vocals    7 m  Short #3 (10 m)

    Spare cables: none
    Unused generators and boxes: none

    LOADS IN AMPS (a limit is 80% of the branch's lowest rating)
    Branch              L1     L2    L3  Limit  Used  Phase gap
    Truck             9.50  10.00  9.00  32.00   32%       1.00
      Corner box      9.50  10.00  9.00  25.60   40%
        Lead vocals   6.00      -     -   8.00   75%
        Cavaquinho    3.50      -     -   8.00   44%
        Subwoofer        -  10.00     -  16.00   63%
        Far speakers     -      -  9.00  16.00   57%
    Portable          4.00      -     -  16.00   25%
      Spare vocals    4.00      -     -   8.00   50%

    IF A GENERATOR STOPS
    Truck: the singers are heard on the backup vocals.
      Silent: Lead vocals
      Silent: Cavaquinho
      Silent: Subwoofer
      Silent: Far speakers
    Portable: the singers are heard on the main vocals.
      Silent: Spare vocals

    """
}

test "with a voltage, what reaches the equipment follows the loads" {
  section = """
    VOLTAGE AT FULL LOAD (from 127 V)
    Equipment      Volts   Drop  Limit
    Lead vocals   123.41  2.83%      -
    Cavaquinho    124.16  2.24%      -
    Subwoofer     120.47  5.14%      -
    Far speakers  117.20  7.72%      -
    Spare vocals  125.80  0.95%      -
    """
  expect report_for(site_file.read(corner_at("127")))
    == report_for(corner()).replace("IF A GENERATOR", "{section}\n\nIF A GENERATOR")
  expect report_for(site_file.read(corner_at("127.50"))).contains("(from 127.5 V)\n")
}

test "the limit on the drop that's printed is the one that applies" {
  source = with_own_max_drop(with_max_drop(corner_at("127"), "10"), "Lead vocals", "3.5")
  expect report_for(site_file.read(source)).contains("""
    Equipment      Volts   Drop   Limit
    Lead vocals   123.41  2.83%   3.50%
    Cavaquinho    124.16  2.24%  10.00%
    """)
}

test "a missing vocal system is warned of" {
  text = report_for(corner_with("backup_vocals", "other"))
  expect text.lines()[1] == "WARNING: no equipment is marked as backup vocals."
  expect text.contains("Truck: the singers are NOT HEARD.\n")
  expect report_for(corner_with("main_vocals", "other")).lines()[1]
    == "WARNING: no equipment is marked as main vocals."
}

test "what isn't needed is listed" {
  var site = corner_with(`"amps": 32, "count": 2`, `"amps": 32, "count": 5`)
  var extra = copy site.units[0]
  extra.name = "Reserve"
  site.units.push(extra)
  text = report_for(site)
  expect text.contains("Spare cables: 3 x Trunk\nUnused generators and boxes: Reserve\n")
  expect text.ends_with(
    "Reserve: the singers are heard on both vocal systems.\n  Nothing falls silent.\n"
  )
}

test "outlets with a count of 0 take no number" {
  site = corner_with(`"phase": 2, "count": 2`, `"phase": 2, "count": 0`)
  expect outlet_label(site, corner_runs()[4]) == "3: NBR20 L3"
}

test "spaces around a name don't move its row under another branch" {
  expect report_for(corner_with(`"Subwoofer"`, `"  Subwoofer "`)) == report_for(corner())
  expect report_for(corner_with(`"Corner box"`, `"  Corner box"`)) == report_for(corner())
  expect report_for(corner_with(`"Portable"`, `"  Portable"`)) == report_for(corner())
  expect report_for(corner_with("Subwoofer", "\u{200b}  Subwoofer")) == report_for(corner())
}

// Anything that might be pasted in with a name, and leaves no mark on the page.
const blanks: List<Text> = [" ", "\u{a0}", "\u{3000}", "\u{ad}", "\u{200b}", "\u{2060}", "\u{feff}"]

fn blank(choices: [u8]) -> Text {
  choices.map(choice => blanks[Int(choice) % blanks.size]).join("")
}

test "blanks around the words of any name change nothing in the report" (
  before: List<u8>,
  between: List<u8>,
  after: List<u8>,
) {
  name = each("Truck", "Corner box", "Far speakers", "Long", "NBR20", "CEE32")
  pasted = blank(before) + name.replace(" ", " " + blank(between)) + blank(after)

  // Only the first mention changes, so a connector has to be recognized by its plain name too.
  (head, some(tail)) = samples.corner_json.cut_text(name) else panic("the example has this name")
  expect report_for(site_file.read("{head}{pasted}{tail}")) == report_for(corner())
}
