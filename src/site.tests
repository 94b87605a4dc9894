const single = Connector { id: 0, is_three_phase: false }
const triple = Connector { id: 1, is_three_phase: true }

// Lists each way that a unit may have an outlet wired.
fn wirings(kind: Kind, inlet: Connector?) -> List<(Connector, Phase?)> {
  var found = List<(Connector, Phase?)>()
  phases: List<Phase?> = [none, 0, 1, 2]
  for connector in [single, triple] {
    for phase in phases {
      bank = Bank { connector, rating: 1000, phase, count: 1 }
      if bank.suits(kind, inlet) { found.push((connector, phase)) }
    }
  }

  found
}

test "a generator's outlets are on the lines that it has" {
  expect wirings(:generator(1000, 1), none) == [(single, 0)]
  expect wirings(:generator(1000, 2), none) == [(single, 0), (single, 1)]
  expect wirings(:generator(1000, 3), none)
    == [(single, 0), (single, 1), (single, 2), (triple, none)]
}

test "only a three-phase box has a choice of phases" {
  expect wirings(:box(1000), triple) == [(single, 0), (single, 1), (single, 2), (triple, none)]
  expect wirings(:box(1000), single) == [(single, none)]
}

test "equipment has no outlets" {
  expect wirings(:equipment(1000, :other), each(single, triple)).is_empty()
}

fn resistance(length: Centimeters, section: Section?) -> Int? {
  Stock {
    name: "",
    plug: single,
    socket: single,
    length,
    rating: 1000,
    count: 1,
    section,
  }.resistance()
}

test resistance {
  2000, 250     => 180
  5000, 400     => 282
  1, 10_000_000 => 1
  10_000_000, 1 => 225_000_000
  2000, none    => none
}
