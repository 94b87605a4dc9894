import ./samples { corner }

// The example has 2 trunks, 3 long cables and 3 short ones.
fn allowed(rationing: Rationing, left: [Int], seed: Int = 0) -> List<Int> {
  var rng = random.new(seed)
  rationing.allowed(corner(), left, edit rng)
}

test "with no rationing, a run may take all that's left" {
  expect allowed(:off, [2, 0, 3], each(0..20)) == [2, 0, 3]
}

test "a share is of the whole stock, rounded up, and no more than is left" {
  expect allowed(:shared_by(2), [2, 3, 1]) == [1, 2, 1]
}

test "a kind is either skipped or left whole, unless it's rationed at random" {
  skipped = Set.of(List.filled_by(50, seed => allowed(:skip_kinds, [2, 3, 3], seed)[1]))
  at_random = Set.of(List.filled_by(50, seed => allowed(:at_random, [2, 3, 3], seed)[1]))
  expect skipped.keys().sorted() == [0, 3] and at_random.keys().sorted() == [0, 1, 2, 3]
}
