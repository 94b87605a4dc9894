// Why counting the cables in the runs is the same as ticking them off the stock by their numbers.
part of figures

spec fn uses_in(cables: [Cable], stock: Int, from: Int, to: Int) -> Int {
  cables.count(cable => cable.stock == stock and from <= cable.number < to)
}

// How often the runs use a cable of this kind with a number in `from..to`.
spec fn uses(runs: [Run], stock: Int, from: Int, to: Int) -> Int {
  runs.sum(run => uses_in(run.cables, stock, from, to))
}

proof fn laid_cables_add_up(checked: Plan, stock: Size) {
  require stock < checked.site.stock.size

  spec count = checked.site.stock[stock].count
  claim checked.runs.sum(run => run.cables.count(cable => cable.stock == stock))
      + range_list(0, count).count(number => not is_laid(checked.runs, stock, number))
    == count

  numbers_add_up(checked.runs, stock, count)
  prove every at in 0..checked.runs.size {
    checked.runs[at].cables.count(cable => cable.stock == stock)
      == uses_in(checked.runs[at].cables, stock, 0, count)
  }
}

proof fn numbers_add_up(runs: [Run], stock: Int, count: Int) {
  require safety.uses_each_part_once(runs) and count >= 0
  decreases count
  claim uses(runs, stock, 0, count)
      + range_list(0, count).count(number => not is_laid(runs, stock, number))
    == count

  if count > 0 {
    numbers_add_up(runs, stock, count - 1)
    uses_split(runs, stock, count - 1)
    is_used_once(runs, stock, count - 1)
  }
}

proof fn uses_split(runs: [Run], stock: Int, last: Int) {
  require last >= 0
  decreases runs.size
  claim uses(runs, stock, 0, last + 1)
    == uses(runs, stock, 0, last) + uses(runs, stock, last, last + 1)

  if runs.last() is some(run) { uses_split(runs[..runs.size - 1], stock, last) }
}

proof fn is_used_once(runs: [Run], stock: Int, number: Int) {
  require safety.uses_each_part_once(runs)
  claim uses(runs, stock, number, number + 1) == if is_laid(runs, stock, number) { 1 } else { 0 }

  if runs.find_where(
    run => run.cables.any(cable => cable.stock == stock and cable.number == number)
  ) is some(at)
      and runs[at].cables.find_where(cable => cable.stock == stock and cable.number == number)
        is some(i) {
    prove every other in 0..runs.size {
      other == at or uses_in(runs[other].cables, stock, number, number + 1) == 0
    }
  }
}
