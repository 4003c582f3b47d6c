type Small = Int where -8 <= it <= 8
type Width = Int where 0 <= it <= 6
data Gate { low: Small, width: Width }

// What a node might do to a stack.
type Move = link(Small, Small, Gate) | offer(List<Gate>) | spur(List<Gate>) | shelve

const limits = Range.between(-20, 20)

fn windows_of(gates: [Gate]) -> Windows {
  var windows = Windows.empty()
  for gate in gates {
    windows = windows.union(Windows.of(Range.between(gate.low, gate.low + gate.width)))
  }

  windows
}

test "a stack has the spans that plain windows do, whenever it's shelved" (moves: List<Move>) {
  var plain = Windows.empty(), stack = WindowStack.empty()
  for move in moves {
    match move {
      :link(low, high, gate) => {
        levels = Range.between(low - 12, high + 12)
        change = Range.between(gate.low, gate.low + gate.width / 3)
        plain = plain.through(levels, change)
        stack = stack.moved(levels, change)
      }
      :offer(gates) => {
        plain = plain.union(windows_of(gates))
        stack.top = stack.top.union(windows_of(gates))
      }
      :spur(gates) => {
        plain = plain.intersection(windows_of(gates))
        stack = stack.intersection(WindowStack.of(windows_of(gates)), limits)
      }
      :shelve => stack.shelve(limits)
    }

    expect stack.through(limits, no_change) == plain
    for low in -21..=21 {
      for high in low..low + 4 {
        expect stack.holds(Range.between(low, high)) == plain.holds(Range.between(low, high))
      }
    }
  }
}
