test "a line changes supply, so that one with no choice can be met" {
  links = [Link { line: 0, supply: 0 }, Link { line: 0, supply: 1 }, Link { line: 1, supply: 0 }]
  var flow = Flow(links, 2, 2, 100)
  flow.restart([5, 3], [true, true, true])
  expect flow.fill(0, 5) == 5 and flow.fill(1, 9) == 3
  expect flow.carried == [2, 3, 3] and flow.unmet == 0
}

test "a flow that's out of steps sends no more" {
  var flow = Flow(List.filled_by(9, line => Link { line, supply: 0 }), 9, 1, 0)
  flow.restart(List.filled(9, 1), List.filled(9, true))
  expect flow.fill(0, 9) == 1 and flow.unmet == 8
}

type Few = Int where 0 <= it <= 9

// The most that can be sent is the least that any cut lets through. Each bit of `cut` is a line
// that's limited by what it wants, and the others are limited by their supplies.
fn least_cut(wanted: [Few], stocks: [Few], is_open: [Bool]) -> Int {
  var least = wanted.sum()
  for cut in 0..16 {
    var pieces = 0, supplies = Set<Int>()
    for line in 0..4 {
      if ((cut >> line) & 1) == 1 {
        pieces += wanted[line]
      } else {
        for supply in 0..stocks.size {
          if is_open[4 * line + supply] { supplies.add(supply) }
        }
      }
    }

    least = min(least, pieces + supplies.keys().sum(supply => stocks[supply]))
  }

  least
}

test "each supply in turn sends all that it can" (
  wanted: [Few; 4],
  stocks: [Few; 4],
  is_open: [Bool; 16],
) {
  var flow = Flow(List.filled_by(16, at => Link { line: at / 4, supply: at % 4 }), 4, 4, 10_000)
  flow.restart(wanted.map(pieces => Int(pieces)), is_open.map(open => open))
  var sent = List<Int>()
  for supply, stock in stocks {
    sent.push(flow.fill(supply, stock))
    expect sent.sum() == least_cut(wanted, stocks[..supply + 1], is_open)
  }

  expect flow.unmet == wanted.sum() - sent.sum()
  for at, pieces in flow.carried { expect pieces >= 0 and (pieces == 0 or is_open[at]) }
  for n in 0..4 {
    expect flow.carried[4 * n..4 * n + 4].sum() <= wanted[n]
    expect [0, 1, 2, 3].sum(line => flow.carried[4 * line + n]) == sent[n]
  }
}
