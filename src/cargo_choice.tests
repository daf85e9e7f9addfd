import ./allowance { left_after, line }
import ./boxes { Priority }
import ./money { Pesos }

// How many of each line travel, out of 1,000 pesos with 2 phones or 12 of anything else.
fn sent(lines: [Line]) -> List<Int> {
  choose_cargo(lines, left_after(0, 0)).map(it => Int(it.quantity))
}

test "a shipment that fits is left alone" {
  expect sent([]) == []
  expect sent([line("phone", 2, 440), line("soap", 12, 10)]) == [2, 12]
}

test "what matters most travels first, then the dearest, then the first listed" {
  expect sent([line("tv", 1, 900), line("medicine", 2, 100, :high)]) == [0, 2]
  expect sent([line("soap", 10, 20), line("tv", 1, 900)]) == [5, 1]
  expect sent([line("tv", 1, 900), line("radio", 1, 900)]) == [1, 0]
  expect sent([line("phone", 2, 90, :low), line("phone", 1, 10)]) == [1, 1]
}

test "an item that can't fit doesn't hold up those that matter less" {
  expect sent([line("tv", 1, 1_000.01, :high), line("soap", 3, 1, :low)]) == [0, 3]
}

test "a set is held whole, and leaves its room to the rest" {
  expect sent([line("cup", 13, 1, set: "tea")]) == [0]
  expect sent([line("cup", 8, 9, set: "tea"), line("cup", 12, 1), line("cup", 5, 9, set: "tea")])
    == [0, 12, 0]
}

test "a set matters as much as its most important part" {
  expect sent([
    line("tv", 1, 900),
    line("cup", 4, 50, :low, "tea"),
    line("pot", 1, 50, :high, "tea"),
  ]) == [0, 4, 1]
}

test "among equals a set ranks by its whole value, and a loose line by one piece" {
  tea = [line("cup", 4, 100, set: "tea"), line("pot", 1, 300, set: "tea")]
  expect sent([line("tv", 2, 699.99), tea[0], tea[1]]) == [0, 4, 1]
  expect sent([tea[0], tea[1], line("tv", 2, 700.01)]) == [0, 0, 1]

  // In a tie, the set stands where its first line does.
  expect sent([tea[0], line("tv", 2, 700), tea[1]]) == [4, 0, 1]
  expect sent([line("tv", 2, 700), tea[0], tea[1]]) == [1, 0, 0]
}

test "nothing travels once the year's shipments are used up" {
  expect choose_cargo([line("soap", 1, 1, :high)], left_after(3, 0))[0].quantity == 0
}

// These are small, so that kinds and sets overlap and limits are reached.
type Small = Int where 0 <= it <= 5
type Name = a | b | c
data Drawn { kind: Name, set: Name?, priority: Priority, quantity: Small, centavos: Small }

test "whatever is held wouldn't fit, even in place of all that matters less" (
  drawn: List<Drawn>,
  value: Small,
  quantity: Small,
) {
  lines = drawn.map(it => {
    line(
      it.kind.name,
      it.quantity + 1,
      Pesos.units(it.centavos + 1),
      it.priority,
      it.set.map(set => Text(set.name)),
    )
  })

  left = Allowance {
    shipments: 1,
    value: Pesos.units(value * 9),
    quantities: Map.of_pairs([("a", 3)]),
    other_quantity: quantity * 2,
  }

  cargo = choose_cargo(lines, left)
  expect left.excesses(cargo) == []

  for at, held in lines {
    if cargo[at].quantity == held.quantity { continue }

    partners = lines.filter(it => it.set is not none and it.set == held.set)
    var trial = cargo.filter(it => importance(it, lines) <= importance(held, lines))
    if partners.is_empty() {
      trial.push(Line { ..held, quantity: 1 })
    } else {
      trial.append(partners)
    }

    expect left.excesses(trial) != []
  }
}

// This is 0 for what matters most.
fn importance(one: Line, lines: [Line]) -> Int {
  var best = Int(one.priority)
  for other in lines {
    if one.set is not none and other.set == one.set { best = min(best, Int(other.priority)) }
  }

  best
}
