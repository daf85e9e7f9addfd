// A year has 1,000 pesos and 3 shipments, with 2 phones or 12 of anything else in each.
import time { Date }
import ./allowance { Allowance, left_after, line }
import ./lots { lots_of }
import ./room { Sailing }

// Four sailings in 2027, of which the last has `booked`, and then one in 2028.
fn room_with(booked: [Line] = [], new_shipments: Int? = none) -> Room {
  var sailings = [2027, 2027, 2027, 2027, 2028].map(year => {
    Sailing { consignment: "MV", arrival: Date { year, month: 1, day: 1 }, booked: [] }
  })

  sailings[3].booked = booked
  left = left_after(min(booked.size, 1), value_of(booked))
  Room {
    sailings,
    allowances: Map.of_pairs([(2027, left), (2028, left_after(0, 0))]),
    new_shipments,
  }
}

// For each line, how many of its bundles go on each sailing.
fn placed(lines: [Line], room: Room) -> List<List<Int>> {
  lots = lots_of(lines)
  var counts = List.filled(lines.size, List.filled(room.sailings.size, 0))
  for placement in place(lots, room) {
    for at in lots[placement.lot].members { counts[at][placement.sailing] += placement.count }
  }

  counts
}

test "pieces fill the earliest sailings, until the year's shipments or its value are used up" {
  expect placed([], room_with()) == []
  expect placed([line("phone", 9, 10)], room_with()) == [[2, 2, 2, 0, 2]]
  expect placed([line("soap", 11, 100)], room_with()) == [[10, 0, 0, 0, 1]]
  expect placed([line("tv", 1, 1_000.01)], room_with()) == [[0, 0, 0, 0, 0]]
}

test "a later shipment keeps its value and its turn, and can be joined" {
  expect placed([line("toy", 3, 40)], room_with([line("tv", 1, 920)])) == [[2, 0, 0, 0, 1]]
  expect placed([line("phone", 7, 10)], room_with([line("phone", 1, 10)])) == [[2, 2, 0, 1, 2]]
}

test "new shipments are counted over all years, and joining starts none" {
  (phones, booked) = ([line("phone", 9, 10)], [line("phone", 1, 10)])
  expect placed(phones, room_with(booked, 0)) == [[0, 0, 0, 1, 0]]
  expect placed(phones, room_with(booked, 2)) == [[2, 2, 0, 1, 0]]
  expect placed(phones, room_with(booked, 3)) == [[2, 2, 0, 1, 2]]
  expect placed([line("soap", 1, 2), line("cup", 1, 1)], room_with([], 1))
    == [[1, 0, 0, 0, 0], [1, 0, 0, 0, 0]]
}

test "what matters most goes first, then the dearest, then the first listed" {
  (early, late) = ([1, 0, 0, 0, 0], [0, 0, 0, 0, 1])
  expect placed([line("tv", 1, 900), line("medicine", 1, 200, :high)], room_with()) == [late, early]
  expect placed([line("radio", 1, 200), line("tv", 1, 900)], room_with()) == [late, early]
  expect placed([line("tv", 1, 900), line("radio", 1, 900)], room_with()) == [early, late]
}

test "a set goes on one sailing, and its lines of one kind count together" {
  tea = [line("cup", 6, 1, set: "tea"), line("cup", 6, 1, set: "tea")]
  expect placed([tea[0], line("cup", 1, 50), tea[1]], room_with())
    == [[0, 1, 0, 0, 0], [1, 0, 0, 0, 0], [0, 1, 0, 0, 0]]
  expect placed([tea[0], line("cup", 7, 1, set: "tea")], room_with())
    == [[0, 0, 0, 0, 0], [0, 0, 0, 0, 0]]
}
