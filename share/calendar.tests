import ./days { march }

test "a weekend gives way to the Monday" {
  expect Calendar {}.next_open(march(5)) == march(5)
  expect Calendar {}.next_open(march(each(6, 7, 8))) == march(8)
}

test "closures are skipped, even if they overlap or are out of order" {
  calendar = Calendar {
    open_weekdays: [:tuesday, :thursday],
    closures: [
      Closure { name: "Stocktaking", first: march(11), last: march(16) },
      Closure { name: "Spring break", first: march(4), last: march(12) },
    ],
  }

  expect calendar.next_open(march(2)) == march(2)
  expect calendar.next_open(march(each(3..19))) == march(18)
}
