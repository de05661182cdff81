import ./samples { opening }

test "a tour's first plan is kept, and then only one that scores more" {
  var book = Logbook.new()
  plans = [-29, -28, -14, -8, -14].map(y => opening("First Skim", 0, y).plan)
  expect book.record(0, plans[0])

  // This one ties, since both crash before any ring.
  expect not book.record(0, plans[1])
  expect book.bests[0] == Best { plan: plans[0], score: 0 }

  expect book.record(0, plans[2])
  expect not book.record(0, plans[3]) and not book.record(0, plans[4])
  expect book.record(2, plans[0])
  expect book.bests[0] == Best { plan: plans[2], score: 950 } and book.bests.size == 2
}
