import ./samples { opening }

// Returns whether the plan was kept, which has to be what `would_keep` said beforehand.
fn Logbook.offer_plan(edit self, tour: Size, plan: Plan) -> Bool {
  (before, offered) = (copy self, Best.from_plan(tours.all[tour], plan))
  @offer(tour, offered)
  is_kept = self != before
  expect is_kept == before.would_keep(tour, offered)
  is_kept
}

test "a tour's first plan is kept, and then only one that scores more" {
  var book = Logbook.new()
  plans = [-29, -28, -14, -8, -14].map(y => opening("First Skim", 0, y).plan)
  expect book.offer_plan(0, plans[0])

  // This one ties, since both crash before any ring.
  expect not book.offer_plan(0, plans[1])
  expect book.bests[0] == Best { plan: plans[0], score: 0 }

  expect book.offer_plan(0, plans[2])
  expect not book.offer_plan(0, plans[3]) and not book.offer_plan(0, plans[4])
  expect book.offer_plan(2, plans[0])
  expect book.bests[0] == Best { plan: plans[2], score: 950 } and book.bests.size == 2
}
