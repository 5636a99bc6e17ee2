import ./samples { lathe }

test "a half limits the other gear on the stud, and the other pair's teeth" {
  pair = Pair { driver: 30, driven: 40 }
  expect lathe().first_half(pair) == Half { pair, max_on_stud: 54, min_teeth: 56 }
  expect lathe().second_half(pair) == Half { pair, max_on_stud: 54, min_teeth: 46 }

  // It takes 100 teeth in all to reach the lead screw.
  expect lathe().first_half(Pair { driver: 25, driven: 25 }).min_teeth == 50
}

test "a half's limits don't overflow on the most extreme machine" {
  extreme = Machine { ..lathe(), module_mm: 0.000001, clearance_mm: 9_000_000_000_000 }
  pair = Pair { driver: 30, driven: 40 }
  expect extreme.first_half(pair) == Half { pair, max_on_stud: 0, min_teeth: 131_071 }
}
