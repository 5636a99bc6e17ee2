import ./samples { four, three, two }

test "a train needs a copy of a gear for each place that it's in" {
  expect two(40, 40).is_in_stock([40, 20, 40])
  expect not two(40, 40).is_in_stock([40, 20])
  expect four(20, 40, 20, 50).is_in_stock([50, 20, 40, 20])
  expect not four(20, 40, 20, 50).is_in_stock([20, 40, 40, 50])
  expect not four(20, 40, 50, 20).is_in_stock([20, 40, 50, 50])
  expect not four(20, 20, 20, 20).is_in_stock([20, 20, 20])
  expect not two(20, 40).is_in_stock([])
}

test "an idler comes from the inventory like any other gear" {
  expect three(20, 40, 40).is_in_stock([40, 20, 40])
  expect not three(20, each(20, 30, 40), 40).is_in_stock([20, 40])
  expect not three(20, 20, 20).is_in_stock([20, 20])
}
