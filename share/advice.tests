import ./basket { flour, shelf_without }

test "the costs to cover a list and to have it in full leave out what's sold out" {
  expect cost_to_cover(shelf_without([]), [flour]) == 85
  expect cost_in_full(shelf_without([]), [flour]) == 160
  expect cost_to_cover(shelf_without([1000]), [flour]) == 160
  expect cost_in_full(shelf_without([2000]), [flour]) == 85
  expect cost_in_full(shelf_without([1000, 2000]), [flour]) == 0
}
