import ./basket { flour, shelf_without }

test "the costs to cover a list and to have it in full leave out what's sold out" {
  expect cost_to_cover(shelf_without([]), [flour], none) == 85
  expect cost_in_full(shelf_without([]), [flour], none) == 160
  expect cost_to_cover(shelf_without([1000]), [flour], none) == 160
  expect cost_in_full(shelf_without([2000]), [flour], none) == 85
  expect cost_in_full(shelf_without([1000, 2000]), [flour], none) == 0
}

test "the advice is to cover the list, then to upgrade it, and then nothing" {
  shelf = shelf_without([])
  expect next_step(shelf, [flour], each(0, 84), none) == some(:cover_all(85))
  expect next_step(shelf, [flour], each(85, 159), none) == some(:upgrade_all(160))
  expect next_step(shelf, [flour], 160, none) is none and next_step(shelf, [], 0, none) is none
}

test "a list that no limit can cover gets no advice" {
  var shelf = shelf_without([2000])
  shelf["flour"].packs[1].price = 50_001
  shelf["more"] = shelf["flour"]
  expect next_step(shelf, [flour, Want { ..flour, staple_id: "more" }], 500, none) is none
}

test "a limit that's advised pays for the carrier bag too, unless nothing is in stock" {
  shelf = shelf_without([])
  expect next_step(shelf, [flour], each(0, 85, 104), 20) == some(:cover_all(105))
  expect next_step(shelf, [flour], each(105, 160, 179), 20) == some(:upgrade_all(180))
  expect next_step(shelf, [flour], 180, 20) is none
  expect next_step(shelf_without([1000, 2000]), [flour], 0, 20) is none
}
