fn ask(district_id: Str, group_id: Text?, planned: Count, spares: Count) -> Ask {
  Ask { district_id, group_id, planned, spares }
}

test "the reserve is for the group that asks for most, and not the one with most districts" {
  asks = [
    ask("a", "inland", 1, 2),
    ask("d", "coast", 4, 6),
    ask("b", "inland", 2, 2),
    ask("e", "coast", 0, 3),
    ask("c", "inland", 3, 2),
  ]

  expect pool(asks, 5) == Pooled { planned: 10, spares: 15, reserve: 9, order: 14, separate: 20 }
}

test "districts in no group aren't lumped together, and one of them can be the neediest" {
  asks = [
    ask("a", none, 0, 7), ask("b", none, 0, 5), ask("c", "coast", 0, 3), ask("d", "coast", 0, 3),
  ]
  expect pool(asks, 0).reserve == 7
}

test "a district on its own isn't taken for a group that has the same id" {
  expect pool([ask("x", none, 0, 4), ask("y", "x", 0, 5)], 0).reserve == 5
}

test "groups that tie share one reserve" {
  expect pool([ask("a", "east", 0, 4), ask("b", "west", 0, 4)], 0).order == 4
}

test "with plenty of stock, nothing is ordered" {
  asks = [ask("a", none, 2, 5), ask("b", none, 1, 4)]
  expect pool(asks, 10) == Pooled { planned: 3, spares: 9, reserve: 5, order: 0, separate: 2 }
  expect pool(asks, 99).separate == 0
}

test "with no requests, nothing is ordered" {
  expect pool([], 3) == Pooled { planned: 0, spares: 0, reserve: 0, order: 0, separate: 0 }
}
