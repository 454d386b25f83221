// A district's groups, its planned installations and its spares.
data Row { group_ids: List<Text>, planned: Count, spares: Count }

fn ask(group_ids: [Text], planned: Count, spares: Count) -> Row {
  Row { group_ids, planned, spares }
}

fn pooled(rows: [Row], stock: Stock) -> Pooled {
  tracks = ["coast", "inland", "east", "west"].map(group_id => Track {
    group_id,
    hits: rows.map(row => row.group_ids.has(group_id)),
  })

  asks = rows.map(row => Ask { group_ids: row.group_ids, planned: row.planned, spares: row.spares })
  Demand(asks, tracks).pool(stock)
}

test "the reserve is for the group that asks for most, and not the one with most districts" {
  asks = [
    ask(["inland"], 1, 2),
    ask(["coast"], 4, 6),
    ask(["inland"], 2, 2),
    ask(["coast"], 0, 3),
    ask(["inland"], 3, 2),
  ]

  expect pooled(asks, 5) == Pooled { planned: 10, spares: 15, reserve: 9, order: 14, separate: 20 }
}

test "districts in no group aren't lumped together, and one of them can be the neediest" {
  asks = [ask([], 0, 7), ask([], 0, 5), ask(["coast"], 0, 3), ask(["coast"], 0, 3)]
  expect pooled(asks, 0).reserve == 7
}

test "a district counts in full in each of its groups, which aren't merged" {
  asks = [ask(["west"], 4, 3), ask(["west", "east"], 2, 6), ask(["east"], 1, 5)]
  expect pooled(asks, 3) == Pooled { planned: 7, spares: 14, reserve: 11, order: 15, separate: 18 }
}

test "groups that tie share one reserve" {
  expect pooled([ask(["east"], 0, 4), ask(["west"], 0, 4)], 0).order == 4
}

test "with plenty of stock, nothing is ordered" {
  asks = [ask([], 2, 5), ask([], 1, 4)]
  expect pooled(asks, 10) == Pooled { planned: 3, spares: 9, reserve: 5, order: 0, separate: 2 }
  expect pooled(asks, 99).separate == 0
}

test "with no requests, nothing is ordered" {
  expect pooled([], 3) == Pooled { planned: 0, spares: 0, reserve: 0, order: 0, separate: 0 }
}
