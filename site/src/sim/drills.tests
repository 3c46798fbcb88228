import ../rules/rule_fixtures { gift }

expect Drill.all.all(drill => drill.targets([]).is_empty())

test "each drill picks the gifts that it names" {
  given = [
    gift(500),
    Gift { ..gift(700), status: :confirmed },
    Gift { ..gift(900), status: :failed },
    gift(100),
    Gift { ..gift(200), status: :confirmed },
  ]
  expect Drill.all.map(drill => drill.targets(given)) == [[0], [3, 0], [1], [4, 1]]
}

test "stolen cards fail the latest 25 confirmed gifts" {
  given = List.filled(30, Gift { ..gift(100), status: :confirmed })
  expect Drill.stolen_cards.targets(given) == List.filled_by(25, i => Size(29 - i))
}
