fn are_walks(take rows: List<List<Seconds>>) -> Bool { Walks.of(rows) is not none }

test "no play can have a walk that a detour beats" {
  expect are_walks([[0, 40, 20], [40, 0, 20], [20, 20, 0]])
  expect not are_walks([[0, 41, 20], [41, 0, 20], [20, 20, 0]])
}

test "every two sides have a walk, and staying put takes no time" {
  expect not are_walks([[0, 40], [40]]) and not are_walks([[0, 40]])
  expect not are_walks([[0, 40], [40, 1]])
}
