import ./model

test "every play that can be cast gets a plan that passes the check" (seed: Int) {
  play = model.small_play(seed)
  expect (decide(play, 1_000_000) is :cast(_, _)) == model.can_be_cast(play)
}
