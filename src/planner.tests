import ./model { Company }

test "every play that can be cast gets a plan that passes the check" (company: Company, seed: Int) {
  play = company.play(seed)
  expect (decide(play, 1_000_000) is :cast(_, _)) == model.can_be_cast(play)
}
