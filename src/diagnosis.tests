import ./samples

// Returns the last paragraph of a diagnosis, for a company that has already hired three.
fn advice_for(remedy: Remedy) -> Text {
  play = samples.on_stage("""
    character Guard: coat
    scene One
      Guard: 0:00 left to 1:00 left
    """)
  paragraphs = write(play, [[0]], remedy, 3).split_text("\n\n").map(paragraph => "{paragraph}")
  paragraphs[paragraphs.size - 1]
}

test "the advice is no surer than the search was" {
  expect advice_for(:hire(2)) == "You need 2 more actors. Run again with --hire 5 for the plan.\n"
  expect advice_for(:hire_at_most(2))
    == "You need at most 2 more actors. Run again with --hire 5 for the plan,\n"
      + "or with a larger --effort to see whether fewer would do.\n"
  expect advice_for(:unknown)
    == "It isn't known yet whether more actors would help. Try a larger --effort.\n"
  expect advice_for(:restage)
    == "No number of actors would help, since these are characters' own changes and walks.\n"
      + "Give them more time or quicker costumes, and run again to check the rest of the play.\n"
}
