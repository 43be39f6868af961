test "a limit of one digit leaves more tables undecided, and doesn't fail" {
  coarse = survey(Options { tables: 500, digits: 1 }, :on_demand)
  fine = survey(Options { tables: 500 }, :on_demand)
  expect coarse.balls + coarse.cushions + coarse.undecided == 500

  // Five of the tables are mirrored.
  expect coarse.undecided > fine.undecided and fine.undecided <= 5
}
