test "light wear is repaired, and a gouge is smoothed over" {
  condition = each<Condition>(:mint, :dusty, :scratched, :gouged)
  trial = run_trial(condition, 1)
  expect trial.comparison.samples == 88_200 and trial.comparison.wrong_but_unmarked == 0
  expect trial.report.is_intact() == (condition != :gouged)
}
