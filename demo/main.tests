test "the demo shows a displaced meeting, a clash and a search that found nothing" {
  lines = report().lines().map(line => "{line}")
  expect lines.has("11     .     .    14B   15S    .     .")
  expect lines.has("   clash with Quarter close: 2027-12-30")
  expect lines.has("   clash with Finance: none as far as 2027-12-31")
}
