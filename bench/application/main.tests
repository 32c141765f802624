test "a small application runs without an error, and decodes only some of its functions" {
  application = program.generate(120, 1000)
  var times = Times {}
  totals = run_round(application, edit times, is_printing: false)
  expect application.sources.size == 120
  expect 0 < totals.decoded < application.function_count and totals.linked > 0
}
