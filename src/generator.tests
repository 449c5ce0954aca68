import ./parser

test "a generated scenario reads back the same from its text" (seed: Int) {
  weighings = each(0, 60)
  scenario = generate(seed, each(1, 4), each(2, 5), weighings)
  expect scenario.steps.count(step => step.action is :weigh(_, _)) == weighings
  expect parser.parse(scenario.lines().join("\n")) == scenario
}

test "a long scenario has outages, crashes and tickets that are keyed in late" {
  steps = generate(1, 3, 4, 500).steps
  expect steps.any(step => step.action is :control(:disconnect))
  expect steps.any(step => step.action is :control(:crash))
  expect steps.any(step => step.action is :weigh(weighed_at, _) and weighed_at < step.time)
}
