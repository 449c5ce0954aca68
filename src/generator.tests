import ./parser

test "a generated scenario reads back the same from its text" (seed: Int) {
  weighings = each(0, 60)
  scenario = generate(seed, each(1, 4), each(2, 5), weighings)
  expect scenario.steps.count(step => step.action is :weigh(_, _)) == weighings
  expect parser.parse(scenario.lines().join("\n")) == scenario
}

test "a long scenario has outages, crashes and tickets that are keyed in late" {
  steps = generate(1, 3, 4, 500).steps
  expect steps.any(step => step.action is :control(:disconnect))
  expect steps.any(step => step.action is :control(:crash))
  expect steps.any(step => step.action is :weigh(weighed_at, _) and weighed_at < step.time)
}

test "amendments are valid, some compete, and the other steps stay as they were" (seed: Int) {
  (stations, piles, weighings, count) = (each(1, 4), each(2, 5), each(1, 60), each(2, 30))
  scenario = generate(seed, stations, piles, weighings, count)
  expect parser.parse(scenario.lines().join("\n")) == scenario
  expect scenario.steps.filter(step => step.action is not :amend(_, _))
    == generate(seed, stations, piles, weighings).steps

  tickets = scenario.steps.filter_map(step => if step.action is :amend(ticket, _) {
    some(ticket)
  } else {
    none
  })

  expect Set.of(tickets).size < tickets.size == count
}

test "a long scenario has voids, corrections of every kind, and no assays" {
  steps = generate(1, 3, 4, 500, 100).steps
  expect steps.any(step => step.action is :amend(_, :rewrite(:void)))
  expect steps.any(step => step.action is :amend(_, :rewrite(:load(_, _))))
  expect steps.any(step => step.action is :amend(_, :rewrite(:transfer(_, _, _))))
  expect steps.any(step => step.action is :amend(_, :rewrite(:ship(_, _))))
  expect not steps.any(step => step.action is :amend(_, :assay(_)))
}
