import ./samples { down, plan_of }

test "finishing keeps all of the current minute, from its first second to its last" {
  now = Moment.from_seconds(each(600, 659))
  plan = plan_of([
    down("next", 11, 20),
    down("db", 10, 30),
    down("app", 0, 5),
    down("db", 2, 12),
    down("app", 9, 11),
    down("app", 9, 10),
  ])

  left = plan_of([
    down("db", 10, 11),
    down("app", 0, 5),
    down("db", 2, 11),
    down("app", 9, 11),
    down("app", 9, 10),
  ])

  expect plan.finished_at(now) == left
  expect left.finished_at(now) == left
}

test "a plan that's finished between two outages ends with the first" {
  plan = plan_of([down("db", 20, 30), down("db", 0, 5)])
  expect plan.finished_at(Moment.from_seconds(600)) == plan_of([down("db", 0, 5)])
}

test "a plan can't be finished before it begins" {
  expect plan_of([down("db", 10, 30)]).finished_at(Moment.from_ms(599_999)) is none
}
