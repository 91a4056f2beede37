fn reading(gross_lb: Weight, tare_lb: Weight = 0) -> Reading { Reading { gross_lb, tare_lb } }

test "a net weight of zero is accepted, and a negative one isn't" {
  expect problem_with([reading(5.0, 5.0)], 0) is none
  expect problem_with([reading(5.0, 5.1)], 100) == :negative_net
  expect problem_with([reading(9.0), reading(5.0, 5.1)], 100) == :negative_net
}

test "readings may differ by the tolerance, and no more" {
  expect problem_with([reading(500.0), reading(501.0)], 1.0) is none
  expect problem_with([reading(500.0), reading(501.1)], 1.0) == :disagree(1.1)
}

test "readings that creep are judged by their extremes, in any order" {
  expect problem_with([reading(500.8), reading(501.6), reading(500.0)], 1.0) == :disagree(1.6)
}

test "the tolerance is about net weights" {
  expect problem_with([reading(500.0), reading(520.0, 20.0)], 0) is none
  expect problem_with([reading(500.0), reading(500.0, 20.0)], 1.0) == :disagree(20.0)
}

test "an average is rounded half to even" {
  expect average_net([reading(500.0), reading(500.1)]) == 500.0
  expect average_net([reading(500.1), reading(500.2)]) == 500.2
  expect average_net([reading(500.0), reading(500.1), reading(500.1)]) == 500.1
  expect average_net([reading(510.1, 10.0), reading(505.2, 5.0)]) == 500.2
}
