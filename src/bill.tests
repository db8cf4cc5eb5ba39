import random
import ./samples { sample_visit, trouble }

fn total(fee: Size, is_cured: Bool, found: Size, wrong_guesses: Size) -> Int {
  Bill { fee, is_cured, found, wrong_guesses }.total()
}

test total {
  60, true, 4, 0  => 60
  30, true, 3, 1  => 25
  20, true, 2, 5  => 0
  60, false, 3, 1 => 4
  30, false, 0, 0 => 0
  10, false, 4, 0 => 10
  10, false, 4, 1 => 5
}

test "a trouble that the team caused is neither paid for nor a wrong guess" {
  var rng = random.new(0)
  var visit = sample_visit(edit rng)
  visit.chart.guess(trouble("c4", :pressure))
  expect Bill(visit, 20) == Bill { fee: 20, is_cured: false, found: 0, wrong_guesses: 1 }
  for _ in 0..2 { _ = visit.finish_treatment("ann", trouble("a7", :pressure)) }
  _ = visit.tick(edit rng)
  expect Bill(visit, 20) == Bill { fee: 20, is_cured: false, found: 1, wrong_guesses: 0 }
}
