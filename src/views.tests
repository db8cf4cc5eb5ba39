import random
import ./samples { sample_mouth, sample_visit, trouble }

test "a chart shows what was found, missed, caused and imagined" {
  var rng = random.new(0)
  var visit = sample_visit(edit rng)
  visit.chart.guess(trouble("b2", :cavity))
  visit.chart.guess(trouble("c4", :pressure))
  for _ in 0..2 { _ = visit.finish_treatment("ann", trouble("a7", :pressure)) }
  _ = visit.tick(edit rng)
  expect final_chart(visit) == """
    --- The chart of Max: still in pain ---
    Tooth  Your guess  The truth                        Felt at  In the end
    a2     (missed)    cavity                           b2       still hurts
    a7     pressure    pressure                         b7       gone
    c4     pressure    pressure, once the bite shifted  a4       still hurts
    b2     cavity      no cavity
    You found 2 of 3 troubles, with 1 wrong guess.
    """
}

test "a bill says that the fee limited it just when the finds came to more" {
  found = each(4, 5, 6)
  is_cured = each(false, true)
  text = receipt(Bill { fee: 15, is_cured, found, wrong_guesses: 1 })
  expect text.contains("limited") == (found == 6 and not is_cured)
}

test "the teeth that are drawn on a nerve are the ones that it numbs" {
  nerve = each(Nerve.all)
  var mouth = sample_mouth()
  mouth.numb(nerve)
  line = nerves(mouth).lines()[Int(nerve)]
  expect line.contains(" {nerve.name} (numb)")
  for tooth in 0..tooth_count {
    expect line.contains(" {tooth_name(tooth)}") == mouth.is_numb(tooth)
    expect rows(mouth).contains("({tooth_name(tooth)})") == mouth.is_numb(tooth)
  }
}
