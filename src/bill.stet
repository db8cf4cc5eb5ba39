// What a manticore pays as it leaves the chair.
import ./mouth { Trouble }
import ./visit { Visit }

const gold_per_find = 3
const gold_per_wrong_guess = 5

// `found` counts only the troubles that it arrived with, so that causing more earns nothing.
pub data Bill { fee: Size, is_cured: Bool, found: Size, wrong_guesses: Size }

// What a visit costs, going by its chart.
pub spec fn price_on_chart(visit: Visit, fee: Int) -> Int {
  chart = visit.chart
  found = chart.on_arrival.count(trouble => chart.guesses.has(trouble))
  wrong = chart.guesses.count(guess => not chart.troubles.has(guess))
  is_in_pain = any trouble: Trouble { visit.mouth.has(trouble.tooth, trouble.ailment) }
  owed = if is_in_pain { min(3 * found, fee) } else { fee }
  max(0, owed - 5 * wrong)
}

pub fn Bill.new(visit: Visit, fee: Size) -> Bill {
  claim result.total() == price_on_chart(visit, fee)

  chart = visit.chart
  Bill {
    fee,
    is_cured: visit.is_cured(),
    found: chart.on_arrival.count(trouble => chart.guesses.has(trouble)),
    wrong_guesses: chart.guesses.count(guess => not chart.troubles.has(guess)),
  }
}

// Whether the finds would have come to more than the fee.
pub fn Bill.is_limited(self) -> Bool { not @is_cured and @found * gold_per_find > @fee }

pub fn Bill.owed(self) -> Int {
  if @is_cured or @is_limited() { @fee } else { @found * gold_per_find }
}

pub fn Bill.discount(self) -> Int { @wrong_guesses * gold_per_wrong_guess }

pub fn Bill.total(self) -> Int { max(@owed() - @discount(), 0) }

// With the same wrong guesses, a visit that ends in pain never pays more than a cure.
pub proof fn nothing_pays_more_than_a_cure(bill: Bill, cure: Bill) {
  require cure.is_cured and cure.fee == bill.fee and cure.wrong_guesses == bill.wrong_guesses

  claim bill.total() <= cure.total()
}
