// The record of a visit, which sets the team's guesses beside the real troubles.
import ./mouth { Mouth, Trouble }

// `troubles` has all that were ever real, including those that came and went as the bite shifted.
pub type Chart {
  pub readonly on_arrival: List<Trouble>,
  pub readonly troubles: List<Trouble>,
  pub readonly guesses: List<Trouble> = [],
}

pub fn Chart.new(mouth: Mouth) -> Chart {
  Chart { on_arrival: mouth.troubles(), troubles: mouth.troubles() }
}

// Whether it has just what's wrong with this mouth, and no guesses.
pub spec fn Chart.is_new_for(self, mouth: Mouth) -> Bool {
  @guesses.is_empty() and @on_arrival == @troubles and every trouble: Trouble {
    @troubles.has(trouble) == mouth.has(trouble.tooth, trouble.ailment)
  }
}

// Whether its troubles are just the earlier ones, and those that this mouth has now.
pub spec fn Chart.follows_truly(self, was: Chart, mouth: Mouth) -> Bool {
  @on_arrival == was.on_arrival and every trouble: Trouble {
    @troubles.has(trouble)
      == (was.troubles.has(trouble) or mouth.has(trouble.tooth, trouble.ailment))
  }
}

// Records what is wrong with the mouth now.
pub fn Chart.observe(edit self, mouth: Mouth) {
  claim @follows_truly(old self, mouth)

  @troubles += mouth.troubles().filter(trouble => not @troubles.has(trouble))
}

pub fn Chart.guess(edit self, suspect: Trouble) { @guesses.push_unique(suspect) }

pub type Verdict = found | missed | imagined

pub data Finding { trouble: Trouble, verdict: Verdict }

fn Chart.verdict(self, trouble: Trouble) -> Verdict {
  if not @troubles.has(trouble) {
    :imagined
  } else if @guesses.has(trouble) {
    :found
  } else {
    :missed
  }
}

pub fn Chart.findings(self) -> List<Finding> {
  // No trouble and no guess is left out.
  claim every trouble in @troubles + @guesses { result.any(finding => finding.trouble == trouble) }

  // The team gets the credit and the blame for exactly what it guessed.
  claim every finding in result {
    (finding.verdict != :imagined) == @troubles.has(finding.trouble)
      and (finding.verdict != :missed) == @guesses.has(finding.trouble)
  }

  (@troubles + @guesses.filter(guess => not @troubles.has(guess))).map(trouble => Finding {
    trouble,
    verdict: @verdict(trouble),
  })
}
