// A manticore's very little patience, what wears it out, and what restores it.
import random { Rng }

pub const max_patience = 100
const patience_per_comfort = 8
const seconds_per_sigh = 5
const seconds_per_whim = 25

pub type Patience = Int where 0 <= it <= max_patience

pub table Annoyance   | cost: Patience {
  sigh                | 1
  numbing             | 2
  tap                 | 3
  flinch              | 5
  painless_treatment  | 1
  painful_treatment   | 12
  wrong_comfort       | 2
  unannounced_swallow | 4
  mouthful_of_dentist | 15
}

pub table Comfort | hint: Str                                       | deed: Str {
  sing            | "Its ears swivel, hunting for a tune."          | "sings a ballad in which the knight loses"
  scratch         | "A hind leg paws at its mane, and can't reach." | "scratches its mane with a rake"
  praise          | "It eyes its reflection in the spittoon, and droops." | "admires its venomous tail"
}

// `whim` is the comfort that it wants, if it wants one.
pub data Temper {
  patience: Patience = max_patience,
  whim: Comfort? = none,
  seconds_waited: Int = 0,
}

pub fn Temper.annoy(edit self, annoyance: Annoyance) {
  @patience = max(@patience - annoyance.cost, 0)
}

// Returns whether this was what it wanted. Either way the whim passes, so trying each is no use.
pub fn Temper.soothe(edit self, comfort: Comfort) -> Bool {
  was_wanted = @whim.take() == comfort
  if was_wanted {
    @patience = min(@patience + patience_per_comfort, max_patience)
  } else {
    @annoy(:wrong_comfort)
  }

  was_wanted
}

// Lets a second pass, and returns the whim that it brought, if any.
pub fn Temper.tick(edit self, edit rng: Rng) -> Comfort? {
  @seconds_waited += 1
  if @seconds_waited % seconds_per_sigh == 0 { @annoy(:sigh) }
  if @whim is not none or @seconds_waited % seconds_per_whim != 0 { return none }
  @whim = rng.choice(Comfort.all)
  @whim
}
