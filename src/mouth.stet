// What's really wrong in a mouth, what its owner feels, and what each tool does to it.
import ./bite { Bite }
import ./nerve { Nerve }
import ./tooth { Tooth, row_of, tooth_count }

pub type Ailment = cavity | pressure
pub type Enamel = sound | decayed | filled

pub data Trouble { tooth: Tooth, ailment: Ailment }

// A trouble as the manticore feels it. It doesn't say which tooth is to blame.
pub data Complaint { felt_at: Tooth, ailment: Ailment }

// The twig that a tooth is attached to, and the tooth that its pain is mistaken for.
pub data Root { twig: Nerve, felt_at: Tooth }

pub data Mouth {
  roots: [Root; tooth_count],
  enamel: [Enamel; tooth_count],
  bite: Bite,
  numbed: List<Nerve> = [],
}

pub fn Mouth.has(self, tooth: Tooth, ailment: Ailment) -> Bool {
  match ailment {
    :cavity => @enamel[tooth] == :decayed
    :pressure => @bite.is_pressure_point(tooth)
  }
}

// Returns all that's wrong, whether or not it can be felt.
pub fn Mouth.troubles(self) -> List<Trouble> {
  claim every trouble: Trouble { result.has(trouble) == @has(trouble.tooth, trouble.ailment) }

  var found = List<Trouble>()
  for tooth in 0..tooth_count {
    invariant every trouble: Trouble {
      found.has(trouble) == (trouble.tooth < tooth and @has(trouble.tooth, trouble.ailment))
    }

    if @has(tooth, :cavity) { found.push(Trouble { tooth, ailment: :cavity }) }
    if @has(tooth, :pressure) { found.push(Trouble { tooth, ailment: :pressure }) }
  }

  found
}

pub fn Mouth.is_numb(self, tooth: Tooth) -> Bool {
  claim result == any nerve in @numbed { @is_on_branch(tooth, nerve) }

  @numbed.any(nerve => nerve.carries(@roots[tooth].twig))
}

spec fn Mouth.causes(self, tooth: Tooth, complaint: Complaint) -> Bool {
  @has(tooth, complaint.ailment)
    and not @is_numb(tooth)
    and @roots[tooth].felt_at == complaint.felt_at
}

// Returns how these troubles feel. Sorting keeps the order from giving away their sources.
fn Mouth.feel(self, troubles: [Trouble]) -> List<Complaint> {
  troubles
    .filter(trouble => not @is_numb(trouble.tooth))
    .map(trouble => Complaint { felt_at: @roots[trouble.tooth].felt_at, ailment: trouble.ailment })
    .sorted_by(complaint => complaint.felt_at)
}

pub fn Mouth.complaints(self) -> List<Complaint> {
  // Every complaint comes from a real trouble in a tooth that isn't numb.
  claim every complaint in result {
    any tooth: Tooth { @causes(tooth, complaint) }
  }

  // Nothing but numbness keeps a trouble quiet.
  claim every tooth: Tooth {
    every complaint: Complaint {
      if @causes(tooth, complaint) { result.has(complaint) }
    }
  }

  @feel(@troubles())
}

// A tap jars the tooth and its neighbors in the row.
fn jars(tapped: Tooth, tooth: Tooth) -> Bool {
  row_of(tapped) == row_of(tooth) and (tapped - tooth).abs() <= 1
}

// Returns the pains that flare up when this tooth is tapped.
pub fn Mouth.tap(self, tapped: Tooth) -> List<Complaint> {
  claim every complaint in result {
    any tooth: Tooth { jars(tapped, tooth) and @causes(tooth, complaint) }
  }

  claim every tooth: Tooth {
    every complaint: Complaint {
      if jars(tapped, tooth) and @causes(tooth, complaint) { result.has(complaint) }
    }
  }

  @feel(@troubles().filter(trouble => jars(tapped, trouble.tooth)))
}

// Players can tell a nerve's branches by their names, as red1a is on red1 and on red.
spec fn Mouth.is_on_branch(self, tooth: Tooth, nerve: Nerve) -> Bool {
  @roots[tooth].twig.name.starts_with(nerve.name)
}

// Whether exactly the teeth on this nerve's branches have gone numb, and nothing else has changed.
pub spec fn Mouth.is_numbed_from(self, was: Mouth, nerve: Nerve) -> Bool {
  self == Mouth { ..was, numbed: @numbed }
    and every other: Nerve {
      @numbed.has(other) == (was.numbed.has(other) or other == nerve)
    }
    and every tooth: Tooth {
      @is_numb(tooth) == (was.is_numb(tooth) or @is_on_branch(tooth, nerve))
    }
}

pub fn Mouth.numb(edit self, nerve: Nerve) {
  claim @is_numbed_from(old self, nerve)

  @numbed.push_unique(nerve)
}

// Whether just this nerve has woken, and nothing else has changed.
pub spec fn Mouth.is_woken_from(self, was: Mouth, nerve: Nerve) -> Bool {
  self == Mouth { ..was, numbed: @numbed } and every other: Nerve {
    @numbed.has(other) == (was.numbed.has(other) and other != nerve)
  }
}

pub fn Mouth.wake(edit self, nerve: Nerve) {
  claim @is_woken_from(old self, nerve)

  @numbed.retain(other => other != nerve)
}

pub fn Mouth.wake_all(edit self) { @numbed.clear() }

// A tooth can be treated for a trouble that it doesn't have, but it can only be filled once, and
// only filed down to a stump.
pub fn Mouth.can_treat(self, suspect: Trouble) -> Bool {
  // No earlier mistake rules out treating a real trouble.
  claim if @has(suspect.tooth, suspect.ailment) { result }

  match suspect.ailment {
    :cavity => @enamel[suspect.tooth] != :filled
    :pressure => @bite.can_lower(suspect.tooth)
  }
}

// Whether this tooth has had just the treatment for this ailment, or with none, is unchanged.
pub spec fn Mouth.is_treated_from(self, was: Mouth, tooth: Tooth, treatment: Ailment?) -> Bool {
  height = was.bite.heights[tooth]
  match treatment {
    none => @bite.heights[tooth] == height and @enamel[tooth] == was.enamel[tooth]
    :pressure => @bite.heights[tooth] == height.lower and @enamel[tooth] == was.enamel[tooth]
    :cavity => @bite.heights[tooth] == (height.higher else height) and @enamel[tooth] == :filled
  }
}

// Fills or files a tooth. A filling leaves it a notch taller, if it can go higher.
pub fn Mouth.treat(edit self, suspect: Trouble) {
  require @can_treat(suspect)
  claim if suspect.ailment == :cavity { not @has(suspect.tooth, :cavity) }
  claim @roots == old @roots and @numbed == old @numbed
  claim every tooth: Tooth {
    @is_treated_from(old self, tooth, if tooth == suspect.tooth { suspect.ailment } else { none })
  }

  match suspect.ailment {
    :cavity => {
      @enamel[suspect.tooth] = :filled
      @bite.raise(suspect.tooth)
    }
    :pressure => @bite.lower(suspect.tooth)
  }
}
