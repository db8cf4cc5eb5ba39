fn mouth_from(seed: Int, grade: Grade) -> Mouth {
  var rng = random.new(seed)
  next_patient(edit rng, grade).mouth
}

test "each tooth's pain is felt in a different tooth on the same trunk" (seed: Int) {
  roots = mouth_from(seed, :mild).roots
  for tooth, root in roots {
    expect root.felt_at != tooth
    expect roots.count(other => other.felt_at == root.felt_at) == 1
    expect trunks()
      .any(trunk => trunk.carries(root.twig) and trunk.carries(roots[root.felt_at].twig))
  }
}

test "a twig and a row are enough to single out a tooth" (seed: Int) {
  roots = mouth_from(seed, :mild).roots
  for row in roots.chunks(8) { expect Set.of(row.map(root => root.twig)).size == 8 }
}

test "a patient's proud teeth only start to hurt when the high one is filed" (seed: Int) {
  for grade in Grade.all {
    var mouth = mouth_from(seed, grade)
    expect mouth.complaints().size == grade.cavities + 1
    mouth.bite.lower(mouth.bite.heights.find(:high) else panic("no high tooth"))
    expect mouth.complaints().size == grade.cavities + 1 + grade.proud_teeth
  }
}

expect Patient { name: "Roxana the Peevish", mouth: mouth_from(0, :mild) }.first_name() == "Roxana"

expect [0, 1, 2, 3, 4].map(cures => practice_grade(cures)) == [:mild, :moderate, :bad, :dire, :dire]
