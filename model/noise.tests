test "the cutoff leaves ordinary draws alone" {
  var cut = random.new(1), whole = random.new(1)
  for _ in 0..100_000 { expect normal(edit cut) == whole.normal() }
}

test "each part of the model has random numbers of its own" (seed: u64) {
  firsts = Source.all.map(source => {
    var rng = source.stream(seed)
    rng.next()
  })

  expect Set.of(firsts).size == Source.all.size
}
