import random { Rng }

fn random_equipment(edit rng: Rng) -> Equipment {
  List<Item>.filled_by(7, i => "item{i}").filter(_ => rng.below(2) == 0)
}

test "a search finds what trying each desk in turn would" (seed: u64, count: u8) {
  var rng = random.new(seed)
  desks = List.filled_by(count, _ => random_equipment(edit rng))
  removed = List.filled_by(count, i => i).filter(_ => rng.below(4) == 0)
  var catalog = Catalog(desks)
  for index in removed { catalog.remove(index) }

  for _ in 0..20 {
    needs = random_equipment(edit rng)
    (first, end) = (rng.below(desks.size + 1), rng.below(desks.size + 1))
    start = rng.below(end + 1) * rng.below(2)
    expected = List.filled_by(end, i => i).find_where(i => {
      i >= max(start, first) and not removed.has(i) and needs.all(item => desks[i].has(item))
    })

    expect catalog.find(needs, start, end, i => i >= first) == expected
  }
}
