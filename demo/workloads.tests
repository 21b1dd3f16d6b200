test "the triangle program agrees with trying every three nodes" (seed: u64) {
  var rng = random.new(seed), memory = Memory()
  nodes = List.filled_by(12, n => n)
  higher = nodes.map(node => nodes.filter(other => other > node and rng.chance(0.6)))
  for neighbors in higher {
    _ = memory.add(neighbors.map(key => Entry { key: u32(key), value: 1 }))
  }

  expected = nodes.map(a => higher[a].sum(b => higher[b].count(c => higher[a].has(c))))
  costs = streamcpu.compare(count_triangles(12), memory)
  for report in [costs.streams, costs.scalar, costs.galloping] {
    expect report.answers.map(row => row.value) == expected
  }
}
