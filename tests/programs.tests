import streamcpu { Builder, Entry, Memory, Row, Run, StreamRegister, Trap, Trapped }
import ./model { Family, Scenario }
import ./runs { reports_of, versions_of }

test "random programs and both of their translations give the model's answers and traps" {
  scenario = Scenario(each(Family.all), u64(each(0..3000)))
  expected = scenario.expected()
  for version in versions_of(scenario.program()) {
    expect scenario.run(version).outcome() == expected
  }
}

fn sample_of(family: Family) -> List<Scenario> {
  List.filled_by(500, seed => Scenario(family, u64(seed)))
}

test "random programs often nest deeply, and finish with several rows" {
  (family, rows, programs) =
    each((Family.unique, 3, 100), (Family.repeating, 20, 100), (Family.parts, 20, 50))
  scenarios = sample_of(family)
  expect scenarios.count(scenario => scenario.largest_stream() >= 7) > 50
  outcomes = scenarios.map(scenario => scenario.expected())
  expect outcomes.count(outcome => outcome.trap is none and outcome.answers.size > rows) > programs
}

test "random programs on lists that repeat often connect a junction in the middle of a key" {
  (family, programs) = each((Family.repeating, 25), (Family.parts, 10))
  expect sample_of(family).count(scenario => scenario.connects_in_mid_key()) > programs
}

fn traps_in(family: Family) -> List<Trap> {
  sample_of(family).filter_map(scenario => scenario.expected().trap)
}

test "random programs reach each trap of a stream" {
  traps = traps_in(:unique)
  expect traps.any(trap => trap is :feeds_itself(_)) and traps.any(trap => trap is :in_use(_))
  expect traps.any(trap => trap is :not_open(_)) and traps.any(trap => trap is :no_such_list(_))
  expect traps.has(:overflow)

  with_repeats = traps_in(:repeating)
  expect with_repeats.any(trap => trap is :repeating_list(_)) and with_repeats.has(:overflow)
}

// A stream searches for an intersection's rows before they're needed, and so tests other keys.
test "with no intersection, galloping scalar code fetches exactly as many bytes as the streams do" {
  scenario = Scenario(:unique, u64(each(0..500))).with_merges_only()
  if scenario.expected().trap is not none { return }
  costs = streamcpu.compare(scenario.program(), scenario.memory(), scenario.hardware)
  expect costs.galloping.bytes_fetched == costs.streams.bytes_fetched
}

test "on one intersection that's read to its end, galloping fetches as many bytes as the streams" {
  scenario = Scenario(:unique, u64(each(0..500)))
  var code = Builder()
  for list in 0..3 { code.open(StreamRegister(list), code.register(list)) }
  code.merge(3, 0, 1, :add)
  (left, right): (StreamRegister, StreamRegister) = each((2, 3), (3, 2))
  code.intersect(4, left, right, :add)
  code.emit_all(4)
  costs = streamcpu.compare(code.finish(), scenario.memory(), scenario.hardware)
  expect costs.galloping.bytes_fetched == costs.streams.bytes_fetched
}

// The trap of the first of a comparison's three programs to trap when each is run alone.
fn first_trap(scenario: Scenario) -> (Run, Trapped)? {
  for index, version in versions_of(scenario.program()) {
    if scenario.run(version).trapped is some(trapped) { return (Run.all[index], trapped) }
  }

  none
}

test "a comparison's trap is that of its first run to trap, and names it in its value and text" {
  var named = Set<Run>()
  for seed in 0..300 {
    var scenario = Scenario(:unique, u64(seed))

    // Each limit is one short of what some run needs, so that any of them can be the first to trap.
    if scenario.expected().trap is none {
      costs = streamcpu.compare(scenario.program(), scenario.memory())
      report = reports_of(costs)[seed % 3]
      scenario.hardware.instruction_limit = Size(report.instructions - 1)
    }

    (run, alone) = first_trap(scenario) else panic("no run traps")
    expect alone.run is none
    expect alone.text() == "instruction {alone.address} trapped: {alone.cause.text()}"
    _ = streamcpu.compare(
      scenario.program(),
      scenario.memory(),
      scenario.hardware,
    ) catch Trapped(trapped) {
      expect trapped == Trapped { ..alone, run }
      expect trapped.text() == "in the {run.name} run, {alone.text()}"
      named.add(run)
      continue
    }

    panic("it didn't trap")
  }

  expect named.size == 3
}

test "a small join costs what it does when worked by hand" {
  var memory = Memory(), code = Builder()
  left = memory.add([Entry { key: 1, value: 10 }, Entry { key: 4, value: 40 }])
  right = memory.add([Entry { key: 4, value: 2 }])
  code.open(0, code.register(left))
  code.open(1, code.register(right))
  code.intersect(2, 0, 1, :multiply)
  code.emit_all(2)
  report = streamcpu.run(code.finish(), memory)
  expect report.answers == [Row { key: 4, value: 80 }]

  // There are three keys and two ends to test, and three comparisons of heads.
  (instructions, comparisons, stalls, last_pull) = (8, 5 + 3, (2 + 40) + (1 + 40), 12)
  expect report.cycles == instructions + comparisons + stalls + last_pull
  expect report.bytes_fetched == 24
}
