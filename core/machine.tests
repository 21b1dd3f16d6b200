import ./program { Builder, Condition }

fn run_on_one_list(code: Builder, hardware: Hardware = Hardware {}) -> Report {
  var memory = Memory()
  _ = memory.add([Entry { key: 3, value: -30 }, Entry { key: 5, value: 50 }])
  run(code.finish(), memory, hardware)
}

fn load_one(list: Int, index: Int) -> Builder {
  var code = Builder()
  (base, key, value) = (code.base(), code.register(), code.register())
  code.attach(base, code.register(list), code.register())
  code.load_key(key, base, code.register(index))
  code.load_value(value, base, code.register(index))
  code.emit(key, value)
  code
}

test "a load pays for its instruction, its turn on the port and the latency" {
  expect run_on_one_list(load_one(0, 0)) == Report {
    answers: [Row { key: 3, value: -30 }],
    cycles: 5 + 2 + 40,
    bytes_fetched: 16,
    instructions: 5,
    mispredictions: 0,
    stall_cycles: 42,
    queue_cycles: 0,
  }
}

test "a load outside its list traps without fetching anything" {
  index = each(-1, 2, Int.max_value())
  _ = run_on_one_list(load_one(0, index)) catch Trapped(trapped) {
    expect trapped.cause == :outside_list(index) and trapped.address == 1
    expect trapped.so_far.bytes_fetched == 0
    return
  }

  panic("it didn't trap")
}

test "a load needs a list" {
  expect run_on_one_list(load_one(each(-1, 1), 0)) fails Trapped { cause: :no_such_list(_), .. }
  var code = Builder()
  code.load_key(code.register(), code.base(), code.register())
  expect run_on_one_list(code) fails Trapped { cause: :not_attached, .. }
}

test "a loop's branch is mispredicted on its first pass and its last" {
  var code = Builder()
  count = code.register()
  again = code.here()
  code.compute(count, :add, count, code.register(1))
  code.branch(count, :less, code.register(100), again)
  report = run_on_one_list(code, Hardware { mispredict_cycles: 7 })
  expect (report.instructions, report.mispredictions, report.cycles) == (201, 2, 201 + 2 * 7)
}

test "arithmetic that overflows traps" {
  var code = Builder()
  huge = code.register(1 << 62)
  code.compute(huge, :add, huge, huge)
  expect run_on_one_list(code) fails Trapped { cause: :overflow, address: 0, .. }
}

test "an instruction limit stops an endless program" {
  var code = Builder()
  code.jump(code.here())
  expect run_on_one_list(code, Hardware { instruction_limit: 50 }) fails Trapped {
    cause: :instruction_limit,
    so_far: Report { instructions: 50, .. },
    ..,
  }
}

test "each label has to be placed once" {
  var code = Builder()
  label = code.label()
  expect code.finish() fails :never_placed(0)
  code.place(label)
  code.place(label)
  expect code.finish() fails :placed_twice(0)
}

expect Condition.all.map(condition => [1, 2, 3].filter(left => condition.holds(left, 2)))
  == [[2], [1, 3], [1], [1, 2], [3], [2, 3]]
