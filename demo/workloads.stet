// Database jobs to measure, each with its own lists and a stream program.

import random
import streamcpu { Builder, Entry, Memory, Program, StreamRegister }

pub data Workload { name: Text, memory: Memory, program: Program }

// Each list draws its keys from 0..key_count.
pub fn all(key_count: u32) -> List<Workload> {
  [
    join("join, equal sizes", key_count, 0.5),
    join("join, 1 to 1000", key_count, 0.0005),
    merge(key_count),
    ranged_search(key_count),
    triangles(key_count / 100),
    foreign_key_join(key_count / 8),
    many_to_many_join(key_count / 32),
  ]
}

// Makes a list for each density, which is the chance that it holds a key, and opens list n in
// stream n.
fn open_lists(edit code: Builder, key_count: u32, densities: [F64]) -> Memory {
  var rng = random.new(1), memory = Memory()
  for stream, density in densities {
    var entries = List<Entry>()
    for key in 0..key_count {
      if rng.chance(density) {
        entries.push(Entry { key: u32(key), value: i32(rng.below(100)) })
      }
    }

    code.open(StreamRegister(stream), code.register(memory.add(entries)))
  }

  memory
}

fn join(name: Str, key_count: u32, left_density: F64) -> Workload {
  var code = Builder()
  memory = open_lists(edit code, key_count, [left_density, 0.5])
  code.intersect(2, 0, 1, :multiply)
  code.emit_all(2)
  Workload { name, memory, program: code.finish() }
}

fn merge(key_count: u32) -> Workload {
  var code = Builder()
  memory = open_lists(edit code, key_count, [0.5, 0.5])
  code.merge(2, 0, 1, :add)
  code.emit_all(2)
  Workload { name: "merge", memory, program: code.finish() }
}

// Finds the keys in the upper half that match (a OR b) AND c.
fn ranged_search(key_count: u32) -> Workload {
  var code = Builder()
  memory = open_lists(edit code, key_count, [0.2, 0.3, 0.02])
  code.merge(3, 0, 1, :add)
  code.intersect(4, 3, 2, :add)
  code.skip(4, code.register(key_count / 2))
  code.emit_all(4)
  Workload { name: "(a or b) and c", memory, program: code.finish() }
}

// Makes up to eight rows for each customer, and opens them as a repeating list.
fn open_rows_of_customers(
  edit code: Builder,
  edit memory: Memory,
  edit rng: random.Rng,
  stream: StreamRegister,
  customer_count: u32,
) {
  var entries = List<Entry>()
  for key in 0..customer_count {
    for _ in 0..rng.between(0, 8) {
      entries.push(Entry { key: u32(key), value: i32(rng.below(100)) })
    }
  }

  code.open_repeating(stream, code.register(memory.add_repeating(entries)))
}

// Joins customers with their orders.
fn foreign_key_join(customer_count: u32) -> Workload {
  var rng = random.new(2), code = Builder()
  var memory = open_lists(edit code, customer_count, [1.0])
  open_rows_of_customers(edit code, edit memory, edit rng, 1, customer_count)
  code.intersect(2, 0, 1, :multiply)
  code.emit_all(2)
  Workload { name: "join, foreign key", memory, program: code.finish() }
}

// Pairs each of a customer's orders with each of their payments.
fn many_to_many_join(customer_count: u32) -> Workload {
  var rng = random.new(2), memory = Memory(), code = Builder()
  open_rows_of_customers(edit code, edit memory, edit rng, 0, customer_count)
  open_rows_of_customers(edit code, edit memory, edit rng, 1, customer_count)
  code.intersect(2, 0, 1, :subtract)
  code.emit_all(2)
  Workload { name: "join, both repeat", memory, program: code.finish() }
}

// Makes a graph in which each node is linked to about half of the next 32.
fn triangles(node_count: u32) -> Workload {
  var rng = random.new(1), memory = Memory()
  for node in 0..node_count {
    var neighbors = List<Entry>()
    for other in node + 1..min(node + 33, node_count) {
      if rng.chance(0.5) { neighbors.push(Entry { key: u32(other), value: 1 }) }
    }

    _ = memory.add(neighbors)
  }

  Workload { name: "count triangles", memory, program: count_triangles(node_count) }
}

// List n holds node n's higher neighbors, each with the value 1. This emits each node with the
// count of triangles in which it's the lowest corner.
fn count_triangles(node_count: Int) -> Program {
  var code = Builder()
  (node, second, third) = (code.register(), code.register(), code.register())
  (value, count) = (code.register(), code.register())
  (edge_done, node_done, done) = (code.label(), code.label(), code.label())

  next_node = code.here()
  code.branch(node, :equal, code.register(node_count), done)
  code.move(count, code.register(0))
  code.open(0, node)

  next_edge = code.here()
  code.pull(second, value, 0, node_done)
  code.open(1, node)
  code.open(2, second)
  code.intersect(3, 1, 2, :left)

  next_triangle = code.here()
  code.pull(third, value, 3, edge_done)
  code.compute(count, :add, count, value)
  code.jump(next_triangle)

  code.place(edge_done)
  code.close(3)
  code.jump(next_edge)

  code.place(node_done)
  code.emit(node, count)
  code.compute(node, :add, node, code.register(1))
  code.jump(next_node)

  code.place(done)
  code.finish()
}
