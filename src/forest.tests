import graph
import random
import /tests/model { Model }
import /tests/problems

// Whole numbers, so that the graph library's answer is exact.
fn drawn(edit rng: random.Rng) -> (Problem, Network) {
  (width, height) = (rng.between(1, 9), rng.between(2, 9))
  node_count = width * height
  var model = Model { readings: List.filled(node_count, some(0.0)), links: [] }
  for node in 1..node_count {
    for other in [node - 1, node - width, rng.below(5 * node)] {
      if 0 <= other < node { model.links.push((node, other, F64(rng.between(1, 4)))) }
    }
  }

  var surpluses = List<F64>()
  share = rng.float()
  for _ in 0..node_count {
    surpluses.push(if rng.chance(share) { F64(rng.between(-9, 9)) } else { 0.0 })
  }

  flows = List.filled(model.links.size, 0.0)
  (problems.of_model(model), Network { strength: 1.0, flows, surpluses })
}

fn whole(number: F64) -> u32 { u32(number.abs().to_int() else panic("it's small")) }

// The most surplus that can be moved among these nodes.
fn most_movable(problem: Problem, surpluses: [F64], nodes: [u32]) -> Int {
  (source, sink) = (surpluses.size, surpluses.size + 1)
  var arcs = List<(Int, Int, u32)>()
  for edge in problem.edges {
    if nodes.has(edge.from) and nodes.has(edge.to) {
      arcs.push((edge.from, edge.to, whole(edge.weight)))
      arcs.push((edge.to, edge.from, whole(edge.weight)))
    }
  }

  for node, surplus in surpluses {
    arcs.push(
      if surplus > 0.0 { (source, node, whole(surplus)) } else { (node, sink, whole(surplus)) }
    )
  }

  library =
    graph.Network.from_edges(sink + 1, arcs.map(arc => (arc.0, arc.1))) else panic("a bad link")
  library.max_flow(source, sink, arcs.map(arc => arc.2)).total
}

test "it moves as much as the graph library does, and returns the cut that stops the rest" (
  seed: u32,
) {
  var rng = random.new(seed), nodes = List<u32>()
  (problem, start) = drawn(edit rng)
  for node in problem.nodes() {
    if rng.chance(0.9) { nodes.push(node) }
  }

  incidence = Incidence(problem)
  var network = copy start, forest = Forest(problem.node_count())
  cut = forest.cut(problem, incidence, edit network, nodes, 100_000) else panic("it gave up")
  moved = start.surpluses.sum(surplus => max(surplus, 0.0))
    - network.surpluses.sum(surplus => max(surplus, 0.0))
  expect moved == F64(most_movable(problem, start.surpluses, nodes))
  for node, surplus in network.surpluses {
    expect surplus == start.surpluses[node] - incidence.outflow(node, network.flows)
  }

  expect (cut.upper + cut.lower).sorted() == nodes
  expect cut.upper.all(node => network.surpluses[node] >= 0.0)
  expect cut.lower.all(node => network.surpluses[node] <= 0.0)
  for at, edge in problem.edges {
    flow = network.flows[at]
    expect flow.abs() <= edge.weight
    if not (nodes.has(edge.from) and nodes.has(edge.to)) { expect flow == 0.0 }
    if cut.upper.has(edge.from) and cut.lower.has(edge.to) { expect flow == edge.weight }
    if cut.lower.has(edge.from) and cut.upper.has(edge.to) { expect flow == -edge.weight }
  }
}

test "it gives up at its limit" {
  problem = problems.chain(List.filled(100, some(0.0)))
  var network = Network {
    strength: 1.0,
    flows: List.filled(99, 0.0),
    surpluses: List.filled(100, 0.0),
  }

  (network.surpluses[0], network.surpluses[99]) = (1.0, -1.0)
  var forest = Forest(100)
  expect forest.cut(problem, Incidence(problem), edit network, problem.nodes(), 150) is none
}
