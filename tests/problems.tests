// Builds problems for the tests of the package's inner modules.

import /src/problem { Edge, Problem }
import ./model { Model }

pub fn of_model(model: Model) -> Problem {
  edges = model.links.map(((from, to, weight)) => Edge { from: u32(from), to: u32(to), weight })
  Problem(model.readings, edges) else panic("the model has no observed node")
}

pub fn chain(readings: [F64?]) -> Problem {
  of_model(Model { readings, links: List.filled_by(readings.size - 1, at => (at, at + 1, 1.0)) })
}
