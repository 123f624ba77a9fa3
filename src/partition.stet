// Divides nodes into connected groups. Both the parts of a graph and its flat regions are found
// this way.

import graph { UnionFind }
import ./link { Link }

// Nodes are numbered in 32 bits, to keep the solver's tables small.
pub const max_nodes = 1 << 32

pub type Partition {
  pub readonly group_of: List<Size>,
  // The groups are in the order of their first nodes, and each lists its nodes in order.
  pub readonly groups: List<List<Size>>,
}
  claim lists_each_node_once(@group_of, @groups)

// Puts two nodes in the same group if a path of links connects them. It ignores the links' weights.
pub fn Partition.new(node_count: Size, links: [Link]) -> Partition {
  require node_count <= max_nodes
  require every link in links { 0 <= link.from < node_count and 0 <= link.to < node_count }

  claim result.group_of.size == node_count
  claim every link in links { result.group_of[link.from] == result.group_of[link.to] }
  claim has_connected_groups(result.group_of, links)

  number_groups(first_nodes(node_count, links))
}

// Takes groups that were found before.
pub fn Partition.of_groups(take group_of: List<Size>, take groups: List<List<Size>>) -> Partition {
  proved require lists_each_node_once(group_of, groups)

  Partition { group_of, groups }
}

// Takes an item for each node, and groups the nodes that links of positive weight connect without a
// change of item.
pub fn Partition.of_equal<T: Equal + Copy>(items: [T], links: [Link]) -> Partition {
  proved require every item in items { item == item }

  spec flat = links.filter(link => link.weight > 0.0 and items.get(link.from) == items.get(link.to))

  claim result.group_of.size == items.size
  claim every link in flat {
    result.group_of.get(link.from) == result.group_of.get(link.to)
  }

  claim has_connected_groups(result.group_of, flat)
  claim every a in 0..items.size {
    every b in 0..items.size {
      if result.group_of[a] == result.group_of[b] { items[a] == items[b] }
    }
  }

  flat_links = links.filter(link => link.weight > 0.0 and items[link.from] == items[link.to])
  flats = Partition(items.size, flat_links)
  proof groups_are_flat(flats.group_of, flat_links, items)
  flats
}

// If the links that connect a group never change the item, all of its nodes have the same one.
pub proof fn groups_are_flat<T: Equal + Exact>(group_of: [Size], flat_links: [Link], items: [T]) {
  require items.size == group_of.size, items.size <= 1 << 32
  require has_connected_groups(group_of, flat_links), every item in items { item == item }
  require every link in flat_links {
    0 <= link.from < items.size and 0 <= link.to < items.size and items[link.from] == items[link.to]
  }

  claim every a in 0..items.size {
    every b in 0..items.size {
      if group_of[a] == group_of[b] { items[a] == items[b] }
    }
  } by {
    group_is_flat(group_of, flat_links, items, a)
  }
}

// No flat link runs between the nodes that have this node's item and those that don't.
proof fn group_is_flat<T: Equal + Exact>(
  group_of: [Size],
  flat_links: [Link],
  items: [T],
  node: Int,
) {
  require 0 <= node < items.size, items.size == group_of.size, items.size <= 1 << 32
  require items[node] == items[node], has_connected_groups(group_of, flat_links)
  require every link in flat_links {
    0 <= link.from < items.size and 0 <= link.to < items.size and items[link.from] == items[link.to]
  }

  claim every other in 0..items.size {
    if group_of[other] == group_of[node] { items[other] == items[node] }
  }

  side = items.map(item => item == items[node])
  prove cuts_no_link(side, flat_links)
}

// Returns the lowest node that each node is connected to.
fn first_nodes(node_count: Size, links: [Link]) -> List<Size> {
  proved require node_count <= max_nodes
  proved require every link in links { 0 <= link.from < node_count and 0 <= link.to < node_count }

  claim result.size == node_count
  claim every node, first in result { first <= node and result[first] == first }
  claim every link in links { result[link.from] == result[link.to] }
  claim has_connected_groups(result, links)

  var sets = UnionFind.new()
  for at, link in links {
    invariant every done in links[..at] {
      sets.smallest_in_set(done.from) == sets.smallest_in_set(done.to)
    }

    invariant every side: List<Bool> {
      if side.size == node_count and cuts_no_link(side, links) {
        every node in 0..node_count { side[node] == side[sets.smallest_in_set(node)] }
      }
    }

    _ = sets.union(link.from, link.to)
  }

  sets.labels(node_count)
}

fn number_groups(first_of: [Size]) -> Partition {
  proved require every node, first in first_of { first <= node and first_of[first] == first }

  claim result.group_of.size == first_of.size
  claim every a in 0..first_of.size {
    every b in 0..first_of.size {
      (result.group_of[a] == result.group_of[b]) == (first_of[a] == first_of[b])
    }
  }

  var group_of = List<Size>(), groups = List<List<Size>>()
  for node, first in first_of {
    invariant group_of.size == node and lists_each_node_once(group_of, groups)

    if first == node {
      group_of.push(groups.size)
      groups.push([node])
    } else {
      group = group_of[first]
      group_of.push(group)
      groups[group].push(node)
    }
  }

  Partition { group_of, groups }
}

// Each node is listed in its own group and in no other, just once, and no group is empty. The
// groups are in the order of their first nodes.
pub spec fn lists_each_node_once(group_of: [Size], groups: [List<Size>]) -> Bool {
  (every node, group in group_of { group < groups.size and groups[group].has(node) })
    and (every group, nodes in groups {
      nodes.size > 0
        and (every node in nodes { node < group_of.size and group_of[node] == group })
        and every at in 1..nodes.size { nodes[at - 1] < nodes[at] }
    })
    and every group in 1..groups.size { groups[group - 1][0] < groups[group][0] }
}

// However the nodes are put on two sides, a group can't be split without cutting a link.
pub spec fn has_connected_groups(group_of: [Size], links: [Link]) -> Bool {
  every side: List<Bool> {
    if side.size == group_of.size and cuts_no_link(side, links) {
      every a in 0..side.size {
        every b in 0..side.size {
          if group_of[a] == group_of[b] { side[a] == side[b] }
        }
      }
    }
  }
}

pub spec fn cuts_no_link(side: [Bool], links: [Link]) -> Bool {
  every link in links { side.get(link.from) == side.get(link.to) }
}
