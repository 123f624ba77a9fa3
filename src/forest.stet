// Moves as much surplus as can get through, one path at a time (Boykov and Kolmogorov's method).
//
// A tree grows from each node that has a surplus or is short, along edges with room. Where trees of
// the two kinds meet, flow is sent from root to root. That fills some edges, and the nodes behind
// those look for new parents. The rest of each tree is kept, so unknown nodes, which have nothing
// of their own to send, are crossed far fewer times than by sweeps.

import ./incidence { End, Incidence }
import ./network { Network }
import ./problem { Problem }

// The kind of tree that a node is in. A loose node is in none, and one that's outside can't be.
type Side = giving | taking | loose | outside

// Flow leaves a giving tree's root, and enters a taking tree's.
inline fn Side.sign(self) -> F64 {
  if self == :giving { 1.0 } else { -1.0 }
}

// The way from a node to a neighbor: the first one's own end of their edge, and the neighbor.
data Hop { end: End, node: u32 }

// An orphan has lost its parent.
type Parent = root | orphan | by(Hop)

// What the forest knows of one node.
data Member {
  side: Side = :outside,
  parent: Parent = :orphan,
  is_growing: Bool = false,
  // How many edges it was from its root, after this many paths had been sent.
  depth: u32 = 0,
  seen_at: Int = 0,
}

pub type Forest {
  members: List<Member>,
  // The nodes whose trees may be able to grow from them.
  growing: Deque<u32> = Deque(),
  orphans: Deque<u32> = Deque(),
  path_count: Int = 0,
  // How many times it has visited a node.
  pub readonly work: Int = 0,
}

pub fn Forest.new(node_count: Size) -> Forest {
  Forest { members: List.filled(node_count, Member {}) }
}

// The nodes that what's left of the surplus can still reach, and the others.
pub data Cut { upper: List<u32>, lower: List<u32> }

// Moves surplus among these nodes, and changes no flow that leads outside them. Returns none if its
// work so far passes the limit, and then it can't be used again.
pub fn Forest.cut(
  edit self,
  problem: Problem,
  incidence: Incidence,
  edit network: Network,
  nodes: [u32],
  work_limit: Int,
) -> Cut? {
  for node in nodes {
    surplus = network.surpluses[node]
    @members[node] = Member { side: :loose }
    if surplus != 0.0 {
      @members[node] = Member { side: if surplus > 0.0 { :giving } else { :taking }, parent: :root }
      @wake(node)
    }
  }

  @work += nodes.size
  for _ in 0..work_limit {
    if @work > work_limit { break }
    @work += 1
    if @orphans.pop_front() is some(orphan) {
      @rehome(problem, incidence, network, orphan)
    } else if @growing.first() is some(node) {
      if @grow(problem, incidence, network, node) is some(bridge) {
        @send_across(problem, edit network, node, bridge)
      } else {
        @members[node].is_growing = false
        _ = @growing.pop_front()
      }
    } else {
      upper = nodes.filter(node => @members[node].side == :giving)
      lower = nodes.filter(node => @members[node].side != :giving)
      for node in nodes { @members[node] = Member {} }
      return Cut { upper, lower }
    }
  }

  none
}

fn Forest.wake(edit self, node: u32) {
  if not replace(edit @members[node].is_growing, true) { @growing.push_back(node) }
}

// Takes the node's loose neighbors into its tree, unless it first meets a tree of the other kind.
fn Forest.grow(
  edit self,
  problem: Problem,
  incidence: Incidence,
  network: Network,
  node: u32,
) -> Hop? {
  Member { side, depth, seen_at, .. } = @members[node]
  if side == :loose { return none }
  for end in incidence.ends_at(node) {
    neighbor = end.neighbor(problem, node)
    other = @members[neighbor]
    if other.side == :outside or not network.room(problem, end, side.sign()) > 0.0 { continue }
    if other.side != :loose and other.side != side { return Hop { end, node: neighbor } }

    // A neighbor that's known to be further from its root is taken too, to keep the paths short.
    // It can't be an ancestor, since each was seen later than this node or is nearer the root.
    if other.side == :loose or (other.seen_at <= seen_at and other.depth > depth + 1) {
      parent = Parent.by(Hop { end: end.opposite(), node })
      @members[neighbor] = Member { ..other, side, parent, depth: depth + 1, seen_at }
      if other.side == :loose { @wake(neighbor) }
    }
  }

  none
}

// Sends all that fits between the node's root and the root of the node across the bridge.
fn Forest.send_across(edit self, problem: Problem, edit network: Network, node: u32, bridge: Hop) {
  sign = @members[node].side.sign()
  load = min(
    network.room(problem, bridge.end, sign),
    min(@room_to_root(problem, network, node), @room_to_root(problem, network, bridge.node)),
  )

  network.send(problem, bridge.end, sign, load)
  @send_to_root(problem, edit network, node, load)
  @send_to_root(problem, edit network, bridge.node, load)
  @path_count += 1
}

fn Forest.room_to_root(self, problem: Problem, network: Network, start: u32) -> F64 {
  sign = @members[start].side.sign()
  var node = start, room = F64.infinity()
  for _ in 0..@members.size {
    :by(hop) = @members[node].parent else break
    room = min(room, network.room(problem, hop.end, -sign))
    node = hop.node
  }

  min(room, sign * network.surpluses[node])
}

// Orphans each node whose edge this fills, and the root if it has nothing left.
fn Forest.send_to_root(edit self, problem: Problem, edit network: Network, start: u32, load: F64) {
  sign = @members[start].side.sign()
  var node = start
  for _ in 0..@members.size {
    :by(hop) = @members[node].parent else break
    network.send(problem, hop.end, -sign, load)
    if not network.room(problem, hop.end, -sign) > 0.0 { @cut_off(node) }
    node = hop.node
    @work += 1
  }

  network.surpluses[node] -= sign * load
  if network.surpluses[node] == 0.0 { @cut_off(node) }
}

// Those nearest the root go first, since the others may find a way through them.
fn Forest.cut_off(edit self, node: u32) {
  @members[node].parent = :orphan
  @orphans.push_front(node)
}

// Gives an orphan the neighbor that's nearest to a root, or else sets it loose.
fn Forest.rehome(edit self, problem: Problem, incidence: Incidence, network: Network, node: u32) {
  side = @members[node].side
  for end in incidence.ends_at(node) {
    neighbor = end.neighbor(problem, node)
    if @members[neighbor].side != side or not network.room(problem, end, -side.sign()) > 0.0 {
      continue
    }

    depth = @depth_of(neighbor) else continue
    edit member = @members[node]
    if member.parent is :orphan or depth + 1 < member.depth {
      parent = Parent.by(Hop { end, node: neighbor })
      member = Member { ..member, parent, depth: depth + 1, seen_at: @path_count }
    }
  }

  if @members[node].parent is not :orphan { return }
  @members[node].side = :loose
  for end in incidence.ends_at(node) {
    neighbor = end.neighbor(problem, node)
    if @members[neighbor].side != side { continue }
    if network.room(problem, end, -side.sign()) > 0.0 { @wake(neighbor) }
    if @members[neighbor].parent is :by(hop) and hop.node == node {
      @members[neighbor].parent = :orphan
      @orphans.push_back(neighbor)
    }
  }
}

// Returns none if the node's way to its root passes an orphan. Otherwise it notes the depths along
// that way, so that it isn't followed again before the next path is sent.
fn Forest.depth_of(edit self, start: u32) -> u32? {
  var node = start, climbed: u32 = 0
  for _ in 0..@members.size {
    @work += 1
    if @members[node].seen_at == @path_count { break }
    match @members[node].parent {
      :orphan => return none
      :root => break
      :by(hop) => (node, climbed) = (hop.node, climbed + 1)
    }
  }

  depth = @members[node].depth + climbed
  node = start
  for step in 0..=climbed {
    edit member = @members[node]
    (member.depth, member.seen_at) = (depth - step, @path_count)
    if member.parent is :by(hop) { node = hop.node }
  }

  depth
}
