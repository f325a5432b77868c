// Chooses pairs that share no member, by solving a flow from one member of each to the other.
import graph
import ./house { MemberId }
import ./pairings { Pair }

pub data Candidate { pair: Pair, cost: Int }

// No more than `limit` of the `rationed` members may be paired. They're all in `lobby`, which has
// one member of each candidate.
pub data Quota { lobby: Set<MemberId>, rationed: Set<MemberId>, limit: Int }

const source = 0
const sink = 1

// The rationed members reach the sink only through this node.
const gate = 2
const first_member = 3

// Returns as many of the pairs as can stand together, and of all such choices the cheapest.
pub fn cheapest_matching(candidates: [Candidate], quota: Quota?) -> List<Pair> {
  claim every pair in result { candidates.any(candidate => candidate.pair == pair) }

  var nodes = Map<MemberId, Int>()
  var pair_edges = List<(Int, Int)>(), member_edges = Set<(Int, Int)>()
  for Candidate { pair, .. } in candidates {
    // The quota's lobby has to be on the sink's side, whichever party its member is in.
    is_turned = quota?.lobby.has(pair.government) else false
    last = if is_turned { pair.government } else { pair.opposition }
    is_rationed = quota?.rationed.has(last) else false
    from = node_of(edit nodes, pair.other_than(last))
    to = node_of(edit nodes, last)
    pair_edges.push((from, to))
    _ = member_edges.add((source, from))
    _ = member_edges.add((to, if is_rationed { gate } else { sink }))
  }

  // The candidates' edges come first, so that each has its candidate's index.
  var edges = pair_edges
  for edge in member_edges { edges.push(edge) }
  var capacities = List.filled(edges.size, u32(1))
  if quota is some(Quota { limit, .. }) {
    edges.push((gate, sink))
    capacities.push(u32(limit))
  }

  costs = List.filled_by(edges.size, i => u32(candidates.get(i)?.cost else 0))
  network =
    graph.Network.from_edges(first_member + nodes.size, edges) else panic("an edge has no node")
  flow = network.min_cost_flow(source, sink, capacities, costs, nodes.size)

  var chosen = List<Pair>()
  for i, candidate in candidates {
    if flow.edge_flows[i] > 0 { chosen.push(candidate.pair) }
  }

  chosen
}

fn node_of(edit nodes: Map<MemberId, Int>, id: MemberId) -> Int {
  next = first_member + nodes.size
  nodes.get_or_insert(id, next)
}
