// Chooses pairs that share no member, by solving a flow from one party's bench to the other's.
import graph
import ./book { Pair }
import ./house { MemberId }

pub data Candidate { pair: Pair, cost: Int }

const source = 0
const sink = 1

// Returns as many of the pairs as can stand together, and of all such choices the cheapest.
pub fn cheapest_matching(candidates: [Candidate]) -> List<Pair> {
  claim every pair in result { candidates.any(candidate => candidate.pair == pair) }

  var nodes = Map<MemberId, Int>()
  var pair_edges = List<(Int, Int)>(), member_edges = Set<(Int, Int)>()
  for Candidate { pair, .. } in candidates {
    from = node_of(edit nodes, pair.government)
    to = node_of(edit nodes, pair.opposition)
    pair_edges.push((from, to))
    _ = member_edges.add((source, from))
    _ = member_edges.add((to, sink))
  }

  // The candidates' edges come first, so that each has its candidate's index.
  var edges = pair_edges
  for edge in member_edges { edges.push(edge) }
  costs = List.filled_by(edges.size, i => u32(candidates.get(i)?.cost else 0))
  network = graph.Network.from_edges(nodes.size + 2, edges) else panic("an edge has no node")
  flow = network.min_cost_flow(source, sink, List.filled(edges.size, u32(1)), costs, nodes.size)

  var chosen = List<Pair>()
  for i, candidate in candidates {
    if flow.edge_flows[i] > 0 { chosen.push(candidate.pair) }
  }

  chosen
}

fn node_of(edit nodes: Map<MemberId, Int>, id: MemberId) -> Int {
  next = nodes.size + 2
  nodes.get_or_insert(id, next)
}
