// Finds the companies that hold one another, directly or through others.
part rules/circles, lemmas/circles

import graph { Graph }
import ./party { Party, PartyId }

pub fn find_circles(parties: [Party]) -> List<List<PartyId>> {
  claim has_all_circles(result, parties)

  groups = holders_graph(parties).strongly_connected_components().labels
  var circles = Map<u32, List<PartyId>>()
  for id, party in parties {
    invariant every done in 0..id { is_grouped(circles, groups, done, parties[done]) }

    holders = party.holders()

    // The library's groups aren't proved, so this checks that no circle can pass through two.
    if holders.any(holder => groups[holder] > groups[id]) {
      panic("a holder's group doesn't come after its company's")
    }

    if holders.any(holder => groups[holder] == groups[id]) {
      circles.get_or_insert(groups[id], []).push(id)
    }
  }

  proof every_circle_is_in_a_group(circles, groups, parties)
  circles.values()
}

// Each party has an edge to those that may hold some of it.
pub fn holders_graph(parties: [Party]) -> Graph {
  Graph.of(parties, (edges, party) => edges.add_all(party.holders()))
}
