// What a minimum cut is: a way to split a graph into an upper side and a lower side.
//
// Each node has a surplus, which may be negative. Any amount may flow along an edge, and flow that
// was sent may be taken back. Once no surplus can reach a shortage, the nodes that can't reach one
// are the upper side. No edge leaves that side, and no other such set has a larger total surplus.

import ./whole { Whole }

pub data Cut {
  is_upper: List<Bool>,
  // What each edge carries. If the surpluses add up to 0 and every node is on the upper side, then
  // each node sends out exactly its surplus more than it takes in.
  flows: List<Whole>,
}
