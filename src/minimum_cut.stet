// Chooses how to find a minimum cut. Both methods put the same nodes on each side.

import ./cut { Cut }
import ./part { Part }
import ./peel
import ./push_relabel
import ./whole { Whole }

// Peels the part if it can be peeled, which takes linear time. If peeling gets stuck, push-relabel
// starts afresh, since starting from what peeling has gathered can make it far slower.
pub fn minimum_cut(take surpluses: List<Whole>, part: Part) -> Cut {
  plan = peel.plan(part) else return push_relabel.cut(surpluses, part.edges)
  plan.cut(surpluses)
}
