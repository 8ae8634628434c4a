// Shorthands for the tests that use the package as a caller does.

import ./model { Sample }
import ./weakcut { Cut, CutTree }

pub fn tree_of(given: Sample) -> CutTree { CutTree.new(given.node_count, given.edges) }

// The same cut, as seen from its other side.
pub fn reversed(cut: Cut) -> Cut {
  Cut { ..cut, side: cut.side.map(is_inside => not is_inside) }
}
