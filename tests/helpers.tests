import isotonic { Edge, Fit, Node }

pub fn unweighted(values: [Int]) -> List<Node> { values.map(value => Node { value }) }

pub fn weighted(pairs: [(Int, Int)]) -> List<Node> {
  pairs.map(((value, weight)) => Node { value, weight })
}

pub fn arrows(pairs: [(Int, Int)]) -> List<Edge> { pairs.map(((from, to)) => Edge { from, to }) }

pub fn chain(node_count: Int) -> List<Edge> {
  List.filled_by(node_count - 1, from => Edge { from, to: from + 1 })
}

pub fn shown(fit: Fit) -> Text { fit.values.map(value => "{value}").join(" ") }
