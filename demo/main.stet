// Mends a price list for coffee. A larger bag must not cost less than a smaller one, and the
// reserve must not cost less than the house blend in the same size. Then it does so again, with
// prices that must cover their costs and keep to a contract. Each price is also given in steps of
// 5 cents, ready for the shelf.

import isotonic { Edge, Node, SteppedFit }

data Product { name: Text, cents: Int, weekly_sales: Int, cost: Int, is_in_contract: Bool = false }

const products: List<Product> = [
  Product { name: "house 250 g", cents: 600, weekly_sales: 8, cost: 420 },
  Product { name: "house 500 g", cents: 1150, weekly_sales: 4, cost: 780 },
  Product { name: "house 750 g", cents: 1090, weekly_sales: 1, cost: 1040, is_in_contract: true },
  Product { name: "reserve 250 g", cents: 900, weekly_sales: 3, cost: 640 },
  Product { name: "reserve 500 g", cents: 1050, weekly_sales: 2, cost: 1200 },
  Product { name: "reserve 750 g", cents: 1900, weekly_sales: 1, cost: 1700 },
]

const edges =
  [(0, 1), (1, 2), (3, 4), (4, 5), (0, 3), (1, 4), (2, 5)].map(((from, to)) => Edge { from, to })

const shelf_step = 5

fn print_fit(title: Str, stepped: SteppedFit) {
  fit = stepped.exact
  Console.print("{title}:")
  for index, product in products {
    value = fit.values[index]
    cents = value.to_int(:half_even) else panic("a fitted value fits in an Int")
    Console.print("  {product.name.pad_end(13)} {product.cents} -> {cents} (exactly {value})")
  }

  for block in fit.blocks {
    for index in block.edges {
      edge = edges[index]
      Console.print("  bound by {products[edge.from].name} <= {products[edge.to].name}")
    }

    for index in block.at_floor { Console.print("  {products[index].name} is at its floor") }
    for index in block.at_ceiling { Console.print("  {products[index].name} is at its ceiling") }
  }

  Console.print("  weekly takings change by {fit.total_change()}")
  Console.print("  in steps of {shelf_step} cents: {stepped.values}")
}

fn by_squares(nodes: [Node]) -> SteppedFit {
  isotonic.least_squares_in_steps(nodes, edges, shelf_step, :half_even)
}

fn by_worst_change(nodes: [Node]) -> SteppedFit {
  isotonic.least_worst_change_in_steps(nodes, edges, shelf_step, :half_even)
}

// Weighing by sales keeps the prices that most customers see closest to what they were.
fn Product.node(self) -> Node { Node { value: @cents, weight: @weekly_sales } }

fn Product.limited_node(self) -> Node {
  if @is_in_contract {
    Node { ..@node(), floor: @cents, ceiling: @cents }
  } else {
    Node { ..@node(), floor: @cost }
  }
}

fn main() {
  nodes = products.map(product => product.node())
  print_fit("Least squared error", by_squares(nodes))
  print_fit("Least worst change", by_worst_change(nodes))

  var limited = products.map(product => product.limited_node())
  print_fit("Least squared error, with limits", by_squares(limited))
  print_fit("Least worst change, with limits", by_worst_change(limited))

  Console.print("If the cost of {products[1].name} rises to 1100:")
  limited[1].floor = 1100
  _ = isotonic.least_squares(limited, edges) catch :limits_clash(clash) {
    (low, high) = (products[clash.floor_node], products[clash.ceiling_node])
    Console.print("  {low.name} needs {clash.floor}, but {high.name} is held to {clash.ceiling}")
  }
}
