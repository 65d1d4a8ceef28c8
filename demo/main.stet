// Mends a price list for coffee. A larger bag must not cost less than a smaller one, and the
// reserve must not cost less than the house blend in the same size.

import isotonic { Edge, Fit, Node }

data Product { name: Text, cents: Int, weekly_sales: Int }

const products: List<Product> = [
  Product { name: "house 250 g", cents: 600, weekly_sales: 8 },
  Product { name: "house 500 g", cents: 1150, weekly_sales: 4 },
  Product { name: "house 750 g", cents: 1090, weekly_sales: 1 },
  Product { name: "reserve 250 g", cents: 900, weekly_sales: 3 },
  Product { name: "reserve 500 g", cents: 1050, weekly_sales: 2 },
  Product { name: "reserve 750 g", cents: 1900, weekly_sales: 1 },
]

const edges =
  [(0, 1), (1, 2), (3, 4), (4, 5), (0, 3), (1, 4), (2, 5)].map(((from, to)) => Edge { from, to })

fn print_fit(title: Str, fit: Fit) {
  Console.print("{title}:")
  for index, product in products {
    value = fit.values[index]
    cents = value.to_int(:half_even) else panic("a fitted value fits in an Int")
    Console.print("  {product.name.pad_end(13)} {product.cents} -> {cents} (exactly {value})")
  }

  for block in fit.blocks {
    for index in block.edges {
      edge = edges[index]
      Console.print("  bound by {products[edge.from].name} <= {products[edge.to].name}")
    }
  }
}

fn main() {
  // Weighing by sales keeps the prices that most customers see closest to what they were.
  nodes = products.map(product => Node { value: product.cents, weight: product.weekly_sales })
  print_fit("Least squared error", isotonic.least_squares(nodes, edges))
  print_fit("Least worst change", isotonic.least_worst_change(nodes, edges))
}
