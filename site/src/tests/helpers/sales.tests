// Takings to start from.
import ../../rules/best { Coins, add_sale }
import ../../rules/customers { Customer }

pub fn after_sales(sales: [(Customer, Coins)]) -> List<Coins> {
  var best = List<Coins>()
  for (customer, coins) in sales { add_sale(edit best, customer, coins) }
  best
}
