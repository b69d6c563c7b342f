// The most that each order has paid, which the browser keeps. Filling an easy order again earns
// nothing more.
import storage
import ../rules/best { Coins, add_sale, best_for }
import ../rules/orders { OrderNumber, order_count }

live saved = storage.slot("takings", List<Coins>())

pub live by_order = List.filled_by(order_count, number => best_for(@saved.value, number))

pub fn record(number: OrderNumber, coins: Coins) {
  @saved.change(best => add_sale(edit best, number, coins))
}
