// The most that each order has paid, which the browser keeps. Filling an easy order again earns
// nothing more.
import storage
import ../rules/orders { OrderNumber, order_count }

type Coins = Int where 0 <= it <= 3

live saved = storage.slot("takings", List<Coins>())

pub live by_order = List.filled_by(order_count, number => @saved.value.get(number) else 0)

pub fn record(number: OrderNumber, coins: Coins) {
  @saved.change(best => {
    while best.size <= number { best.push(0) }
    best[number] = max(best[number], coins)
  })
}
