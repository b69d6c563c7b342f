// What the browser keeps: the most that each customer has paid, and the day last played. Filling an
// easy order again earns nothing more.
import storage
import ../rules/best { Coins, add_sale }
import ../rules/customers { Customer }
import ../rules/year { Day }

live saved = storage.slot("takings", List<Coins>())
live saved_day = storage.slot("last day", Day(0))

pub live best = @saved.value
pub live last_played = @saved_day.value

pub fn record(customer: Customer, coins: Coins) {
  @saved.change(best => add_sale(edit best, customer, coins))
}

pub fn note_played(day: Day) {
  if day != @last_played { @saved_day.set(day) }
}
