// Who can come to the stall: the customers of the ten orders, and five on each market day.
import ./difficulty { Turn, customers_a_day }
import ./orders { Order, OrderNumber, order_count, orders }
import ./year { Day, order_on }

pub type Customer = of_ten(OrderNumber) | of_day(Day, Turn)

pub fn Customer.order(self) -> Order {
  match self {
    :of_ten(number) => orders[number]
    :of_day(day, turn) => order_on(day, turn)
  }
}

// Their place among all the customers, where those of the ten orders come first.
pub fn Customer.position(self) -> Size {
  match self {
    :of_ten(number) => number
    :of_day(day, turn) => order_count + day * customers_a_day + turn
  }
}

pub fn Customer.day(self) -> Day? {
  if self is :of_day(day, _) { day } else { none }
}

// The day that ends with this customer, if one does.
pub fn Customer.closes_day(self) -> Day? {
  if self is :of_day(day, turn) and turn == customers_a_day - 1 { day } else { none }
}

// The five customers of a day, or with no day, those of the ten orders.
pub fn row_of(day: Day?) -> List<Customer> {
  if day is some(chosen) {
    List.filled_by(customers_a_day, turn => Customer.of_day(chosen, turn))
  } else {
    List.filled_by(order_count, number => Customer.of_ten(number))
  }
}
