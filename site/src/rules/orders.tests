// Every amount that one weighing against brass alone can give, with each weight in either pan or
// in neither.
fn single_weighings(provided: [Brass]) -> List<Int> {
  var amounts: List<Int> = [0]
  for brass in provided {
    amounts = amounts.flat_map(amount => [amount - brass.carats, amount, amount + brass.carats])
  }

  amounts
}

fn needs_only_brass(order: Order) -> Bool {
  order.wants.all(want => single_weighings(order.provided).has(want.carats))
}

test "the first customer asks for equal weights of peppercorns, turmeric and star anise" {
  expect orders[0].wanted().carats == [400, 400, 400, 0, 0, 0]
}

test "every order's method fills the jar exactly" {
  order = orders[each(0..order_count)]
  expect rehearse(order.provided, order.method) == order.wanted()
}

test "the first three orders take one weighing for each spice, and no later one does" {
  expect orders[..3].all(needs_only_brass)
  expect not orders[3..].any(needs_only_brass)
}

test "a method that leaves out a step, or lacks a weight, doesn't pass" {
  order = orders[6]
  expect not Order { ..order, method: order.method[..6] }.can_be_measured()
  expect not Order { ..order, provided: [:medium] }.can_be_measured()
}
