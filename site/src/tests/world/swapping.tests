// What a swap does to the stall, the stallkeeper and the sale.
import random
import ../../play/market { Sale }
import ../../rules/customers { Customer }
import ../../rules/spices { Spice }
import ../../rules/weights { Brass }
import ../../world { Command, Payment }
import ../helpers/player { Player, being_shown, serving, watching_opening_show }

fn asked(player: Player) -> List<Spice> { player.world.market.order.wants.map(want => want.spice) }

fn fill_as_asked(edit player: Player) {
  for move in copy player.world.market.order.method { expect player.make(move) }
}

test "a swap lasts through Start over, Try again and Show me, until the customer leaves" {
  var player = serving(:of_ten(3))
  fill_as_asked(edit player)
  player.world.obey(:swap(0))
  expect player.world.asked_for is none and player.world.stall.grains.load(:jar) == 400
  expect player.hand_over() is some(Sale { verdict: :refused, .. })

  for command in [Command.start_over, Command.start_over, Command.show_me] {
    player.world.obey(command)
    player.wait(60)
    expect asked(player) == [:cardamom]
  }

  while player.world.keeper is not none { player.wait(1) }
  expect player.world.market.phase is :judged(Sale { verdict: :exact, coins: 0, found })
    and found.carats == [0, 0, 0, 0, 0, 400]

  player.world.obey(:serve(:of_ten(3)))
  player.wait(4 * 60)
  expect asked(player) == [:chili]
}

test "a swapped order is paid for under its own customer" {
  var player = serving(:of_day(0, 2))
  player.world.obey(:swap(0))
  expect asked(player) == [:star_anise, :chili]
  fill_as_asked(edit player)
  expect player.world.obey_all([:hand_over, :swap(0)])
    == [Payment { customer: :of_day(0, 2), coins: 3 }]
  expect asked(player) == [:star_anise, :chili]
}

test "nothing is swapped while the question is open" {
  var player = serving(:of_ten(3))
  fill_as_asked(edit player)
  expect player.world.obey_all([:start_over, :swap(0), :keep_working]) == []
  expect asked(player) == [:chili]
}

test "a swap during a verdict or a walk does nothing, and doesn't even end the opening show" {
  var player = watching_opening_show(0)
  while player.world.market.phase == :waiting { player.wait(1) }
  while player.world.market.phase != :waiting {
    player.world.obey(:swap(0))
    expect player.world.market.order == player.world.market.customer.order()
    player.wait(1)
  }

  expect player.world.market.customer == :of_ten(1) and player.world.keeper is not none
}

test "whenever it comes, a swap takes over as a press does, and moves nothing that's at rest" (
  customer: Customer,
  seed: u32,
) {
  set_time_limit(3m)
  var show = being_shown(customer, seed), rng = random.new(seed)
  while show.world.keeper is not none {
    var swapping = copy show.world, pressing = copy show.world
    swapping.obey(:swap(rng.below(customer.order().wants.size)))
    pressing.obey(:take_over)
    expect swapping.keeper is none and swapping.is_own_work == show.world.is_own_work
    expect swapping.hand == pressing.hand and swapping.stall.weights == pressing.stall.weights
    expect swapping.stall.grains.ledger == show.world.stall.grains.ledger
    for brass in Brass.all {
      spot = show.world.stall.weights.spot(brass)
      expect spot == :hand or swapping.stall.weights.spot(brass) == spot
    }

    show.wait(1 + rng.below(200))
  }
}

test "a customer insists for three seconds, or until something else is swapped" {
  // Only turmeric and peppercorns can make 75, and this customer has asked for both.
  days = List.filled_by(365, day => Customer.of_day(day, 2))
  customer = try days.first_where(it => {
    wants = it.order().wants
    wants.size == 2 and wants[0].carats == 75 and wants[1].spice == :turmeric
  })

  var player = serving(customer)
  player.world.obey(:swap(0))
  player.wait(175)
  expect player.world.market.is_insisting() and player.world.market.order == customer.order()
  player.wait(10)
  expect not player.world.market.is_insisting()

  expect player.world.obey_all([:swap(0), :swap(1)]) == []
  expect not player.world.market.is_insisting() and player.world.market.order != customer.order()
}
