// Whose work a jar is, and so who is paid for it.
import ./by_eye { Player }
import ./play/market { Sale }
import ./rules/orders { OrderNumber }
import ./world { World }

// The player has chosen this order, and pressed Show me.
fn being_shown(number: OrderNumber, seed: Int = 1) -> Player {
  var player = Player { world: World.new(seed) }
  player.world.obey(:serve(number))
  player.wait(4 * 60)
  player.world.obey(:show_me)
  player
}

fn hand_over(edit player: Player) -> Sale? {
  player.world.obey(:hand_over)
  if player.world.market.phase is :judged(sale) { sale } else { none }
}

test "tipping in what the stallkeeper has weighed doesn't earn her coins" {
  var player = being_shown(3)
  while player.world.keeper?.current() != :sell(:right) { player.wait(1) }
  player.world.obey(:take_over)
  expect player.world.stall.load(:left) == 400 and player.world.stall.load(:right) == 400

  expect player.make(:sell(:right))
  expect hand_over(edit player) is some(Sale { verdict: :exact, coins: 0, .. })
}
