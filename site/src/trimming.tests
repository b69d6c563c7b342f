// What becomes of spice that's taken back from a heap.
import ./by_eye { Player }
import ./motion/sacks { Sack }
import ./motion/vessels { pan }
import ./own_work { hand_over }
import ./play/market { Sale }
import ./rules/spices { Spice }
import ./rules/weights { Side }
import ./swapping { serving }

fn heap(player: Player, side: Side) -> Int { player.world.stall.grains.load(pan(side)) }

fn in_scoop(player: Player) -> Int { player.world.stall.grains.load(:scoop) }

// These two read the ledger, so as to stop at the very grain.
fn pour_up_to(edit player: Player, spice: Spice, side: Side, carats: Int) {
  while heap(player, side) < carats {
    if in_scoop(player) == 0 { player.hold(Sack.pure(spice).mouth(), 1) }
    player.pour_on(side, if carats - heap(player, side) > 100 { 45 } else { 1 })
  }
}

fn take_down_to(edit player: Player, side: Side, carats: Int) {
  while heap(player, side) > carats {
    player.take_from(side, if heap(player, side) - carats > 100 { 45 } else { 1 })
  }
}

fn with_chili_against_800(carats: Int) -> Player {
  var player = serving(:of_ten(3))
  expect player.make(:place(:large, :left))
  pour_up_to(edit player, :chili, :right, carats)
  player
}

test "what's trimmed from a weighed heap doesn't come back when it's halved" {
  var player = with_chili_against_800(each(820, 802))
  take_down_to(edit player, :right, 800)
  player.wait(10 * 60)
  expect player.world.stall.jewel() > 0.5

  expect player.make(:lift(:large)) and player.make(:halve(:right))
  expect heap(player, :left) == 400 and heap(player, :right) == 400
  expect player.make(:sell(:right))
  expect hand_over(edit player) is some(Sale { verdict: :exact, coins: 3, .. })
}

test "what's taken stays in the scoop, if the pans disagree when the brass comes off" {
  var player = with_chili_against_800(800)
  take_down_to(edit player, :right, 700)
  expect player.make(:lift(:large))
  take_down_to(edit player, :right, 400)
  expect in_scoop(player) == 400 and heap(player, :right) == 400
}
