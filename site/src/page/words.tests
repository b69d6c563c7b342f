import shading { vec2 }
import ../play/hand { Pointer }
import ../tests/helpers/player { Player, serving }

const agreement = "The pans agree. If that's a weight you need, drag its pan to the jar."
const next_heap = "Weigh the next heap, or hand over the jar."
const dropping = "Drop a pan on the jar to tip it in, or on a sack to put it back."

// What the sign says after these moves, with the hand out of the way.
fn sign_after(edit player: Player, moves: [Move]) -> Text {
  for move in moves { expect player.make(move) }
  player.world.obey(:point(Pointer { at: vec2(600, 100) }))
  caption(player.world)
}

fn sign_with_hand_on_pan(take player: Player) -> Text {
  at = player.world.stall.balance.pan_pose(:left).to_stage(vec2(0, 22))
  player.world.obey(:point(Pointer { at }))
  caption(player.world)
}

test "the sign doesn't have a player tip 800 for an order of 400" {
  var player = serving(:of_ten(3))
  expect sign_after(edit player, []) == "Drag a brass weight into a pan."
  expect sign_after(edit player, [:place(:large, :left), :pour(:chili, :right)]) == agreement
  expect sign_with_hand_on_pan(player) == dropping

  expect sign_after(edit player, [:lift(:large), :halve(:right)]) == agreement
  expect sign_after(edit player, [:sell(:right)]).starts_with("Press a sack to fill the scoop")
  expect sign_after(edit player, [:put_back(:left)]) == next_heap
  expect sign_with_hand_on_pan(player) == dropping

  // Brass isn't spice, and a second weighing is coached as the first was.
  expect sign_after(edit player, [:place(:large, :left)]) == next_heap
  expect sign_after(edit player, [:pour(:chili, :right)]) == agreement
}
