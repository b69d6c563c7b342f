test "brass stands in both pans only if one won't do" {
  var plan = Plan { provided: Brass.all }
  for (spice, carats) in [(Spice.chili, 550), (Spice.mustard, 250), (Spice.turmeric, 250)] {
    plan.add_weighing(Want { spice, carats })
  }

  order = plan.order()
  expect order.wanted().carats == [0, 250, 0, 250, 550, 0] and order.can_be_measured()
  expect order.hint == :steps([
    "Weigh 550 of chili flakes against the 150 and the 400.",
    "Weigh 250 each of mustard seed and turmeric against the 400, with the 150 beside the spice.",
  ])
  expect order.method == [
    :place(:small, :left), :place(:medium, :left), :pour(:chili, :right), :sell(:right),
    :lift(:small), :place(:small, :right), :pour(:mustard, :right), :lift(:small), :sell(:right),
    :place(:small, :right), :pour(:turmeric, :right), :lift(:small), :sell(:right),
  ]
}

test "each half of a kept heap can go to the jar, or weigh another spice" {
  steps: List<Step> = [
    :keep(Want { spice: :chili, carats: 400 }),
    :halve(:sack),
    :weigh(600, [:turmeric]),
    :halve(:jar),
    :weigh(100, [:star_anise, :cardamom, :mustard]),
    :tip(:sack),
  ]
  order = Plan { provided: [:medium], steps }.order()
  expect order.wanted().carats == [0, 600, 100, 100, 100, 100] and order.can_be_measured()
  expect order.hint == :steps([
    "Weigh 400 of chili flakes against the 400, and keep it.",
    "Halve it, and put 200 back.",
    "Weigh 600 of turmeric against the other 200 and the 400.",
    "Halve the other 200, and tip 100 into the jar.",
    "Weigh 100 each of star anise, cardamom pods and mustard seed against the other 100.",
  ])
}

test "a heap that isn't halved can weigh another spice, and then be sold" {
  steps: List<Step> = [
    :keep(Want { spice: :mustard, carats: 150 }),
    :weigh(300, [:star_anise]),
    :tip(:jar),
  ]
  order = Plan { provided: [:small], steps }.order()
  expect order.wanted().carats == [0, 0, 300, 150, 0, 0] and order.can_be_measured()
  expect order.hint == :steps([
    "Weigh 150 of mustard seed against the 150, and keep it.",
    "Weigh 300 of star anise against the kept 150 and the 150.",
    "Tip the kept 150 into the jar.",
  ])
}

test "a plan that would split a grain gives an order that can't be measured" {
  steps: List<Step> = [:keep(Want { spice: :chili, carats: 150 }), :halve(:jar), :tip(:sack)]
  expect not Plan { provided: [:small], steps }.order().can_be_measured()
}
