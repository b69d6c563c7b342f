fn jar_after(provided: [Brass], method: [Move]) -> [Int; 6]? { rehearse(provided, method)?.carats }

test "a spice is weighed against the sum of two weights, or their difference" {
  expect jar_after(
    [:small, :medium],
    [:place(:small, :left), :place(:medium, :left), :pour(:turmeric, :right), :sell(:right)],
  ) == [0, 550, 0, 0, 0, 0]
  expect jar_after(
    [:small, :medium],
    [
      :place(:small, :right), :place(:medium, :left), :pour(:chili, :right), :lift(:small),
      :sell(:right),
    ],
  ) == [0, 0, 0, 0, 250, 0]
}

test "half of one heap weighs another spice" {
  method: List<Move> = [
    :place(:large, :left), :pour(:peppercorn, :right), :lift(:large), :halve(:right),
    :sell(:right), :pour(:star_anise, :right), :sell(:right), :put_back(:left),
  ]
  expect jar_after([:large], method) == [400, 0, 400, 0, 0, 0]
}

test "a weight can't be used unless it's provided, or used twice at once" {
  expect jar_after([:small], [:place(:small, :left)]) is not none
  expect jar_after([:small], [:place(:large, :left)]) is none
  expect jar_after([:small], [:place(:small, :left), :place(:small, :right)]) is none
  expect jar_after([:small], [:lift(:small)]) is none
}

test "no grain is split, in pouring or in halving" {
  expect jar_after([:small], [:place(:small, :left), :pour(:star_anise, :right)]) is none

  fifteen_pods: List<Move> = [:place(:small, :left), :pour(:cardamom, :right), :lift(:small)]
  expect jar_after([:small], fifteen_pods) is not none
  expect jar_after([:small], fifteen_pods + [:halve(:right)]) is none
}

test "nothing is poured against an empty pan, over another spice, or past a pan's limit" {
  expect jar_after([], [:pour(:turmeric, :right)]) is none
  expect jar_after(Brass.all, [
    :place(:small, :left), :pour(:chili, :right), :place(:medium, :left), :pour(:mustard, :right),
  ]) is none
  expect jar_after(Brass.all, [:place(:small, :left), :place(:large, :left), :pour(:chili, :right)])
    is none
}

test "a heap isn't halved against brass, and a pan isn't tipped while it's empty or holds brass" {
  weighed: List<Move> = [:place(:medium, :left), :pour(:turmeric, :right)]
  expect jar_after(Brass.all, weighed + [:halve(:right)]) is none
  expect jar_after(Brass.all, weighed + [:place(:small, :right), :sell(:right)]) is none
  expect jar_after(Brass.all, [:sell(:left)]) is none
}
