// The ten orders, from easy to hard. Each comes with a method, which is both the proof that it
// can be measured out and the script that the stallkeeper follows to show how.
import ./method { Move, rehearse }
import ./spices { Blend, Spice }
import ./weights { Brass }

pub const order_count = 10

// The jar has room for this many carats.
pub const jar_limit = 1200

pub type OrderNumber = Int where 0 <= it < order_count

pub data Want { spice: Spice, carats: Int }

// The ten orders give a word of advice, and a market order gives every step.
pub type Hint = advice(Text) | steps(List<Text>)

pub data Order { wants: List<Want>, provided: List<Brass>, hint: Hint, method: List<Move> }

pub fn Order.wanted(self) -> Blend {
  claim every spice: Spice {
    result.of(spice) == @wants.sum(want => if want.spice == spice { want.carats } else { 0 })
  }

  var blend = Blend {}
  for want in @wants { blend.add(want.spice, want.carats) }
  blend
}

pub fn Order.can_be_measured(self) -> Bool {
  claim if result {
    rehearse(@provided, @method) is some(jar)
      and every spice: Spice { jar.of(spice) == @wanted().of(spice) }
  }

  rehearse(@provided, @method) == @wanted()
}

// They have the same brass, and the same weight on each line.
pub spec fn Order.is_like(self, other: Order) -> Bool {
  @provided == other.provided
    and @wants.size == other.wants.size
    and every line in 0..@wants.size { @wants[line].carats == other.wants[line].carats }
}

claim orders.size == order_count
claim every order in orders { 0 < order.wants.sum(want => want.carats) <= jar_limit }

// The build rehearses every method, so an order that can't be measured out breaks this claim.
const can_measure_all: Bool = orders.all(order => order.can_be_measured())
claim can_measure_all

pub fn next(number: OrderNumber) -> OrderNumber { (number + 1) % order_count }

fn equal_weights(carats: Int, spices: [Spice]) -> List<Want> {
  spices.map(spice => Want { spice, carats })
}

// Most methods weigh into the right pan, since it's nearer the jar.
fn weigh_and_sell(spices: [Spice]) -> List<Move> {
  spices.flat_map(spice => [Move.pour(spice, :right), Move.sell(:right)])
}

// Leaves half of a weight's worth of a spice in each pan.
fn weigh_and_halve(spice: Spice, brass: Brass) -> List<Move> {
  [:place(brass, :left), :pour(spice, :right), :lift(brass), :halve(:right)]
}

// Puts back the heap in the right pan, and halves the one in the left.
const halve_again: List<Move> = [:put_back(:right), :halve(:left)]

pub const orders: List<Order> = orders_with(spice => spice)

// The ten orders, with a stand-in for each spice that they usually ask for.
pub fn orders_with(stand_in: fn(Spice) -> Spice) -> List<Order> {
  (peppercorn, turmeric) = (stand_in(:peppercorn), stand_in(:turmeric))
  (star_anise, mustard) = (stand_in(:star_anise), stand_in(:mustard))
  (chili, cardamom) = (stand_in(:chili), stand_in(:cardamom))
  why_not_brass_alone = if star_anise == :star_anise {
    "No number of stars weighs 150. But "
  } else {
    ""
  }

  [
    Order {
      wants: equal_weights(400, [peppercorn, turmeric, star_anise]),
      provided: [:small, :medium, :large],
      hint: :advice(
        "Put the 400 in one pan, and pour into the other until the needle stands straight."
      ),
      method: [Move.place(:medium, :left)] + weigh_and_sell([peppercorn, turmeric, star_anise]),
    },
    Order {
      wants: [Want { spice: mustard, carats: 550 }, Want { spice: chili, carats: 150 }],
      provided: [:small, :medium, :large],
      hint: :advice("Two weights can share a pan."),
      method: [Move.place(:small, :left), Move.place(:medium, :left)]
        + weigh_and_sell([mustard])
        + [Move.lift(:medium)]
        + weigh_and_sell([chili]),
    },
    Order {
      wants: equal_weights(250, [cardamom, turmeric]),
      provided: [:small, :medium],
      hint: :advice("A weight on the same side as the spice takes away from the other."),
      method: [
        :place(:medium, :left),
        :place(:small, :right),
        :pour(cardamom, :right),
        :lift(:small),
        :sell(:right),
        :place(:small, :right),
        :pour(turmeric, :right),
        :lift(:small),
        :sell(:right),
      ],
    },
    Order {
      wants: [Want { spice: chili, carats: 400 }],
      provided: [:large],
      hint: :advice(
        "Weigh out 800 and take the brass off. Then share the heap between the pans until they agree."
      ),
      method: weigh_and_halve(chili, :large) + [Move.sell(:right), Move.put_back(:left)],
    },
    Order {
      wants: equal_weights(200, [turmeric, star_anise, cardamom]),
      provided: [:medium],
      hint: :advice(
        "Once you've halved one spice, keep a half in its pan. It's as good as a brass 200."
      ),
      method: weigh_and_halve(turmeric, :medium)
        + [Move.sell(:right)]
        + weigh_and_sell([star_anise, cardamom])
        + [Move.put_back(:left)],
    },
    Order {
      wants: [Want { spice: star_anise, carats: 300 }, Want { spice: mustard, carats: 150 }],
      provided: [:small],
      hint: :advice("{why_not_brass_alone}150 of {mustard.word} and the brass together make 300."),
      method: [
        :place(:small, :right), :pour(mustard, :left), :lift(:small), :place(:small, :left),
        :pour(star_anise, :right), :sell(:right), :lift(:small), :sell(:left),
      ],
    },
    Order {
      wants: [Want { spice: peppercorn, carats: 600 }, Want { spice: chili, carats: 200 }],
      provided: [:large],
      hint: :advice("600 is a half and a quarter of 800, and that leaves a quarter to weigh with."),
      method: weigh_and_halve(peppercorn, :large)
        + [Move.sell(:right), Move.halve(:left), Move.sell(:right)]
        + weigh_and_sell([chili])
        + [Move.put_back(:left)],
    },
    Order {
      wants: equal_weights(325, [turmeric, peppercorn]),
      provided: [:small, :large],
      hint: :advice("Twice 325 is 650, and these two weights can make that."),
      method: [
        :place(:large, :left), :place(:small, :right), :pour(turmeric, :right), :lift(:large),
        :lift(:small), :halve(:right), :sell(:right), :pour(peppercorn, :right), :sell(:right),
        :put_back(:left),
      ],
    },
    Order {
      wants: [Want { spice: cardamom, carats: 350 }, Want { spice: mustard, carats: 200 }],
      provided: [:small, :medium],
      hint: :advice(
        "Halve 400 of the {mustard.word}. One half is for the jar, and the other can stand beside the 150."
      ),
      method: weigh_and_halve(mustard, :medium)
        + [Move.sell(:right), Move.place(:small, :left)]
        + weigh_and_sell([cardamom])
        + [Move.lift(:small), Move.put_back(:left)],
    },
    Order {
      wants: equal_weights(100, [chili, mustard, cardamom, turmeric, peppercorn, star_anise]),
      provided: [:medium],
      hint: :advice("Halve, and halve again. Then one small heap can weigh all the rest."),
      method: weigh_and_halve(chili, :medium)
        + halve_again
        + [Move.sell(:right)]
        + weigh_and_sell([mustard, cardamom, turmeric, peppercorn, star_anise])
        + [Move.put_back(:left)],
    },
  ]
}
