// Following an order on paper, by the stallkeeper's moves or by the words of its hint.
import ../../rules/orders { Order }
import ../../rules/spices { Blend, Spice }
import ../../rules/weights { Side }

// `tips` has the spice of each pan that she tips into the jar.
pub data Showing { tips: List<Spice> = [], weighs_spice_with_spice: Bool = false }

pub fn watch(order: Order) -> Showing {
  var showing = Showing {}, heaps = Map<Side, Spice>()
  for move in order.method {
    if move is :pour(spice, side) {
      if heaps.any((_, other) => other != spice) { showing.weighs_spice_with_spice = true }
      heaps[side] = spice
    }

    if move is :halve(side) {
      heaps[side.other] = heaps.get(side) else panic("no heap to halve")
    }

    if move is :sell(side) {
      showing.tips.push(heaps.get(side) else panic("no heap to tip"))
    }

    if move is :sell(side) | :put_back(side) { _ = heaps.swap_remove(side) }
  }

  showing
}

fn numbers_in(text: Str) -> List<Int> {
  text.replace(",", "").words().list().filter_map(word => word.to_int())
}

// Someone who does just what a hint says, and checks that the scales would agree with it.
data Reader { brass: List<Int>, jar: Blend = Blend {}, spice: Spice? = none, kept: Int = 0 }

fn Reader.follow(edit self, sentence: Str) {
  if sentence.starts_with("Weigh") { return @weigh(sentence) }
  (spice, numbers) = (@spice else panic("there's no heap"), numbers_in(sentence))
  if not sentence.starts_with("Halve it,") { expect numbers[0] == @kept }
  if sentence.starts_with("Halve") {
    expect @kept % (2 * spice.carats) == 0
    @kept /= 2
    expect numbers.last() == @kept
  }

  if sentence.contains("into the jar") { @jar.add(spice, @kept) }
  if sentence.starts_with("Tip") { (@spice, @kept) = (none, 0) }
}

fn Reader.weigh(edit self, sentence: Str) {
  (what, rest) = sentence.cut_text(" against ")
  (across, beside) = (rest else panic("it's weighed against nothing")).cut_text(", with ")
  (carats, added, taken) = (numbers_in(what)[0], numbers_in(across), numbers_in(beside else ""))
  expect carats == added.sum() - taken.sum()

  // A kept heap is in the other pan, whether it's mentioned or not.
  expect (across.starts_with("the other") or across.starts_with("the kept")) == (@kept > 0)
  if @kept > 0 { expect added[0] == @kept }
  used = added[Int(@kept > 0)..] + taken
  expect used.all(it => @brass.has(it)) and Set.of(used).size == used.size

  for spice in Spice.all.filter(it => what.contains(it.label)) {
    expect carats % spice.carats == 0
    if sentence.ends_with("and keep it") {
      (@spice, @kept) = (spice, carats)
    } else {
      @jar.add(spice, carats)
    }
  }
}

pub fn steps_of(order: Order) -> List<Text> {
  :steps(steps) = order.hint else panic("a market hint has steps")
  steps
}

pub fn jar_by_hint(order: Order) -> Blend {
  var reader = Reader { brass: order.provided.map(brass => brass.carats) }
  for step in steps_of(order) {
    reader.follow(step.strip_suffix(".") else panic("no full stop"))
  }

  reader.jar
}

pub fn numbered(order: Order) -> List<Text> {
  steps = steps_of(order)
  List.filled_by(steps.size, k => "{k + 1}. {steps[k]}")
}
