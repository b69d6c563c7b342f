// All of the stall's grains. This is the only module that moves one from place to place, and it
// tells the ledger each time.
import random { Rng }
import shading { Vec2, abs, direction, vec2 }
import ../rules/ledger { Ledger }
import ../rules/spices { Spice }
import ./flight { Flying }
import ./friction { Pull }
import ./habits { habits }
import ./heap { Heap }
import ./pile { Piece }
import ./pose { Pose }
import ./slide { Rolling }
import ./vessels { Vessel, jar_height, scoop_lip, vessel_count }

// A grain that would rebound faster than this leaves the heap again.
const rebound_speed: F32 = 250

// How a vessel is being held. One that's `is_open` catches what falls on it.
pub data Hold { pose: Pose, shake: F32 = 0, is_open: Bool = true }

// `momentum` is in carats times units a second.
pub data Landing { vessel: Vessel, spice: Spice, at: Vec2, momentum: Vec2 }

pub type Grains {
  pub readonly ledger: Ledger,
  heaps: List<Heap>,
  holds: [Hold; vessel_count],
  pub readonly flying: List<Flying> = [],
  rng: Rng,
}

pub fn Grains.new(holds: [Hold; vessel_count], seed: Int) -> Grains {
  heaps = Vessel.all.map(vessel => vessel.empty_heap())
  Grains { ledger: Ledger.new(), heaps, holds, rng: random.new(seed) }
}

pub fn Grains.heap(self, vessel: Vessel) -> read Heap { @heaps[Int(vessel)] }

pub fn Grains.pose(self, vessel: Vessel) -> Pose { @holds[Int(vessel)].pose }

pub fn Grains.load(self, vessel: Vessel) -> Int { @ledger.load(vessel.place) }

// Moves every grain on, and returns those that have just landed.
pub fn Grains.step(edit self, holds: [Hold; vessel_count], seconds: F32) -> List<Landing> {
  @holds = holds
  for vessel in Vessel.all {
    hold = holds[Int(vessel)]
    pull = Pull { down: hold.pose.down(), shake: hold.shake }
    for grain in @heaps[Int(vessel)].step(pull, seconds, edit @rng) {
      @launch(vessel, grain, direction(hold.pose.angle) * (grain.speed * 0.5))
    }
  }

  var landings = List<Landing>()
  for grain in replace(edit @flying, []) {
    if @fly(grain, seconds) is some(landing) { landings.push(landing) }
  }

  landings
}

fn Grains.launch(edit self, from: Vessel, grain: Rolling, velocity: Vec2) {
  @ledger.move(grain.piece.id, :air)
  @flying.push(Flying { piece: grain.piece, at: @pose(from).to_stage(grain.center()), velocity })
}

// Puts the grain wherever the next moment of its flight takes it.
fn Grains.fly(edit self, before: Flying, seconds: F32) -> Landing? {
  var grain = before
  grain.fall(seconds, jar_has_room: @heap(:jar).pile.surface(0, :star_anise) < jar_height)
  if grain.is_down_among_sacks() {
    if grain.is_over_own_sack() {
      @ledger.move(grain.piece.id, :sack)
      return none
    }

    grain.toss_home(edit @rng)
  }

  vessel = Vessel.all.first_where(vessel => @catches(vessel, before.at, grain)) else {
    @flying.push(grain)
    return none
  }

  @land(vessel, grain)
  Landing {
    vessel,
    spice: grain.piece.spice,
    at: grain.at,
    momentum: grain.velocity * F32(grain.piece.spice.carats),
  }
}

fn Grains.catches(self, vessel: Vessel, was_at: Vec2, grain: Flying) -> Bool {
  hold = @holds[Int(vessel)]
  if not hold.is_open or grain.course == :homeward or grain.velocity.y < 0 { return false }
  if (vessel == :jar) != (grain.course == :in_jar) { return false }

  // The slack is for a pan that rises to meet the grain.
  (before, now) = (hold.pose.to_local(was_at), hold.pose.to_local(grain.at))
  if abs(now.x) >= vessel.half_width or -before.y < vessel.floor(now.x) - 12 { return false }
  surface = @heap(vessel).pile.surface(now.x, grain.piece.spice)
  -now.y <= surface + habits(grain.piece.spice).thickness / 2
}

// A round seed that's dropped from high up bounces, and anything else stays on the heap.
fn Grains.land(edit self, vessel: Vessel, take grain: Flying) {
  x = @pose(vessel).to_local(grain.at).x
  base = @heap(vessel).pile.surface(x, grain.piece.spice)
  rebound = grain.velocity.y * habits(grain.piece.spice).bounce
  sideways = grain.velocity.x * 0.4 + F32(@rng.normal()) * rebound * 0.55
  landed = Rolling {
    piece: grain.piece,
    x,
    base,
    speed: sideways,
    climb: rebound * F32(@rng.float()),
  }

  if rebound > rebound_speed {
    grain.at = @pose(vessel).to_stage(landed.center())
    grain.velocity = vec2(sideways, -rebound)
    @flying.push(grain)
  } else {
    @put(vessel, landed)
  }
}

fn Grains.put(edit self, vessel: Vessel, grain: Rolling) {
  @ledger.move(grain.piece.id, vessel.place)
  @heaps[Int(vessel)].add(grain)
}

// Moves up to this many grains from their sack into the scoop.
pub fn Grains.scoop_from_sack(edit self, spice: Spice, count: Size) {
  for id in @ledger.find_in_sack(spice, count) {
    @drop_in_scoop(Piece { id, spice, turn: F32(@rng.float()) * 6.3 })
  }
}

// Moves the loose grain that's nearest to a point into the scoop, and says what it was.
pub fn Grains.scoop_from_heap(edit self, vessel: Vessel, near: Vec2) -> Spice? {
  x = @pose(vessel).to_local(near).x
  grain = try @heaps[Int(vessel)].take_near(x)
  @drop_in_scoop(grain.piece)
  grain.piece.spice
}

fn Grains.drop_in_scoop(edit self, piece: Piece) {
  x = F32(@rng.float() + @rng.float()) * 55 - 45
  @put(:scoop, Rolling { piece, x, base: @heap(:scoop).pile.surface(x, piece.spice), speed: 0 })
}

// Lets one grain fall from the scoop's lip, and says what it was.
pub fn Grains.pour(edit self) -> Spice? {
  // It comes from anywhere in the front of the scoop, so that a mixture comes out mixed.
  x = scoop_lip.x + F32(@rng.float()) * 110
  grain = try @heaps[Int(Vessel.scoop)].take_near(x)
  (across, along) = @rng.float32_pair()
  at_lip = Rolling { ..grain, x: scoop_lip.x - across * 5, base: along * 7 - scoop_lip.y }
  @launch(:scoop, at_lip, vec2(-8 - across * 30, 10 + along * 40))
  grain.piece.spice
}

// Tosses everything in a vessel back to the sacks.
pub fn Grains.sweep(edit self, vessel: Vessel) {
  first_swept = @flying.size
  for grain in @heaps[Int(vessel)].take_all() { @launch(vessel, grain, Vec2.zero()) }
  for edit grain in @flying[first_swept..] { grain.toss_home(edit @rng) }
}

// Does the same for everything that's in the air.
pub fn Grains.recall(edit self) {
  for edit grain in @flying { grain.toss_home(edit @rng) }
}

// Tops up the sacks with a vessel's grains, out of sight.
pub fn Grains.restock_from(edit self, vessel: Vessel) {
  for grain in @heaps[Int(vessel)].take_all() { @ledger.move(grain.piece.id, :sack) }
}
