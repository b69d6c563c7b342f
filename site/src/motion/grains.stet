// All of the stall's grains. This is the only module that moves one from place to place, and it
// tells the ledger each time.
import random { Rng }
import shading { Vec2, abs, direction, vec2 }
import ../rules/ledger { Ledger, Place }
import ../rules/spices { Blend, Spice }
import ./entries { enter, enter_all, entries }
import ./flight { Flying }
import ./friction { Pull }
import ./habits { habits }
import ./heap { Heap }
import ./pile { Piece, Tag }
import ./pose { Pose }
import ./slide { Rolling, copies_among }
import ./vessels { Vessel, jar_height, scoop_lip, vessel_count }

// A grain that would rebound faster than this leaves the heap again.
const rebound_speed: F32 = 250

// How a vessel is being held. One that's `is_open` catches what falls on it.
pub data Hold { pose: Pose, shake: F32 = 0, is_open: Bool = true }

// `momentum` is in carats times units a second.
pub data Landing { vessel: Vessel, spice: Spice, at: Vec2, momentum: Vec2 }

// What becomes of a flying grain in one step.
type Fate = flies_on | sinks_in_sack | bounces(Landing) | lands(Landing, Rolling)

pub type Grains {
  pub readonly ledger: Ledger,
  heaps: List<Heap>,
  holds: [Hold; vessel_count],
  pub readonly flying: List<Flying> = [],
  rng: Rng,
}
  claim @heaps.size == vessel_count
  claim every vessel: Vessel { @heaps[Int(vessel)].pile.has_walls == vessel.has_walls }
  // Each heap, and the air, has one of each grain that the ledger has there, and nothing else.
  claim every tag: Tag, vessel: Vessel {
    @heaps[Int(vessel)].copies(tag) == entries(@ledger, vessel.place, tag)
  }
  claim every tag: Tag { copies_aloft(@flying, tag) == entries(@ledger, :air, tag) }

spec fn copies_aloft(flying: [Flying], tag: Tag) -> Int {
  claim result >= 0

  flying.sum(grain => grain.piece.copies(tag))
}

pub fn Grains.new(holds: [Hold; vessel_count], seed: Int) -> Grains {
  heaps = Vessel.all.map(vessel => vessel.empty_heap())
  Grains { ledger: Ledger.new(), heaps, holds, rng: random.new(seed) }
}

pub fn Grains.heap(self, vessel: Vessel) -> read Heap { @heaps[Int(vessel)] }

pub fn Grains.hold(self, vessel: Vessel) -> Hold { @holds[Int(vessel)] }

pub fn Grains.pose(self, vessel: Vessel) -> Pose { @holds[Int(vessel)].pose }

pub fn Grains.load(self, vessel: Vessel) -> Int { @ledger.load(vessel.place) }

pub spec fn Grains.in_jar(self) -> Blend { @ledger.blend_in(:jar) }

// Nothing has changed but how the scoop is held.
pub spec fn Grains.is_undisturbed_from(self, before: Grains) -> Bool {
  identical(@ledger, before.ledger)
    and identical(@heaps, before.heaps)
    and identical(@flying, before.flying)
    and identical(@rng, before.rng)
    and every vessel: Vessel {
      vessel == :scoop or identical(@hold(vessel), before.hold(vessel))
    }
}

// Moves every grain on, and returns those that have just landed.
pub fn Grains.step(edit self, holds: [Hold; vessel_count], seconds: F32) -> List<Landing> {
  claim if not holds[Int(Vessel.jar)].is_open { @in_jar() == old @in_jar() }

  @holds = holds
  for vessel in Vessel.all { @step_heap(vessel, seconds) }
  @step_air(seconds)
}

fn Grains.step_heap(edit self, vessel: Vessel, seconds: F32) {
  claim @in_jar() == old @in_jar() and identical(@holds, old @holds)

  Hold { pose, shake, .. } = copy @holds[Int(vessel)]
  fallen = @heaps[Int(vessel)].step(Pull { down: pose.down(), shake }, seconds, edit @rng)
  enter_all(edit @ledger, fallen, vessel.place, :air)
  for k, grain in fallen {
    invariant every tag: Tag {
      copies_aloft(@flying, tag) + copies_among(fallen[k..], tag) == entries(@ledger, :air, tag)
    }

    @flying.push(launch(grain, pose, direction(pose.angle) * (grain.speed * 0.5)))
  }
}

fn Grains.step_air(edit self, seconds: F32) -> List<Landing> {
  claim if not (old @holds)[Int(Vessel.jar)].is_open { @in_jar() == old @in_jar() }

  var landings = List<Landing>()
  were_flying = replace(edit @flying, [])
  for k, before in were_flying {
    invariant every tag: Tag, vessel: Vessel {
      @heaps[Int(vessel)].copies(tag) == entries(@ledger, vessel.place, tag)
    }

    invariant every tag: Tag {
      copies_aloft(@flying, tag) + copies_aloft(were_flying[k..], tag)
        == entries(@ledger, :air, tag)
    }

    var grain = before
    match fly(edit grain, @heaps, @holds, seconds, edit @rng) {
      :flies_on => @flying.push(grain)
      :sinks_in_sack => enter(edit @ledger, grain.piece, :air, :sack)
      :bounces(landing) => {
        @flying.push(grain)
        landings.push(landing)
      }
      :lands(landing, rolling) => {
        enter(edit @ledger, rolling.piece, :air, landing.vessel.place)
        @heaps[Int(landing.vessel)].add(rolling)
        landings.push(landing)
      }
    }
  }

  landings
}

fn launch(grain: Rolling, from: Pose, velocity: Vec2) -> Flying {
  Flying { piece: grain.piece, at: from.to_stage(grain.center()), velocity }
}

// Moves the grain through the next moment of its flight.
fn fly(
  edit grain: Flying,
  heaps: [Heap],
  holds: [Hold; vessel_count],
  seconds: F32,
  edit rng: Rng,
) -> Fate {
  claim grain.piece.tag() == old grain.piece.tag()
  claim if result is :lands(landing, rolling) {
    rolling.piece.tag() == grain.piece.tag() and holds[Int(landing.vessel)].is_open
  }

  was_at = copy grain.at
  is_jar_full = heaps[Int(Vessel.jar)].pile.surface(0, :star_anise) >= jar_height
  grain.fall(seconds, jar_has_room: holds[Int(Vessel.jar)].is_open and not is_jar_full)
  if grain.is_down_among_sacks() {
    if grain.is_over_own_sack() { return :sinks_in_sack }
    grain.toss_home(edit rng)
  }

  caught_by = Vessel.all.first_where(vessel => {
    catches(vessel, heaps[Int(vessel)], holds[Int(vessel)], was_at, grain)
  })

  vessel = caught_by else return :flies_on
  land(vessel, heaps[Int(vessel)], holds[Int(vessel)].pose, edit grain, edit rng)
}

fn catches(vessel: Vessel, heap: Heap, hold: Hold, was_at: Vec2, grain: Flying) -> Bool {
  if not hold.is_open or grain.course == :homeward or grain.velocity.y < 0 { return false }
  if (vessel == :jar) != (grain.course == :in_jar) { return false }

  // The slack is for a pan that rises to meet the grain.
  (before, now) = (hold.pose.to_local(was_at), hold.pose.to_local(grain.at))
  if abs(now.x) >= vessel.half_width or -before.y < vessel.floor(now.x) - 12 { return false }
  surface = heap.pile.surface(now.x, grain.piece.spice)
  -now.y <= surface + habits(grain.piece.spice).thickness / 2
}

// A round seed that's dropped from high up bounces, and anything else stays on the heap.
fn land(vessel: Vessel, heap: Heap, pose: Pose, edit grain: Flying, edit rng: Rng) -> Fate {
  spice = grain.piece.spice
  landing = Landing { vessel, spice, at: grain.at, momentum: grain.velocity * F32(spice.carats) }
  x = pose.to_local(grain.at).x
  rebound = grain.velocity.y * habits(spice).bounce
  sideways = grain.velocity.x * 0.4 + F32(rng.normal()) * rebound * 0.55
  landed = Rolling {
    piece: grain.piece,
    x,
    base: heap.pile.surface(x, spice),
    speed: sideways,
    climb: rebound * F32(rng.float()),
  }

  if rebound <= rebound_speed { return :lands(landing, landed) }
  grain.at = pose.to_stage(landed.center())
  grain.velocity = vec2(sideways, -rebound)
  :bounces(landing)
}

// Moves up to this many grains from their sack into the scoop.
pub fn Grains.scoop_from_sack(edit self, spice: Spice, count: Size) {
  ids = @ledger.find_in_sack(spice, count)
  for k, id in ids {
    invariant every later in k..ids.size {
      entries(@ledger, :sack, Tag { id: ids[later], spice }) == 1
    }

    piece = Piece { id, spice, turn: F32(@rng.float()) * 6.3 }
    enter(edit @ledger, piece, :sack, :scoop)
    drop_in(edit @heaps[Int(Vessel.scoop)], piece, edit @rng)
  }
}

// Moves the loose grain that's nearest to a point into the scoop, and says what it was.
pub fn Grains.scoop_from_heap(edit self, vessel: Vessel, near: Vec2) -> Spice? {
  x = @pose(vessel).to_local(near).x
  grain = try @heaps[Int(vessel)].take_near(x)
  enter(edit @ledger, grain.piece, vessel.place, :scoop)
  drop_in(edit @heaps[Int(Vessel.scoop)], grain.piece, edit @rng)
  grain.piece.spice
}

fn drop_in(edit scoop: Heap, piece: Piece, edit rng: Rng) {
  x = F32(rng.float() + rng.float()) * 55 - 45
  scoop.add(Rolling { piece, x, base: scoop.pile.surface(x, piece.spice), speed: 0 })
}

// The scoop is moved by the hand, between steps.
pub fn Grains.hold_scoop(edit self, hold: Hold) { @holds[Int(Vessel.scoop)] = hold }

// Lets one grain fall from the scoop's lip, and says what it was.
pub fn Grains.pour(edit self) -> Spice? {
  // It comes from anywhere in the front of the scoop, so that a mixture comes out mixed.
  (pose, x) = (@pose(:scoop), scoop_lip.x + F32(@rng.float()) * 110)
  grain = try @heaps[Int(Vessel.scoop)].take_near(x)
  (across, along) = @rng.float32_pair()
  at_lip = Rolling { ..grain, x: scoop_lip.x - across * 5, base: along * 7 - scoop_lip.y }
  enter(edit @ledger, grain.piece, :scoop, :air)
  @flying.push(launch(at_lip, pose, vec2(-8 - across * 30, 10 + along * 40)))
  grain.piece.spice
}

// Tosses everything in a vessel back to the sacks.
pub fn Grains.sweep(edit self, vessel: Vessel) {
  claim every place: Place {
    place == vessel.place or place == :air or @ledger.blend_in(place) == old @ledger.blend_in(place)
  }

  pose = @pose(vessel)
  taken = @heaps[Int(vessel)].take_all()
  enter_all(edit @ledger, taken, vessel.place, :air)
  var swept = taken.map(grain => launch(grain, pose, Vec2.zero()))
  toss_home(edit swept, edit @rng)
  @flying.append(swept)
}

// Does the same for everything that's in the air.
pub fn Grains.recall(edit self) { toss_home(edit @flying, edit @rng) }

fn toss_home(edit flying: List<Flying>, edit rng: Rng) {
  claim every tag: Tag { copies_aloft(flying, tag) == copies_aloft(old flying, tag) }

  for edit grain in flying { grain.toss_home(edit rng) }
}

// Tops up the sacks with a vessel's grains, out of sight.
pub fn Grains.restock_from(edit self, vessel: Vessel) {
  enter_all(edit @ledger, @heaps[Int(vessel)].take_all(), vessel.place, :sack)
}
