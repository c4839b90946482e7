// The whole toy: a crystal on its arm, the dishes, and every speck.
import math { tau }
import random
import ./arm { Arm }
import ./crystal { Crystal, follows_button, follows_temperature, room_temperature }
import ./hearth { Dish, Kind }
import ./rake { Rake }
import ./speck { Forces, Speck, is_among, is_lawful_move }
import ./vector { Vector }

// Each clinging speck shields the hearth a little, so one pass can't lift a whole heap.
const bare_reach = 84.0
const shielding = 0.028

pub data Heap { kind: Kind, count: Size, x: F64 = 0.0, radius: F64 }

pub data Setup {
  heaps: List<Heap>,
  dishes: List<Dish>,
  swing_ticks: Int = 840,
  // The speed of the air, which is positive to the right.
  draft: F64 = 0.0,
  rake: Rake = :usual,
} where swing_ticks > 0

pub fn Setup.raked(self, rake: Rake) -> Setup { Setup { ..self, rake } }

spec fn count_of(specks: [Speck], kind: Kind) -> Int { specks.count(speck => speck.kind == kind) }

spec fn count_asked(heaps: [Heap], kind: Kind) -> Int {
  heaps.sum(heap => if heap.kind == kind { heap.count } else { 0 })
}

pub type World {
  pub readonly setup: Setup,
  pub readonly arm: Arm,
  pub readonly crystal: Crystal,
  pub readonly specks: List<Speck>,
}
  // A speck clings only while the pull exceeds its weight.
  claim every speck in @specks {
    speck.place is not :crystal or @crystal.pull() > speck.weight
  }
  // There are always as many of each kind as the heaps ask for, and each weighs what its kind may.
  claim every kind: Kind { count_of(@specks, kind) == count_asked(@setup.heaps, kind) }
  claim every speck in @specks { speck.kind.lightest <= speck.weight <= speck.kind.heaviest }
  claim @arm.swing_ticks == @setup.swing_ticks
  // No speck is in a dish that this hearth doesn't have.
  claim every speck in @specks {
    if speck.place is :dish(dish) { is_among(dish, @setup.dishes) }
  }

// The same setup always gives the same heaps, so one try can be compared with another.
pub fn World.new(setup: Setup, ticks: Size = 0) -> World {
  claim identical(result.setup, setup) and result.arm.ticks == ticks
  claim every speck in result.specks { speck.place is :hearth and not speck.was_dropped }
  claim result.crystal.charge == 0 and result.crystal.temperature == room_temperature

  specks = scatter_all(setup.heaps).map(speck => {
    Speck(speck.kind, speck.weight, speck.position.x + setup.rake.shift, speck.spot)
  })

  World { setup, arm: Arm { swing_ticks: setup.swing_ticks, ticks }, crystal: Crystal(), specks }
}

// Raking changes only where the specks start. None is made or lost, or changes its kind or weight.
pub proof fn raking_only_moves_specks(setup: Setup, rake: Rake, ticks: Size) {
  spec usual = World(setup.raked(:usual), ticks: ticks)
  spec raked = World(setup.raked(rake), ticks: ticks)
  claim identical(raked.setup, Setup { ..usual.setup, rake })
  claim raked.arm == usual.arm and raked.crystal == usual.crystal
  claim raked.specks.size == usual.specks.size
  claim every i in 0..usual.specks.size {
    (before, after) = (usual.specks[i], raked.specks[i])
    after.kind == before.kind
      and after.weight == before.weight
      and identical(after.spot, before.spot)
  }
}

// The specks as they lie before any raking.
fn scatter_all(heaps: [Heap]) -> List<Speck> {
  claim every kind: Kind { count_of(result, kind) == count_asked(heaps, kind) }
  claim every speck in result { speck.kind.lightest <= speck.weight <= speck.kind.heaviest }

  var rng = random.new(1707), specks = List<Speck>()
  for at, heap in heaps {
    for made in 0..heap.count {
      invariant every kind: Kind {
        count_of(specks, kind)
          == count_asked(heaps[..at], kind) + (if kind == heap.kind { made } else { 0 })
      }

      specks.push(scatter(heap, edit rng))
    }
  }

  specks
}

fn scatter(heap: Heap, edit rng: random.Rng) -> Speck {
  angle = tau * rng.float()
  spot = Vector { x: angle.cos(), y: angle.sin() } * rng.float().sqrt()
  weight = rng.between(heap.kind.lightest, heap.kind.heaviest)

  // Half of them change sides, so that a load from one end of the heap covers the whole crystal.
  side = if weight % 2 == 0 { 1.0 } else { -1.0 }
  Speck(heap.kind, weight, heap.x + heap.radius * spot.x, Vector { x: side * spot.x, y: spot.y })
}

// What one tick may do to the toy. No speck is made or lost, and each makes only a lawful move.
pub spec fn is_lawful_tick(before: World, after: World, is_heating: Bool) -> Bool {
  identical(after.setup, before.setup)
    and after.arm.ticks == before.arm.ticks + 1
    and follows_button(before.crystal, after.crystal, is_heating)
    and follows_temperature(before.crystal, after.crystal)
    and after.specks.size == before.specks.size
    and every i in 0..after.specks.size {
      is_lawful_move(before.specks[i], after.specks[i], after.crystal.pull(), before.setup.dishes)
    }
}

// The charge can't jump across zero with a load: when it changes sign, nothing is clinging.
pub spec fn reversal_drops_load(before: World, after: World) -> Bool {
  is_reversed = (before.crystal.charge < 0) != (after.crystal.charge < 0)
  not is_reversed or every speck in after.specks { speck.place is not :crystal }
}

// A pull that exceeds its weight lifts each speck that lies within reach of the crystal.
pub spec fn lifts_within_reach(before: World, after: World) -> Bool {
  after.specks.size == before.specks.size and every i in 0..after.specks.size {
    speck = before.specks[i]
    is_in_reach = (after.arm.tip() - speck.position).length() <= before.reach()
    if speck.place is :hearth and is_in_reach and after.crystal.pull() > speck.weight {
      after.specks[i].place is :air
    }
  }
}

pub fn World.tick(edit self, is_heating: Bool) {
  claim is_lawful_tick(old self, self, is_heating)
  claim reversal_drops_load(old self, self)
  claim lifts_within_reach(old self, self)

  reach = @reach()
  @crystal.tick(is_heating)
  @arm.ticks += 1
  forces = Forces { tip: @arm.tip(), pull: @crystal.pull(), reach, draft: @setup.draft }
  for edit speck in @specks { speck.tick(forces, @setup.dishes) }
}

fn World.reach(self) -> F64 {
  bare_reach / (1.0 + shielding * F64(@specks.count(speck => speck.place is :crystal)))
}

// How much of its own kind a dish has gathered, from 0 to 1.
pub fn World.share_in(self, dish: Dish) -> F64 {
  gathered = @specks.count(speck => speck.is_sorted() and speck.place == :dish(dish))
  F64(gathered) / F64(max(@specks.count(speck => speck.kind == dish.kind), 1))
}

// How many specks are in each place.
pub data Tally { hearth: Int = 0, air: Int = 0, crystal: Int = 0, dishes: Int = 0 }

pub fn World.tally(self) -> Tally {
  claim result.hearth + result.air + result.crystal + result.dishes == @specks.size
  claim result.hearth == @specks.count(speck => speck.place is :hearth)
  claim result.air == @specks.count(speck => speck.place is :air)
  claim result.crystal == @specks.count(speck => speck.place is :crystal)

  var tally = Tally {}
  for speck in @specks {
    match speck.place {
      :hearth => tally.hearth += 1
      :air => tally.air += 1
      :crystal => tally.crystal += 1
      :dish(_) => tally.dishes += 1
    }
  }

  tally
}
