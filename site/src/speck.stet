// One speck, and how it gets from place to place.
import ./arm { beside_tip }
import ./crystal { ticks_per_second }
import ./hearth { Dish, Kind, floor_y, wall_distance }
import ./vector { Vector }

const tick_seconds = 1.0 / F64(ticks_per_second)

// Distances are in the scene's units, and times are in seconds.
const gravity = 1100.0
const leap_speed = 620.0
const leap_agility = 32.0
const touching_distance = 12.0
const sliding_speed = 110.0
const settling_rate = 6.0

// A quick press can catch a speck that has just slipped. After this long, it's falling too fast.
// Without the limit, the reversed charge would snatch each load back out of the dish's mouth.
const catching_ticks = 44

// A speck has one Place, so it can't be in two or in none.
pub type Place = hearth | air | crystal | dish(Dish)

// All that acts on the specks in one tick. The pull is whole within `reach` of the tip.
pub data Forces { tip: Vector, pull: Int, reach: F64, draft: F64 = 0.0 }

pub type Speck {
  pub readonly kind: Kind,
  pub readonly weight: Int,
  // A point in the unit circle, which gives the speck its own spot in any crowd.
  pub readonly spot: Vector,
  pub readonly place: Place = :hearth,
  pub readonly position: Vector,
  // Whether it has ever come back to the hearth after being on the crystal.
  pub readonly was_dropped: Bool = false,
  velocity: Vector = Vector {},
  has_clung: Bool = false,
  falling_ticks: Int = 0,
  // On the hearth, it slides downhill until it's this near to the middle.
  resting_distance: F64,
}
  // A speck can't come back from the crystal to the hearth without counting as dropped.
  claim if @place is :crystal or @was_dropped { @has_clung }
  claim if @place is :hearth and @has_clung { @was_dropped }
  // An earlier fall never stops a speck from being lifted again.
  claim if @place is :hearth | :crystal { @falling_ticks == 0 }

pub fn Speck.new(kind: Kind, weight: Int, x: F64, spot: Vector) -> Speck {
  position = Vector { x, y: lying_y(x, spot) }
  Speck { kind, weight, spot, position, resting_distance: x.abs() }
}

// The hearth is seen from a little above, so a speck at the back lies higher in the picture.
fn lying_y(x: F64, spot: Vector) -> F64 { floor_y(x) + 11.0 * spot.y }

pub fn Speck.is_sorted(self) -> Bool { @place is :dish(dish) and dish.kind == @kind }
pub fn Speck.is_stray(self) -> Bool { @place is :dish(dish) and dish.kind != @kind }

pub spec fn is_among(dish: Dish, dishes: [Dish]) -> Bool {
  any other in dishes { identical(other, dish) }
}

// A speck is dropped when it's back on the hearth after clinging, and it counts as that for good.
spec fn remembers_drops(before: Speck, after: Speck) -> Bool {
  after.has_clung == (before.has_clung or after.place is :crystal)
    and after.was_dropped == (before.was_dropped or (before.has_clung and after.place is :hearth))
}

// What one tick may do to a speck, when the pull at the crystal's surface is `pull`.
pub spec fn is_lawful_move(before: Speck, after: Speck, pull: Int, dishes: [Dish]) -> Bool {
  is_same_speck = after.kind == before.kind and after.weight == before.weight
  is_held = pull > before.weight
  is_same_speck and remembers_drops(before, after) and match before.place {
    :hearth => after.place is :hearth or (after.place is :air and is_held)
    :air => match after.place {
      :hearth => identical(after.position.y, lying_y(after.position.x, after.spot))
      :air => true
      :crystal => is_held
      :dish(dish) => is_among(dish, dishes) and dish.catches(before.position, after.position)
    }
    :crystal => if is_held { after.place is :crystal } else { after.place is :air }
    :dish(_) => identical(after.place, before.place)
  }
}

pub fn Speck.tick(edit self, forces: Forces, dishes: [Dish]) {
  claim is_lawful_move(old self, self, forces.pull, dishes)

  // A pull that exceeds its weight does lift a speck that's within reach.
  spec is_in_reach = (forces.tip - old @position).length() <= forces.reach
  claim if old @place is :hearth and is_in_reach and forces.pull > @weight { @place is :air }

  // A dish takes each loose speck that comes down through its mouth, whatever the pull.
  claim if old @place is :air and @place is not :crystal {
    (@place is :dish(_)) == any dish in dishes { dish.catches(old @position, @position) }
  }

  match @place {
    :hearth => if @is_lifted_by(forces) { @place = :air } else { @slide() }
    :air => if @is_lifted_by(forces) { @leap(forces, dishes) } else { @fall(forces.draft, dishes) }
    :crystal => if forces.pull > @weight { @ride(forces.tip) } else { @place = :air }
    :dish(dish) => @settle(dish)
  }
}

fn Speck.is_lifted_by(self, forces: Forces) -> Bool {
  if forces.pull <= @weight or @falling_ticks > catching_ticks { return false }
  distance = (forces.tip - @position).length()
  distance <= forces.reach or F64(forces.pull) * (forces.reach / distance).powi(4) > F64(@weight)
}

fn Speck.seat(self, tip: Vector) -> Vector {
  beside_tip(tip, Vector { x: 25.0 * @spot.x, y: 2.0 + 24.0 * @spot.y })
}

fn Speck.slide(edit self) {
  if @position.x.abs() <= @resting_distance { return }
  x = @position.x - (sliding_speed * tick_seconds).copysign(@position.x)
  @position = Vector { x, y: lying_y(x, @spot) }
}

fn Speck.leap(edit self, forces: Forces, dishes: [Dish]) {
  @falling_ticks = 0
  seat = @seat(forces.tip)
  distance = (seat - @position).length()
  if distance < touching_distance {
    @place = :crystal
    @position = seat
    @velocity = Vector {}
    @has_clung = true
    return
  }

  from = @position
  wanted = (seat - @position) * (leap_speed / distance)
  @velocity += (wanted - @velocity) * (leap_agility * tick_seconds)
  @position += @velocity * tick_seconds

  // A falling speck takes a few ticks to turn around, and may reach a dish first.
  if dishes.first_where(dish => dish.catches(from, @position)) is some(dish) {
    @place = :dish(dish)
  }
}

// A rider keeps the crystal's velocity, so it's thrown forward when it's let go.
fn Speck.ride(edit self, tip: Vector) {
  seat = @seat(tip)
  @velocity = (seat - @position) / tick_seconds
  @position = seat
}

fn Speck.fall(edit self, draft: F64, dishes: [Dish]) {
  proved require @place is :air

  @falling_ticks += 1
  from = @position
  air_push = (Vector { x: draft } - @velocity) * @kind.drag
  @velocity += (air_push + Vector { y: gravity }) * tick_seconds
  @position += @velocity * tick_seconds
  @position.x = @position.x.clamp(-wall_distance, wall_distance)

  if dishes.first_where(dish => dish.catches(from, @position)) is some(dish) {
    @place = :dish(dish)
  } else if @position.y >= lying_y(@position.x, @spot) {
    @place = :hearth
    @position.y = lying_y(@position.x, @spot)
    @velocity = Vector {}
    @falling_ticks = 0
    @was_dropped = @has_clung
  }
}

fn Speck.settle(edit self, dish: Dish) {
  rest = Vector { x: dish.x + 0.78 * dish.radius * @spot.x, y: dish.rim_y() + 1.0 + 7.0 * @spot.y }
  @position += (rest - @position) * (settling_rate * tick_seconds)
}
