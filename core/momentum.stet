// Four-momenta. They're stored as integers, so a sum is exact in whatever order it's taken.

// The beam runs along z. All four parts are in one unit of the caller's choice, such as keV.
pub data Momentum { px: Int, py: Int, pz: Int, energy: Int }

pub const zero = Momentum { px: 0, py: 0, pz: 0, energy: 0 }

// A claim about every part covers a whole momentum, and its sums can't overflow.
pub type Part = px | py | pz | energy

pub spec fn part_of(momentum: Momentum, part: Part) -> Int {
  match part {
    :px => momentum.px
    :py => momentum.py
    :pz => momentum.pz
    :energy => momentum.energy
  }
}

pub fn Momentum.plus(self, other: Momentum) -> Momentum {
  claim result.px == @px + other.px and result.py == @py + other.py
  claim result.pz == @pz + other.pz and result.energy == @energy + other.energy

  Momentum {
    px: @px + other.px,
    py: @py + other.py,
    pz: @pz + other.pz,
    energy: @energy + other.energy,
  }
}

pub fn Momentum.total(momenta: [Momentum]) -> Momentum {
  claim result.px == momenta.sum(each => each.px) and result.py == momenta.sum(each => each.py)
  claim result.pz == momenta.sum(each => each.pz)
  claim result.energy == momenta.sum(each => each.energy)

  sum_by(momenta, each => each)
}

// The same for things that each have a momentum, without making a list of those.
pub inline fn sum_by<Item>(items: [Item], momentum_of: pure fn(Item) -> Momentum) -> Momentum {
  claim every part: Part {
    part_of(result, part) == items.sum(item => part_of(momentum_of(item), part))
  }

  var total = zero
  for item in items { total = total.plus(momentum_of(item)) }
  total
}

// The transverse momentum, which is the part across the beam.
pub fn Momentum.pt(self) -> F64 {
  claim never panics
  claim identical(result, pt_of(@px, @py))
  claim is_pt(result)

  square = pt_squared(self)
  proof root_is_a_pt(square)
  square.sqrt()
}

pub spec fn is_pt(value: F64) -> Bool { value == 0.0 or 0.5 <= value <= 2e19 }

spec fn is_square(value: F64) -> Bool { value == 0.0 or 0.99 <= value <= 2e38 }

proof fn root_is_a_pt(square: F64) {
  require is_square(square)
  claim is_pt(square.sqrt())
}

pub spec fn pt_of(px: Int, py: Int) -> F64 {
  if min(px, py) < Int.min_value() or max(px, py) > Int.max_value() { return F64.infinity() }

  rounded(min(px * px + py * py, i128.max_value())).sqrt()
}

// It's exact until it's rounded once, so rounding can't split a tie or reverse an order.
pub inline fn pt_squared(of: Momentum) -> F64 {
  claim never panics
  claim identical(result, rounded(min(of.px * of.px + of.py * of.py, i128.max_value())))
  claim is_square(result)

  // This is the usual case, and is quicker without an i128.
  if is_small(of.px) & is_small(of.py) { return F64(of.px * of.px + of.py * of.py) }

  // The only sum that doesn't fit is 2¹²⁷, and the largest i128 rounds to that.
  rounded((i128(of.px) * of.px).checked_add(i128(of.py) * of.py) else i128.max_value())
}

inline fn is_small(part: Int) -> Bool { -(1 << 31) < part < 1 << 31 }

// This is just `F64(square)`, but the prover has to be shown its range beyond an Int's.
fn rounded(square: i128) -> F64 {
  claim never panics
  claim if square >= 0 { is_square(result) }

  if Int.of(square) is some(small) { return F64(small) }
  F64(square).max_ignoring_nan(1.0).min_ignoring_nan(2e38)
}

// So whether a jet or a branch is kept can't depend on which way it points.
pub proof fn equally_hard_have_one_pt(a: Momentum, b: Momentum) {
  require a.px * a.px + a.py * a.py == b.px * b.px + b.py * b.py
  claim a.pt() == b.pt()
}

// The angle around the beam, from -π to π. It's 0 if there's no transverse momentum.
pub fn Momentum.azimuth(self) -> F64 { F64(@py).atan2(F64(@px)) }

pub fn Momentum.has_rapidity(self) -> Bool {
  claim never panics
  claim result == (@energy + @pz > 0 and @energy - @pz > 0)

  @energy > 0 and -@energy < @pz < @energy
}

// The position along the beam, ½ ln((E + pz) / (E - pz)). Integers keep it within ±22.2.
pub fn Momentum.rapidity(self) -> F64 {
  require @has_rapidity()

  // Near the beam E and pz almost cancel, so they're subtracted before they're rounded.
  along = @pz.abs()
  ratio = (F64(@energy) + F64(along)) / F64(@energy - along)
  (0.5 * ratio.ln()).copysign(F64(@pz))
}

// √(energy² - pz²), which is the same as pt if there's no mass.
pub fn transverse_mass(of: Momentum) -> F64 {
  require of.has_rapidity()

  F64(i128(of.energy) * of.energy - i128(of.pz) * of.pz).sqrt()
}

// This is why only the particles need checking, and not the clusters that are made from them.
pub proof fn merging_keeps_a_rapidity(a: Momentum, b: Momentum) {
  require a.has_rapidity() and b.has_rapidity()
  claim a.plus(b).has_rapidity()
}
