// A ball's energy, kept as a ledger. A ball has no height or speed apart from this, so whatever the
// geometry asks for, it can only have what its release paid for.
//
// Each amount is a head: the height, in whole nanometers, to which that energy would lift the ball.
// The ball's mass cancels out of everything, and whole numbers leave nothing to rounding.

pub const gravity = 9.81

const nanometers = 1e9
const most = 100_000_000_000

pub type Head = Int where 0 <= it <= most

// A ball's moment of inertia is `inertia` times m r². When it rolls, that puts 10/35 of a solid
// ball's motion into its spin, and 14/35 of a thin shell's.
pub table Kind | label: Str | inertia: F64 | spin_share: u8 {
  solid        | "Solid"    | 0.4          | 10
  hollow       | "Hollow"   | 2.0 / 3.0    | 14
}

pub fn head_of(meters: F64) -> Head {
  claim if 0.0 <= meters <= 100.0 { (F64(result) / 1e9 - meters).abs() <= 6e-10 }
  claim if 100.0 <= meters <= 1e3 { result == 100_000_000_000 }

  (meters * nanometers).round().to_int_clamped(0, most)
}

pub fn in_meters(head: Head) -> F64 { F64(head) / nanometers }

// The speed of a fall from this height.
pub fn speed_of(head: Head) -> F64 {
  claim result >= 0.0 and (result * result / (2.0 * 9.81) - F64(head) / 1e9).abs() <= 1e-12

  (2.0 * gravity * in_meters(head)).sqrt()
}

pub fn head_for_speed(speed: F64) -> Head { head_of(speed * speed / (2.0 * gravity)) }

pub type Energy {
  pub readonly height: Head,
  pub readonly travel: Head,
  pub readonly spin: Head,
  pub readonly lost: Head,
}
  claim @height + @travel + @spin + @lost <= most

pub fn Energy.at_rest(height: Head) -> Energy { Energy { height, travel: 0, spin: 0, lost: 0 } }

pub fn Energy.total(self) -> Int { @height + @travel + @spin }

pub fn Energy.motion(self) -> Head { @travel + @spin }

// Nothing is gained, and all that has gone is counted as lost.
pub spec fn follows(before: Energy, after: Energy) -> Bool {
  after.total() <= before.total() and after.total() + after.lost == before.total() + before.lost
}

// Rolls to a height, or as near to it as the ball can get, and pays a toll out of what's left.
pub fn Energy.rolled(self, to: Head, toll: Head, kind: Kind) -> Energy {
  claim follows(self, result)
  claim if to + toll <= @total() { result.height == to and result.lost == @lost + toll }
  claim result.spin
    == if kind == :solid { result.motion() * 2 / 7 } else { result.motion() * 2 / 5 }

  height = min(to, @total())
  paid = min(toll, @total() - height)
  motion = @total() - height - paid
  spin = motion * Int(kind.spin_share) / 35
  Energy { height, travel: motion - spin, spin, lost: @lost + paid }
}

// Skids to a height, with as much of this spin and travel as the ball can pay for. The rub has
// taken the rest.
pub fn Energy.skidded(self, to: Head, travel: Head, spin: Head) -> Energy {
  claim follows(self, result)
  claim if to + travel + spin <= @total() {
    result.height == to and result.travel == travel and result.spin == spin
  }

  height = min(to, @total())
  spun = min(spin, @total() - height)
  kept = min(travel, @total() - height - spun)
  Energy { height, travel: kept, spin: spun, lost: @lost + @total() - height - spun - kept }
}

// In the air a ball keeps its spin, so only its travel can be traded for height.
pub fn Energy.flown(self, to: Head) -> Energy {
  claim follows(self, result) and result.spin == @spin and result.lost == @lost
  claim if to <= @height + @travel { result.height == to } else { result.travel == 0 }

  height = min(to, @height + @travel)
  Energy { ..self, height, travel: @height + @travel - height }
}

pub fn Energy.slowed(self, to: Head) -> Energy {
  claim follows(self, result) and result.travel == min(to, @travel)

  travel = min(to, @travel)
  Energy { ..self, travel, lost: @lost + @travel - travel }
}

test "a drop of 70 cm gives a solid ball 50 cm of travel, and a hollow one 42" {
  top = Energy.at_rest(head_of(1.0))
  expect in_meters(top.rolled(head_of(0.3), 0, :solid).travel) == 0.5
  expect in_meters(top.rolled(head_of(0.3), 0, :hollow).travel) == 0.42
}

test "a flying ball can't climb on its spin" {
  rolling = Energy.at_rest(head_of(1.0)).rolled(head_of(0.3), 0, :solid)
  expect in_meters(rolling.flown(head_of(1.0)).height) == 0.8
}
