// Marked test fluids, and mixtures of them.
//
// Volumes are whole picoliters, so the account of each fluid is exact.

pub type Picoliters = Int where it >= 0

// A fluid's position in the bench's list of fluids.
pub type Fluid = Size

// A well-stirred body of fluid. It holds none of any fluid past the end of `amounts`.
pub type Mix { amounts: List<Picoliters>, pub readonly volume: Picoliters }
  claim @volume == @amounts.sum()

pub fn Mix.empty() -> Mix {
  claim result.volume == 0
  claim every fluid: Fluid { result.amount(fluid) == 0 }

  Mix { amounts: [], volume: 0 }
}

pub fn Mix.pure(fluid: Fluid, volume: Picoliters) -> Mix {
  claim result.volume == volume
  claim every other: Fluid {
    result.amount(other) == if other == fluid { volume } else { 0 }
  }

  var mix = Mix.empty()
  mix.add(fluid, volume)
  mix
}

pub fn Mix.amount(self, fluid: Fluid) -> Picoliters {
  claim result <= @volume

  @amounts.get(fluid) else 0
}

fn Mix.add(edit self, fluid: Fluid, volume: Picoliters) {
  claim @volume == old @volume + volume
  claim every other: Fluid {
    @amount(other) == (old self).amount(other) + if other == fluid { volume } else { 0 }
  }

  if fluid >= @amounts.size { @amounts.grow_to(fluid + 1, 0) }
  @amounts[fluid] += volume
  @volume += volume
}

fn Mix.give(edit self, edit target: Mix, fluid: Fluid, volume: Picoliters) {
  @amounts[fluid] -= volume
  @volume -= volume
  target.add(fluid, volume)
}

// Divides `volume * held` by `whole`, and returns the quotient and the remainder.
fn share_of(volume: Picoliters, held: Picoliters, whole: Picoliters) -> (Int, Int) {
  require 0 < held <= whole and volume <= whole

  claim result.0 * whole + result.1 == volume * held and 0 <= result.1 < whole

  // Most pours are of one fluid or of everything, and dividing is slow.
  if held == whole { return (volume, 0) }
  if volume == whole { return (held, 0) }
  product = i128(volume) * held
  (Int(product / whole), Int(product % whole))
}

// A way that fluid is poured, tick after tick. It remembers how many picoliters rounding has left
// each fluid short, so that later pours make that up. Two ways can't share one, or what one is owed
// could go to the other every time.
pub type Spout { owed: List<F64> = [] }

pub fn Spout.new() -> Spout { Spout {} }

fn Spout.owe(edit self, fluid: Fluid, picoliters: F64) {
  if fluid >= @owed.size { @owed.grow_to(fluid + 1, 0.0) }
  @owed[fluid] += picoliters
}

// Rounds the shares of one pour to whole picoliters.
//
// They have to add up to just the volume that's poured, which they wouldn't if each were rounded by
// itself. So each is rounded down, and what's cut off goes into a pool. Whenever that comes to a
// picoliter, one share is rounded up instead.
type Rounding {
  pool: Int = 0,         // Under a picoliter, times the mix's whole volume, which keeps it exact.
  candidate: Fluid = 0,  // Unless the pool is empty, a fluid whose share may still be rounded up.
}

// Pools what was cut off a fluid's share. Returns the fluid that gets a picoliter for it, if any.
fn Rounding.add(edit self, fluid: Fluid, remainder: Int, whole: Int, edit spout: Spout) -> Fluid? {
  spout.owe(fluid, F64(remainder) / F64(whole))
  is_candidate_owed_more = @pool > 0 and spout.owed[@candidate] >= spout.owed[fluid]
  (owed_more, owed_less) = if is_candidate_owed_more {
    (@candidate, fluid)
  } else {
    (fluid, @candidate)
  }

  @pool += remainder
  if @pool < whole {
    @candidate = owed_more
    return none
  }

  // No share is rounded up twice, so the other fluid is the one that stays in the running.
  @pool -= whole
  @candidate = owed_less
  spout.owe(owed_more, -1.0)
  owed_more
}

// How much less than its exact share of `volume` a fluid gave, times the whole.
spec fn shortfall(held: Int, left: Int, volume: Int, whole: Int) -> Int {
  volume * held - (held - left) * whole
}

// Moves `volume` into `target`, taking each fluid in proportion to its share.
pub fn Mix.pour(edit self, edit target: Mix, volume: Picoliters, edit spout: Spout) {
  require volume <= @volume

  claim @volume == old @volume - volume and target.volume == old target.volume + volume
  claim every fluid: Fluid {
    @amount(fluid) + target.amount(fluid) == (old self).amount(fluid) + (old target).amount(fluid)
  }

  claim every fluid: Fluid { @amount(fluid) <= (old self).amount(fluid) }

  // Each fluid gives its exact share, rounded up or down.
  claim every fluid: Fluid {
    shortfall((old self).amount(fluid), @amount(fluid), volume, old @volume).abs()
      < max(old @volume, 1)
  }

  whole = @volume
  var rounding = Rounding {}
  for fluid in 0..@amounts.size {
    invariant every later in fluid..@amounts.size { @amounts[later] == (old @amounts)[later] }
    invariant rounding.pool == 0 or (0 < rounding.pool < whole and rounding.candidate < fluid)
    invariant (whole - @volume) * whole + rounding.pool == volume * (old @amounts)[..fluid].sum()
    invariant target.volume == old target.volume + whole - @volume
    invariant every done in 0..fluid {
      shortfall((old @amounts)[done], @amounts[done], volume, whole).abs() < max(whole, 1)
    }

    invariant if rounding.pool > 0 {
      shortfall((old @amounts)[rounding.candidate], @amounts[rounding.candidate], volume, whole) > 0
    }

    held = @amounts[fluid]
    if held == 0 { continue }
    (share, remainder) = share_of(volume, held, whole)
    @give(edit target, fluid, share)
    if remainder > 0 and rounding.add(fluid, remainder, whole, edit spout) is some(rounded_up) {
      @give(edit target, rounded_up, 1)
    }
  }
}
