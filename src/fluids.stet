// Marked test fluids, and mixtures of them.
//
// Volumes are whole picoliters, so the account of each fluid is exact.

pub type Picoliters = Int where it >= 0

// A fluid's position in the bench's list of fluids.
pub type Fluid = Size

// A well-stirred body of fluid. It holds none of any fluid past the end of `amounts`.
pub type Mix { amounts: List<Picoliters>, pub readonly volume: Picoliters }
  claim @volume == @amounts.sum()

pub fn Mix.empty() -> Mix {
  claim result.volume == 0
  claim every fluid: Fluid { result.amount(fluid) == 0 }

  Mix { amounts: [], volume: 0 }
}

pub fn Mix.pure(fluid: Fluid, volume: Picoliters) -> Mix {
  claim result.volume == volume
  claim every other: Fluid {
    result.amount(other) == if other == fluid { volume } else { 0 }
  }

  var mix = Mix.empty()
  mix.add(fluid, volume)
  mix
}

pub fn Mix.amount(self, fluid: Fluid) -> Picoliters {
  claim result <= @volume

  @amounts.get(fluid) else 0
}

fn Mix.add(edit self, fluid: Fluid, volume: Picoliters) {
  claim @volume == old @volume + volume
  claim every other: Fluid {
    @amount(other) == (old self).amount(other) + if other == fluid { volume } else { 0 }
  }

  if fluid >= @amounts.size { @amounts.grow_to(fluid + 1, 0) }
  @amounts[fluid] += volume
  @volume += volume
}

// Moves `volume` into `target`, taking each fluid in proportion to its share.
pub fn Mix.pour(edit self, edit target: Mix, volume: Picoliters) {
  require volume <= @volume

  claim @volume == old @volume - volume and target.volume == old target.volume + volume
  claim every fluid: Fluid {
    @amount(fluid) + target.amount(fluid) == (old self).amount(fluid) + (old target).amount(fluid)
  }

  claim every fluid: Fluid { @amount(fluid) <= (old self).amount(fluid) }

  // Each share comes out of what's still wanted, so the rounded shares add up to `volume`.
  var wanted: Int = volume, unvisited: Int = @volume
  for fluid in 0..@amounts.size {
    invariant unvisited == @amounts[fluid..].sum() and 0 <= wanted <= unvisited
    invariant @volume == old @volume - volume + wanted and @volume == @amounts.sum()
    invariant target.volume == old target.volume + volume - wanted

    held = @amounts[fluid]
    if held == 0 { continue }
    share = wanted.mul_div(held, unvisited, :floor) else panic("a share is at most the whole")
    @amounts[fluid] -= share
    @volume -= share
    target.add(fluid, share)
    wanted -= share
    unvisited -= held
  }
}
