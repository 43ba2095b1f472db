// The contents of a length of tubing. Fluid moves along it as a plug, in either direction.
import ./fluids { Fluid, Mix, Picoliters, Spout }

// Fluid that enters is stirred with at most this fraction of the tube's contents.
const parcels_per_tube = 100

pub type End = upstream | downstream

// A spout for each end of a tube.
type Spouts { upstream: Spout = Spout.new(), downstream: Spout = Spout.new() }

fn Spouts.at(self, end: End) -> edit Spout {
  match end {
    :upstream => @upstream
    :downstream => @downstream
  }
}

// The parcels are in order from the upstream end.
pub type Tube {
  parcels: List<Mix>,
  pub readonly volume: Picoliters,
  // Fluid goes four ways, in or out at either end, and each way makes up its own rounding.
  ways_in: Spouts = Spouts {},
  ways_out: Spouts = Spouts {},
}
  claim @volume == @parcels.sum(parcel => parcel.volume)

pub fn Tube.filled(fluid: Fluid, volume: Picoliters) -> Tube {
  claim result.volume == volume
  claim every other: Fluid {
    result.amount(other) == if other == fluid { volume } else { 0 }
  }

  Tube { parcels: [Mix.pure(fluid, volume)], volume }
}

pub spec fn Tube.amount(self, fluid: Fluid) -> Int { @parcels.sum(parcel => parcel.amount(fluid)) }

pub fn Tube.measure(self, fluid: Fluid) -> Int {
  claim result == @amount(fluid)

  @parcels.sum(parcel => parcel.amount(fluid))
}

fn Tube.position_of(self, end: End) -> Int {
  match end {
    :upstream => 0
    :downstream => @parcels.size - 1
  }
}

// Moves `volume` from `source` into one end of the tube.
pub fn Tube.fill(edit self, end: End, edit source: Mix, volume: Picoliters) {
  require volume <= source.volume

  claim @volume == old @volume + volume and source.volume == old source.volume - volume
  claim every fluid: Fluid {
    @amount(fluid) + source.amount(fluid) == (old self).amount(fluid) + (old source).amount(fluid)
  }

  if volume == 0 { return }
  has_room = @parcels.get(@position_of(end)) is some(parcel)
    and parcel.volume + volume <= @volume / parcels_per_tube
  if not has_room {
    match end {
      :upstream => @parcels.insert(0, Mix.empty())
      :downstream => @parcels.push(Mix.empty())
    }
  }

  at = @position_of(end)
  source.pour(edit @parcels[at], volume, edit @ways_in.at(end))
  @volume += volume
}

// Moves `volume` out of one end of the tube into `target`.
pub fn Tube.drain(edit self, end: End, edit target: Mix, volume: Picoliters) {
  require volume <= @volume

  claim @volume == old @volume - volume and target.volume == old target.volume + volume
  claim every fluid: Fluid {
    @amount(fluid) + target.amount(fluid) == (old self).amount(fluid) + (old target).amount(fluid)
  }

  claim every fluid: Fluid { target.amount(fluid) >= (old target).amount(fluid) }
  claim every fluid: Fluid {
    if volume == 0 { target.amount(fluid) == (old target).amount(fluid) }
  }

  var wanted: Int = volume
  while wanted > 0 {
    at = @position_of(end)
    part = min(wanted, @parcels[at].volume)
    @parcels[at].pour(edit target, part, edit @ways_out.at(end))
    if @parcels[at].volume == 0 { _ = @parcels.remove(at) }
    @volume -= part
    wanted -= part
  }
}
