// The volume that a rate comes to in a time, with no rounding.
//
// A rate is a whole number of microliters an hour, and one of those is 5/18 of a picoliter a
// millisecond. So in eighteenths of a picoliter, every such volume is a whole number.
import ./bench { Rate }

pub type Eighteenths = Int

pub const per_picoliter = 18

fn per_millisecond(rate: Rate) -> Eighteenths { 5 * rate.units }

pub fn at_rate(rate: Rate, milliseconds: Int) -> Eighteenths {
  per_millisecond(rate) * milliseconds
}

// The whole milliseconds that a rate above zero takes to reach that volume.
pub fn time_to_reach(volume: Eighteenths, rate: Rate) -> Int {
  volume.ceil_div(per_millisecond(rate))
}

pub fn from_picoliters(picoliters: Int) -> Eighteenths { picoliters * per_picoliter }

pub fn whole_picoliters(volume: Eighteenths) -> Int { volume / per_picoliter }

expect whole_picoliters(at_rate(1, 3_600_000)) == 1_000_000_000
expect [3, 4].map(milliseconds => whole_picoliters(at_rate(0.001, milliseconds))) == [0, 1]
expect time_to_reach(from_picoliters(1), 0.001) == 4
