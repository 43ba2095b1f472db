// Judges a pump's dose in each window of a check, as the run goes on.
import ./bench { Bench, DoseCheck, Percent, Pump, Rate, Seconds, Windows }
import ./fluids { Fluid, Picoliters }
import ./motor { Milliseconds }
import ./outcome { Dose, DoseResult }
import ./volumes { Eighteenths }

// What a pump is set to deliver in a window.
type Target = Eighteenths where 1 <= it <= 500_000_000_000_000_000

fn target_of(rate: Rate, check: DoseCheck) -> Target { volumes.at_rate(rate, check.window_s.units) }

// The claims work out a window's set volume for themselves, so that they can check `volumes`.
// Theirs is scaled: it's in 3,600,000ths of a picoliter. Their errors are in thousandths of a
// percent.
spec fn scaled_set_volume(rate: Rate, check: DoseCheck) -> Int {
  rate.units * 1_000_000 * check.window_s.units
}

spec fn rescaled(target: Target) -> Int { target * (3_600_000 / 18) }

// How far the exact error of that delivery is above `error`, times the set volume.
spec fn above(error: Int, delivered: Int, set: Int) -> Int {
  100_000 * (3_600_000 * delivered - set) - error * set
}

spec fn is_too_little(delivered: Int, set: Int, check: DoseCheck) -> Bool {
  check.under_percent is some(limit) and above(-limit.units, delivered, set) < 0
}

spec fn is_too_much(delivered: Int, set: Int, check: DoseCheck) -> Bool {
  check.over_percent is some(limit) and above(limit.units, delivered, set) > 0
}

// An error is `delivered / target - 1`, and a limit's units are 100,000ths.
fn is_under(delivered: Int, target: Target, check: DoseCheck) -> Bool {
  claim result == is_too_little(delivered, rescaled(target), check)

  check.under_percent is some(limit)
    and i128(delivered) * volumes.per_picoliter * 100_000 < i128(target) * (100_000 - limit.units)
}

fn is_over(delivered: Int, target: Target, check: DoseCheck) -> Bool {
  claim result == is_too_much(delivered, rescaled(target), check)

  check.over_percent is some(limit)
    and i128(delivered) * volumes.per_picoliter * 100_000 > i128(target) * (100_000 + limit.units)
}

fn rounded_error(delivered: Int, target: Target) -> Percent {
  claim 2 * above(result.units, delivered, rescaled(target)).abs() <= rescaled(target)

  units = (volumes.from_picoliters(delivered) - target).mul_div(100_000, target, :half_even)
  Percent.units(units else panic("a syringe's volume is limited"))
}

table dose_of(has_under: Bool, has_over: Bool) -> Dose {
  false | false => :within
  true  | false => :under
  false | true  => :over
  true  | true  => :both
}

// It begins at `start` times the tick, and that many picoliters passed the outlet in it.
type Window { start: Int, delivered: Int }

// A window costs the same however long it is, since it's the difference of two totals.
pub type DoseGauge {
  check: DoseCheck,
  pub readonly fluid: Fluid,
  target: Target,
  tick_s: bench.Period,
  windows: Windows,
  open: Deque<Picoliters>,  // The total as each open window began, with the oldest first.
  lowest: Window? = none,
  highest: Window? = none,
  settled: Int,  // The start after that of the last window that was out.
  // The total at each multiple of the tick so far.
  pub readonly totals: ProofOnly<List<Int>> = proof_only([]),
}
  claim @windows.first >= 0 and @windows.length >= 1
  // `open` has the total for each window that has begun and not yet closed.
  claim @open.size == max(min(@totals.size, @windows.last + 1) - @oldest_open(), 0)
  claim every at in 0..@open.size { @open[at] == @totals[@oldest_open() + at] }
  // The lowest and the highest are the earliest windows that no other is beyond.
  claim if @lowest is some(low) {
    @has_closed(low.start) and low.delivered == @delivered(low.start)
  }
  claim if @highest is some(high) {
    @has_closed(high.start) and high.delivered == @delivered(high.start)
  }
  claim every start: Int {
    if @has_closed(start) {
      @lowest is some(low)
        and @highest is some(high)
        and low.delivered <= @delivered(start) <= high.delivered
        and (if start < low.start { low.delivered < @delivered(start) })
        and (if start < high.start { @delivered(start) < high.delivered })
    }
  }
  // `settled` follows the last window that was out, or is the first if none was.
  claim @settled == @windows.first or (@has_closed(@settled - 1) and @is_out(@settled - 1))
  claim every start: Int {
    if @has_closed(start) and @is_out(start) { start < @settled }
  }

spec fn DoseGauge.oldest_open(self) -> Int { max(@windows.first, @totals.size - @windows.length) }

spec fn DoseGauge.has_closed(self, start: Int) -> Bool {
  @windows.first <= start <= @windows.last and start + @windows.length < @totals.size
}

spec fn DoseGauge.delivered(self, start: Int) -> Int {
  (@totals.get(start + @windows.length) else 0) - (@totals.get(start) else 0)
}

spec fn DoseGauge.is_out(self, start: Int) -> Bool {
  is_too_little(@delivered(start), rescaled(@target), @check)
    or is_too_much(@delivered(start), rescaled(@target), @check)
}

// Whether a window that counts begins at that time, and its error rounds to this one.
spec fn DoseGauge.has_error(self, begins: Seconds, error: Percent) -> Bool {
  any start in @windows.first..=@windows.last {
    start * @tick_s.units == begins.units
      and 2 * above(error.units, @delivered(start), rescaled(@target)).abs() <= rescaled(@target)
  }
}

// Whether this is the gauge for that check of the bench.
pub spec fn DoseGauge.follows(self, setup: Bench, check: DoseCheck) -> Bool {
  @check == check
    and @tick_s == setup.tick_s
    and @fluid < setup.pumps.size
    and setup.pumps.keys()[@fluid] == check.pump
    and rescaled(@target) == scaled_set_volume(setup.pumps.values()[@fluid].rate_ml_h, check)
    and @windows.length * @tick_s.units == check.window_s.units
    and @windows.last + @windows.length <= setup.duration_s.units / @tick_s.units
    and every start: Int {
      (@windows.first <= start <= @windows.last)
        == setup.counts(check, setup.pumps.values()[@fluid], start * @tick_s.units)
    }
}

// Whether it has a total for each multiple of the tick until `now`, and any for `now` is `total`.
pub spec fn DoseGauge.is_current(self, now: Int, total: Int) -> Bool {
  @totals.size == now / @tick_s.units + 1
    and if now % @tick_s.units == 0 { @totals.last() == total }
}

// Whether it has a total for each multiple of the tick before `now`, if that is one too.
pub spec fn DoseGauge.is_ready_for(self, now: Int) -> Bool {
  if now % @tick_s.units == 0 { now / @tick_s.units == @totals.size }
}

pub fn DoseGauge.new(setup: Bench, check: DoseCheck) -> DoseGauge {
  require (check.to_s else setup.duration_s) <= setup.duration_s

  claim result.follows(setup, check) and result.is_current(0, 0)

  fluid = setup.pumps.keys().find(check.pump) else panic("the bench was checked")
  pump = setup.pumps.values()[fluid]
  windows = setup.windows(check, pump)
  var gauge = DoseGauge {
    check,
    fluid,
    target: target_of(pump.rate_ml_h, check),
    tick_s: setup.tick_s,
    windows,
    open: Deque(),
    settled: windows.first,
  }

  gauge.watch(0, 0)
  gauge
}

// Takes the total of the pump's own fluid that has passed the outlet. It has to be called at every
// multiple of the tick, and ignores a tick that was cut short.
pub fn DoseGauge.watch(edit self, now: Milliseconds, total: Picoliters) {
  proved require @is_ready_for(now)

  claim @totals == if now % @tick_s.units == 0 { old @totals + [total] } else { old @totals }

  if now % @tick_s.units != 0 { return }
  ticks = now / @tick_s.units
  @totals = proof_only(@totals + [total])
  if @windows.has(ticks) { @open.push_back(total) }

  start = ticks - @windows.length
  if not @windows.has(start) { return }
  delivered = total - (@open.pop_front() else panic("the window was opened"))
  if @lowest is not some(low) or delivered < low.delivered { @lowest = Window { start, delivered } }
  if @highest is not some(high) or delivered > high.delivered {
    @highest = Window { start, delivered }
  }

  if is_under(delivered, @target, @check) or is_over(delivered, @target, @check) {
    @settled = start + 1
  }
}

fn DoseGauge.time(self, ticks: Int) -> Seconds { Seconds.units(ticks * @tick_s.units) }

// Whether a check's result is true of every window that counts, given its pump's total at each
// multiple of the tick.
pub spec fn is_true_of(
  reported: DoseResult,
  setup: Bench,
  check: DoseCheck,
  pump: Pump,
  totals: [Int],
) -> Bool {
  tick = setup.tick_s.units
  length = check.window_s.units / tick
  set = scaled_set_volume(pump.rate_ml_h, check)
  every start: Int {
    if setup.counts(check, pump, start * tick) {
      0 <= start and start + length < totals.size and {
        delivered = totals[start + length] - totals[start]
        (if is_too_little(delivered, set, check) { reported.dose is :under | :both })
          and (if is_too_much(delivered, set, check) { reported.dose is :over | :both })
          and 2 * above(reported.lowest_percent.units, delivered, set) >= -set
          and 2 * above(reported.highest_percent.units, delivered, set) <= set
      }
    }
  }
}

// Call it when the run is over.
pub fn DoseGauge.result(self, name: Str) -> DoseResult {
  proved require @windows.last + @windows.length < @totals.size

  spec set = rescaled(@target)
  claim result.name == name and result.pump == @check.pump and result.window_s == @check.window_s
  claim result.under_percent == @check.under_percent and result.over_percent == @check.over_percent

  // A limit is reported as broken exactly if a window broke it.
  claim (result.dose is :under | :both)
    == any start in @windows.first..=@windows.last { is_too_little(@delivered(start), set, @check) }
  claim (result.dose is :over | :both)
    == any start in @windows.first..=@windows.last { is_too_much(@delivered(start), set, @check) }

  // No window is beyond the reported errors by more than their rounding.
  claim every start in @windows.first..=@windows.last {
    2 * above(result.lowest_percent.units, @delivered(start), set) >= -set
      and 2 * above(result.highest_percent.units, @delivered(start), set) <= set
  }

  // Each of them is the error of a window that counts, which begins at the reported time.
  claim @has_error(result.lowest_at_s, result.lowest_percent)
  claim @has_error(result.highest_at_s, result.highest_percent)

  (some(lowest), some(highest)) = (@lowest, @highest) else panic("a check has a window that counts")
  DoseResult {
    name,
    pump: @check.pump,
    window_s: @check.window_s,
    under_percent: @check.under_percent,
    over_percent: @check.over_percent,
    dose: dose_of(
      is_under(lowest.delivered, @target, @check),
      is_over(highest.delivered, @target, @check),
    ),
    lowest_percent: rounded_error(lowest.delivered, @target),
    lowest_at_s: @time(lowest.start),
    highest_percent: rounded_error(highest.delivered, @target),
    highest_at_s: @time(highest.start),
    settled_s: if @windows.has(@settled) { @time(@settled) } else { none },
  }
}
