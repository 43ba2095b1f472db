// Judges a pump's dose in each window of a check, as the run goes on.
import ./bench { Bench, DoseCheck, Percent, Rate, Seconds, Windows }
import ./fluids { Fluid, Picoliters }
import ./motor { Milliseconds }
import ./outcome { Dose, DoseResult }

// What a pump is set to deliver in a window, in eighteenths of a picoliter, which makes it exact.
type Target = Int where 1 <= it <= 500_000_000_000_000_000

fn target_of(rate: Rate, check: DoseCheck) -> Target { 5 * rate.units * check.window_s.units }

// An error is `delivered / target - 1`, and a limit's units are 100,000ths.
fn is_under(delivered: Int, target: Target, check: DoseCheck) -> Bool {
  check.under_percent is some(limit)
    and i128(delivered) * 18 * 100_000 < i128(target) * (100_000 - limit.units)
}

fn is_over(delivered: Int, target: Target, check: DoseCheck) -> Bool {
  check.over_percent is some(limit)
    and i128(delivered) * 18 * 100_000 > i128(target) * (100_000 + limit.units)
}

fn rounded_error(delivered: Int, target: Target) -> Percent {
  units = (18 * delivered - target).mul_div(100_000, target, :half_even)
  Percent.units(units else panic("a syringe's volume is limited"))
}

table dose_of(has_under: Bool, has_over: Bool) -> Dose {
  false | false => :within
  true  | false => :under
  false | true  => :over
  true  | true  => :both
}

// It begins at `start` times the tick, and that many picoliters passed the outlet in it.
type Window { start: Int, delivered: Int }

// A window costs the same however long it is, since it's the difference of two totals.
pub type DoseGauge {
  check: DoseCheck,
  pub readonly fluid: Fluid,
  target: Target,
  tick_s: bench.Period,
  windows: Windows,
  open: Deque<Picoliters>,  // The total as each open window began, with the oldest first.
  lowest: Window? = none,
  highest: Window? = none,
  settled: Int,  // The start after that of the last window that was out.
}

pub fn DoseGauge.new(setup: Bench, check: DoseCheck) -> DoseGauge {
  fluid = setup.pumps.keys().find(check.pump) else panic("the bench was checked")
  pump = setup.pumps[check.pump]
  windows = setup.windows(check, pump)
  var gauge = DoseGauge {
    check,
    fluid,
    target: target_of(pump.rate_ml_h, check),
    tick_s: setup.tick_s,
    windows,
    open: Deque(),
    settled: windows.first,
  }

  gauge.watch(0, 0)
  gauge
}

// Takes the total of the pump's own fluid that has passed the outlet. It has to be called at every
// multiple of the tick, and ignores a tick that was cut short.
pub fn DoseGauge.watch(edit self, now: Milliseconds, total: Picoliters) {
  if now % @tick_s.units != 0 { return }
  ticks = now / @tick_s.units
  if @windows.has(ticks) { @open.push_back(total) }

  start = ticks - @windows.length
  if not @windows.has(start) { return }
  delivered = total - (@open.pop_front() else panic("the window was opened"))
  if @lowest is not some(low) or delivered < low.delivered { @lowest = Window { start, delivered } }
  if @highest is not some(high) or delivered > high.delivered {
    @highest = Window { start, delivered }
  }

  if is_under(delivered, @target, @check) or is_over(delivered, @target, @check) {
    @settled = start + 1
  }
}

fn DoseGauge.time(self, ticks: Int) -> Seconds { Seconds.units(ticks * @tick_s.units) }

// Call it when the run is over.
pub fn DoseGauge.result(self, name: Str) -> DoseResult {
  (some(lowest), some(highest)) = (@lowest, @highest) else panic("a check has a window that counts")
  DoseResult {
    name,
    pump: @check.pump,
    window_s: @check.window_s,
    under_percent: @check.under_percent,
    over_percent: @check.over_percent,
    dose: dose_of(
      is_under(lowest.delivered, @target, @check),
      is_over(highest.delivered, @target, @check),
    ),
    lowest_percent: rounded_error(lowest.delivered, @target),
    lowest_at_s: @time(lowest.start),
    highest_percent: rounded_error(highest.delivered, @target),
    highest_at_s: @time(highest.start),
    settled_s: if @windows.has(@settled) { @time(@settled) } else { none },
  }
}
