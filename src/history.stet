// A run's pressures, steps and deliveries over time, as CSV.
import csv
import ./bench { Bench, Microliters, Period, Seconds }
import ./report { fixed }
import ./rig { Rig }
import ./simulation { Run }

// Names go last, so that a spreadsheet can't take one for a formula.
fn headings(setup: Bench) -> List<Text> {
  var cells: List<Text> = ["time_s", "mmhg_shared"]
  for name, _ in setup.pumps {
    for column in ["steps", "force_mmhg", "mmhg", "pumped_ul"] { cells.push("{column}_{name}") }
  }

  for name in setup.fluid_names() { cells.push("delivered_ul_{name}") }
  cells
}

fn row(rig: Rig) -> List<Text> {
  var cells: List<Text> = [Seconds.units(rig.now).text(), fixed(rig.shared().pressure(), 3)]
  for at, motor in rig.motors {
    cells.push("{motor.steps}")
    cells.push(fixed(rig.chamber(at).force(), 3))
    cells.push(fixed(rig.chamber(at).pressure(), 3))
    cells.push(Microliters.units(rig.pumped(at)).text())
  }

  for fluid in 0..rig.plumbing.loaded.size {
    cells.push(Microliters.units(rig.plumbing.outlet.amount(fluid)).text())
  }

  cells
}

// Writes a row at the start, at the first tick that reaches each multiple of `interval`, and at the
// end. Rows never split a tick, so this is the same run that the other commands measure.
pub fn write<E>(setup: Bench, interval: Period, add: fn(Str) fails E) {
  var writer = csv.Writer.for_programs(',', line_ending: :lf), run = Run.new(setup)
  writer.write_row(headings(setup))
  loop {
    writer.write_row(row(run.rig))
    add(writer.take_text())
    if run.is_over() { return }
    due = (run.rig.now / interval.units + 1) * interval.units
    while run.rig.now < due and not run.is_over() { run.step() }
  }
}
