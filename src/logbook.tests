// Checks every result of a whole run against a plain logbook. That works the rig by hand, watching
// the clock a millisecond at a time, and keeps a copy after each tick. Each result is then read off
// those pages, as README.md defines it. The rig itself is checked in model.tests.
import ./bench { Bench, Blockage, DoseCheck, Microliters, Percent, Pump, Seconds }
import ./drawn
import ./outcome { BlockageResult, DoseResult, Ending, PumpResult, Surge }
import ./rig { Rig, Site, halt }
import ./simulation

type Clamp {
  script: Blockage,
  site: Site,
  alarmed_pump: Int? = none,
  alarmed_at: Int? = none,
  opened_on: Size? = none,  // The number of that page.
}

fn Clamp.is_closed(self, now: Int) -> Bool {
  age = now - @script.at_s.units
  if @script.clear_after_s is some(wait) and age >= wait.units { return false }
  if @script.clear_after_alarm_s is some(wait) and @alarmed_at is some(time) {
    return age >= 0 and now - time < wait.units
  }

  age >= 0
}

fn Clamp.opens_at(self, now: Int) -> Bool { @is_closed(now - 1) and not @is_closed(now) }

// No clamp here opens as much as 3 s after the end.
fn Clamp.opening_after(self, end: Int) -> Seconds? {
  for now in end + 1..end + 3000 {
    if @opens_at(now) { return Seconds.units(now) }
  }

  none
}

fn is_used_up(pump: Pump, steps: Int) -> Bool {
  (steps + 1) * pump.drive.step_ul.units > pump.drive.slack_ul.units + pump.syringe.volume_ml.units
}

fn set_picoliters(pump: Pump, now: Int) -> Int {
  until = min(now, pump.stop_s?.units else now)
  own = pump.rate_ml_h.units * max(until - pump.start_s.units, 0)
  kept_open = min(pump.rate_ml_h, pump.keep_open_ml_h).units * (now - until)
  (own + kept_open) * 1_000_000 / 3_600_000
}

// Whether it's driven in the millisecond before `now`, if it raises no alarm.
fn is_due(pump: Pump, now: Int) -> Bool {
  pump.rate_ml_h > 0
    and pump.start_s.units < now
    and (now <= (pump.stop_s?.units else now) or pump.keep_open_ml_h > 0)
    and not is_used_up(pump, set_picoliters(pump, now - 1) / pump.drive.step_ul.units)
}

fn ends_a_stretch(pump: Pump, now: Int) -> Bool {
  (now == pump.start_s.units or is_due(pump, now))
    and (now == pump.stop_s?.units or not is_due(pump, now + 1))
}

// What a pump reads in the tick between two pages, if it's running.
fn reading(before: Rig, after: Rig, at: Size) -> F64 {
  start = before.chamber(at)
  compression = start.compression + travel(after, at) - travel(before, at)
  stepped = F64(compression) / (start.pump.drive.compliance_ul_per_mmhg * 1e6)
  hold = start.pump.syringe.static_friction_mmhg + start.pressure()
  var forces: List<F64> = [after.chamber(at).force(), if stepped > hold { hold } else { stepped }]
  has_slipped_forward = after.chamber(at).compression < compression
  if has_slipped_forward { forces.push(start.pump.syringe.static_friction_mmhg) }
  forces.max() else panic("there are two or three")
}

type Logbook {
  setup: Bench,
  pages: List<Rig>,
  closed: List<List<Site>> = [],  // What was blocked from each page to the next.
  clamps: List<Clamp>,
  false_alarms: List<Int> = [],
}

fn Logbook.of(setup: Bench) -> Logbook {
  clamps = setup.blockages.values().map(script => Clamp {
    script,
    site: if setup.pumps.keys().find(script.line) is some(pump) { :pump(pump) } else { :shared },
  })

  var rig = Rig.new(setup)
  var book = Logbook { setup, pages: [rig], clamps }
  for now in 1..=setup.duration_s.units {
    is_regular = now % setup.tick_s.units == 0 or rig.pumps.any(pump => ends_a_stretch(pump, now))
    is_scripted = book.clamps.any(
      clamp => clamp.is_closed(now) != clamp.is_closed(now - 1) or book.closes_a_window(clamp, now)
    )
    if not (is_regular or is_scripted or now == setup.duration_s.units) { continue }

    blocked = book.clamps.filter(clamp => clamp.is_closed(now - 1)).map(clamp => clamp.site)
    rig.tick(now, blocked)
    before = book.pages[book.pages.size - 1]
    for at, pump in rig.pumps {
      is_running = is_due(pump, now) and before.motors[at].alarm is none
      is_at_limit = reading(before, rig, at) >= pump.alarm_mmhg
      expect (rig.motors[at].alarm?.at == now) == (is_running and is_at_limit)
    }

    book.pages.push(rig)
    book.closed.push(blocked)
    for pump, motor in rig.motors {
      if motor.alarm?.at == now { book.note_alarm(pump, now, blocked) }
    }

    for edit clamp in book.clamps {
      if clamp.opens_at(now) { clamp.opened_on = book.pages.size - 1 }
    }
  }

  book
}

// Works the rig again from the start, but leaves the way from `site` to the outlet open from when
// that last closed. No pump can alarm, so each is halted where it really did.
fn Logbook.reading_if_open(self, pump: Size, site: Site) -> F64 {
  var setup = copy @setup
  for _, edit unalarmed in setup.pumps { unalarmed.alarm_mmhg = 100_000.0 }

  var rig = Rig.new(setup), before = Rig.new(setup)
  for at, sites in @closed {
    for other, motor in @pages[at].motors {
      if motor.alarm is not none { halt(edit rig, other) }
    }

    before = rig
    is_opened = @closed[at..].all(later => later.has(site))
    rig.tick(
      @pages[at + 1].now,
      sites.filter(each => not (is_opened and [site, :shared].has(each))),
    )
  }

  reading(before, rig, pump)
}

fn Logbook.note_alarm(edit self, pump: Size, now: Int, blocked: [Site]) {
  nearest: Site = if blocked.has(:pump(pump)) { :pump(pump) } else { :shared }
  limit = @setup.pumps.values()[pump].alarm_mmhg
  if not blocked.has(nearest) or @reading_if_open(pump, nearest) >= limit {
    @false_alarms.push(pump)
    return
  }

  for edit clamp in @clamps {
    if clamp.site == nearest and clamp.is_closed(now - 1) and clamp.alarmed_at is none {
      clamp.alarmed_pump = pump
      clamp.alarmed_at = now
    }
  }
}

fn Logbook.first_time(self, since: Seconds, is_reached: fn(Rig) -> Bool) -> Seconds? {
  page = try @pages.first_where(is_reached)
  Seconds.units(page.now) - since
}

// The pump's own fluid that passed the outlet in the ticks that end after its start, and by
// `until`.
fn Logbook.passed_since_start(self, at: Size, until: Int) -> Int {
  var passed = 0
  for number in 1..@pages.size {
    (before, after) = (@pages[number - 1], @pages[number])
    if after.pumps[at].start_s.units < after.now <= until {
      passed += after.plumbing.outlet.amount(at) - before.plumbing.outlet.amount(at)
    }
  }

  passed
}

fn Logbook.ending(self, at: Size, end: Rig) -> Ending {
  if @false_alarms.has(at) { return :false_alarm }
  if end.motors[at].alarm is not none { return :alarm }
  if is_used_up(end.pumps[at], end.motors[at].steps) { return :empty }
  is_going = is_due(end.pumps[at], end.now)
  if is_going and @setup.duration_s > (end.pumps[at].stop_s else @setup.duration_s) {
    return :keep_open
  }

  if is_going { :running } else { :idle }
}

fn Logbook.pump_result(self, at: Size) -> PumpResult {
  var backflow = 0, foreign = 0, peak_mmhg = 0.0
  for number, page in @pages {
    for earlier in @pages[..number] {
      backflow = max(backflow, earlier.pumped(at) - page.pumped(at))
    }

    held = List.filled_by(page.pumps.size + 1, fluid => page.plumbing.branches[at].measure(fluid))
    foreign = max(foreign, held.sum() - held[at])
    peak_mmhg = max(peak_mmhg, page.chamber(at).pressure())
  }

  end = @pages[@pages.size - 1]
  start = end.pumps[at].start_s
  set = set_picoliters(end.pumps[at], end.now)
  delivered = end.plumbing.outlet.amount(at)
  drop = @setup.drop_ul.units
  PumpResult {
    name: @setup.pumps.keys()[at],
    ending: @ending(at, end),
    alarm_s: end.motors[at].alarm.map(alarm => Seconds.units(alarm.at)),
    steps: end.motors[at].steps,
    set_ul: Microliters.units(set),
    pumped_ul: Microliters.units(end.pumped(at)),
    delivered_ul: Microliters.units(delivered),
    error_percent: if set == 0 {
      none
    } else {
      Percent.from_ratio(100 * (delivered - set), set, :half_even)
    },
    flow_delay_s: @first_time(start, page => page.pumped(at) >= drop),
    arrival_delay_s: @first_time(start, page => @passed_since_start(at, page.now) >= drop),
    backflow_ul: Microliters.units(backflow),
    foreign_ul: Microliters.units(foreign),
    peak_mmhg,
  }
}

fn travel(page: Rig, at: Size) -> Int {
  drive = page.pumps[at].drive
  max(page.motors[at].steps * drive.step_ul.units - drive.slack_ul.units, 0)
}

// What has passed the outlet since the opening, less each pump's share.
fn lead(opening: Rig, page: Rig) -> Int {
  var ahead = page.plumbing.outlet.volume - opening.plumbing.outlet.volume
  for at in 0..page.pumps.size {
    driven = travel(page, at) - travel(opening, at)
    left = page.pumped(at) - opening.pumped(at)
    if left > 0 {
      ahead -= if driven < left { driven } else { left }
    }
  }

  ahead
}

// The first page on which the surge was at its largest, up to the given time.
fn Logbook.peak(self, opening: Rig, until: Int) -> read Rig {
  var best = @pages.find_where(page => page.now == opening.now) else panic("it's one of the pages")
  for number, page in @pages {
    if opening.now < page.now <= until and lead(opening, page) > lead(opening, @pages[best]) {
      best = number
    }
  }

  @pages[best]
}

// When the surge's last window closes, as far as the pages so far can tell.
fn Logbook.surge_end(self, opening: Rig) -> Int {
  window = @setup.surge_window_s.units
  var end = opening.now + window
  while end <= @pages[@pages.size - 1].now {
    gain = lead(opening, @peak(opening, end)) - lead(opening, @peak(opening, end - window))
    if gain <= @setup.drop_ul.units { break }
    end += window
  }

  end
}

fn Logbook.closes_a_window(self, clamp: Clamp, now: Int) -> Bool {
  opening = clamp.opened_on else return false
  (now - @pages[opening].now) % @setup.surge_window_s.units == 0
    and @surge_end(@pages[opening]) == now
}

fn Logbook.surge(self, opening: Rig) -> Surge {
  closes_at = @surge_end(opening)
  peak = @peak(opening, closes_at)
  var released_ul = Map<Text, Microliters>()
  for fluid, name in @setup.pumps.keys() + ["priming"] {
    released = peak.plumbing.outlet.amount(fluid) - opening.plumbing.outlet.amount(fluid)
    released_ul[name] = Microliters.units(released)
  }

  Surge {
    volume_ul: Microliters.units(lead(opening, peak)),
    released_ul,
    is_cut_short: closes_at > @setup.duration_s.units,
  }
}

fn Logbook.blockage_result(self, at: Size) -> BlockageResult {
  clamp = @clamps[at]
  delay = clamp.alarmed_at.map(time => Seconds.units(time) - clamp.script.at_s)
  BlockageResult {
    name: @setup.blockages.keys()[at],
    line: clamp.script.line,
    at_s: clamp.script.at_s,
    alarm_within_s: clamp.script.alarm_within_s,
    detection: match delay {
      none => :missed
      some(seconds) => if seconds <= clamp.script.alarm_within_s { :on_time } else { :late }
    },
    alarm_delay_s: delay,
    alarmed_pump: clamp.alarmed_pump.map(pump => @setup.pumps.keys()[pump]),
    cleared_s: clamp.opened_on.map(number => Seconds.units(@pages[number].now)),
    due_to_clear_s: clamp.opening_after(@setup.duration_s.units),
    surge: clamp.opened_on.map(number => @surge(@pages[number])),
  }
}

// The start of each window that counts for a check, in milliseconds.
fn window_starts(setup: Bench, check: DoseCheck) -> List<Int> {
  pump = setup.pumps[check.pump]
  var starts = List<Int>()
  for start in 0..setup.duration_s.units by setup.tick_s.units {
    (from, to) = (Seconds.units(start), Seconds.units(start) + check.window_s)
    is_in_check = check.from_s <= from and to <= (check.to_s else setup.duration_s)
    is_in_schedule = pump.start_s <= from and to <= (pump.stop_s else to)
    if is_in_check and is_in_schedule { starts.push(start) }
  }

  starts
}

fn Logbook.delivered(self, pump: Str, now: Int) -> Int {
  page = @pages.first_where(page => page.now == now) else panic("a tick ends there")
  page.plumbing.outlet.amount(@setup.pumps.keys().find(pump) else panic("it's one of the pumps"))
}

fn Logbook.dose_result(self, name: Str, check: DoseCheck) -> DoseResult {
  // Volumes are in 3,600ths of a picoliter, and each window's is how far it's above the set one.
  set = @setup.pumps[check.pump].rate_ml_h.units * 1000 * check.window_s.units
  windows = window_starts(@setup, check).map(start => {
    volume = @delivered(check.pump, start + check.window_s.units) - @delivered(check.pump, start)
    (Seconds.units(start), 3600 * volume - set)
  })

  under = windows.filter(
    ((_, extra)) => check.under_percent is some(limit) and 100_000 * extra < -limit.units * set
  )
  over = windows.filter(
    ((_, extra)) => check.over_percent is some(limit) and 100_000 * extra > limit.units * set
  )
  lowest = windows.sorted_by(((start, extra)) => (extra, start))[0]
  highest = windows.sorted_by(((start, extra)) => (-extra, start))[0]
  DoseResult {
    name,
    pump: check.pump,
    window_s: check.window_s,
    under_percent: check.under_percent,
    over_percent: check.over_percent,
    dose: if under.is_empty() {
      if over.is_empty() { :within } else { :over }
    } else {
      if over.is_empty() { :under } else { :both }
    },
    lowest_percent: Percent.from_ratio(100 * lowest.1, set, :half_even) else panic("it's small"),
    lowest_at_s: lowest.0,
    highest_percent: Percent.from_ratio(100 * highest.1, set, :half_even) else panic("it's small"),
    highest_at_s: highest.0,
    settled_s: windows
      .map(((start, _)) => start)
      .first_where(start => (under + over).all(((out, _)) => out < start)),
  }
}

// When each surge is over, for the blockages that clear in this run.
pub fn surge_ends(setup: Bench) -> List<Seconds> {
  book = Logbook.of(setup)
  openings = book.clamps.filter_map(clamp => clamp.opened_on)
  openings.map(number => Seconds.units(book.surge_end(book.pages[number])))
}

fn checked_run(setup: Bench) -> outcome.Outcome {
  ran = simulation.simulate(setup)
  book = Logbook.of(setup)
  expect ran.first_drop_s
    == book.first_time(0, page => page.plumbing.outlet.volume >= setup.drop_ul.units)
  for at in 0..setup.pumps.size { expect ran.pumps[at] == book.pump_result(at) }
  for at in 0..setup.blockages.size { expect ran.blockages[at] == book.blockage_result(at) }
  expect ran.dose_checks == setup.dose_checks.map((name, check) => book.dose_result(name, check))
  end = book.pages[book.pages.size - 1].plumbing
  for fluid, account in ran.fluids {
    expect account.in_shared_line_ul.units == end.shared.measure(fluid)
    expect account.delivered_ul.units == end.outlet.amount(fluid)
  }

  ran
}

test "a run's results match the logbook's exactly" (seed: u32) {
  set_time_limit(120s)
  _ = checked_run(drawn.some_checked_bench(seed))
}

test "a run matches the logbook on benches with every kind of result" {
  set_time_limit(120s)
  runs = List.filled_by(400, seed => checked_run(drawn.some_checked_bench(u32(seed))))
  pumps = runs.flat_map(ran => ran.pumps)
  surges = runs.flat_map(ran => ran.blockages).filter_map(blockage => blockage.surge)
  checks = runs.flat_map(ran => ran.dose_checks)
  for verdict in outcome.Verdict.all { expect runs.any(ran => ran.verdict() == verdict) }
  for ending in Ending.all { expect pumps.any(pump => pump.ending == ending) }
  for dose in outcome.Dose.all { expect checks.any(check => check.dose == dose) }
  expect checks.any(check => check.settled_s is none)
  expect checks.any(check => check.dose != :within and check.settled_s is not none)
  expect pumps.any(pump => 0 < pump.foreign_ul < pump.backflow_ul)
  expect surges.any(surge => surge.is_cut_short) and surges.any(surge => surge.volume_ul > 10)
}

test "a run matches the logbook where a drop of a pump's fluid is washed out before its start" {
  set_time_limit(120s)
  var delays = List<Seconds?>()
  for seed in 0..400 {
    setup = drawn.with_waiting_pump(u32(seed))
    at = setup.pumps.size - 1
    delay = checked_run(setup).pumps[at].arrival_delay_s
    early = simulation.simulate(Bench { ..setup, duration_s: setup.pumps["waiting"].start_s })
    if early.pumps[at].delivered_ul >= setup.drop_ul { delays.push(delay) }
  }

  expect delays.count(delay => delay is none) > 5 and delays.count(delay => delay is not none) > 5
}
