// The scripted blockages as a run goes on: when each is in place, and which alarm it raised.
import ./bench { Bench, Blockage }
import ./motor { Milliseconds }
import ./rig { Site }

pub data Raised { pump: Size, at: Milliseconds }

// A blockage, and what has come of it so far.
pub type Episode {
  pub readonly blockage: Blockage,
  pub readonly site: Site,
  pub readonly alarm: Raised?,  // The first that it raised.
}
  // Only a pump that feeds the blocked line can raise its alarm, and only after it has begun.
  claim if @alarm is some(alarm) {
    alarm.at > @blockage.at_s.units and (@site == :shared or @site == :pump(alarm.pump))
  }
  // An alarm that comes after its time to clear doesn't count.
  claim if @alarm is some(alarm) and @blockage.clear_after_s is some(wait) {
    alarm.at <= @blockage.at_s.units + wait.units
  }

// Whether this is the given blockage, on the line that it names.
pub spec fn Episode.follows(self, setup: Bench, blockage: Blockage) -> Bool {
  @blockage == blockage and match @site {
    :shared => blockage.line == bench.shared_name
    :pump(at) => at < setup.pumps.size and blockage.line == setup.pumps.keys()[at]
  }
}

// Whether the script has it in place for the millisecond that begins at `time`.
pub spec fn Episode.covers(self, time: Int) -> Bool {
  age = time - @blockage.at_s.units
  age >= 0
    and (if @blockage.clear_after_s is some(wait) { age < wait.units })
    and (if @alarm is some(alarm) and @blockage.clear_after_alarm_s is some(wait) {
      time - alarm.at < wait.units
    })
}

// Whether it neither begins nor clears between the two times.
pub spec fn Episode.is_steady(self, from: Int, until: Int) -> Bool {
  not (from < @blockage.at_s.units < until) and (if @covers(from) { @covers(until - 1) })
}

pub fn Episode.new(setup: Bench, blockage: Blockage) -> Episode {
  claim result.alarm is none and result.follows(setup, blockage)

  site: Site = if blockage.line == bench.shared_name {
    :shared
  } else {
    :pump(setup.pumps.keys().find(blockage.line) else panic("the bench was checked"))
  }

  Episode { blockage, site, alarm: none }
}

// When it clears, as far as that's known yet.
pub fn Episode.clears_at(self) -> Int? {
  by_clock = @blockage.clear_after_s.map(wait => @blockage.at_s.units + wait.units)
  alarm = @alarm else return by_clock
  wait = @blockage.clear_after_alarm_s else return by_clock
  by_alarm = alarm.at + wait.units
  min(by_alarm, by_clock else by_alarm)
}

pub fn Episode.is_in_place(self, now: Milliseconds) -> Bool {
  claim result == @covers(now)

  @blockage.at_s.units <= now and not (@clears_at() is some(end) and end <= now)
}

// The next time after `now` at which it begins or clears.
pub fn Episode.next_change(self, now: Milliseconds) -> Int? {
  claim if result is some(time) { time > now }

  if now < @blockage.at_s.units { return @blockage.at_s.units }
  if @is_in_place(now) { @clears_at() } else { none }
}

// Whether it stands between a pump and the outlet. A pump whose own line is blocked can't feel a
// blockage of the shared line.
fn Episode.holds_back(self, pump: Size, now: Milliseconds, blocked: [Site]) -> Bool {
  is_nearest = match @site {
    :shared => not blocked.has(:pump(pump))
    :pump(other) => other == pump
  }

  is_nearest and @is_in_place(now)
}

// Takes note of an alarm at the end of the tick that began at `from`, with those sites blocked.
pub fn Episode.hear(edit self, alarm: Raised, from: Milliseconds, blocked: [Site]) {
  require from < alarm.at
  proved require @is_steady(from, alarm.at)

  claim @alarm == old @alarm
    or (old @alarm is none and @alarm == alarm and (old self).is_in_place(from))
  claim @is_steady(from, alarm.at)

  if @alarm is none and @holds_back(alarm.pump, from, blocked) { @alarm = alarm }
}

// The milliseconds from the blockage to its alarm.
pub fn Episode.alarm_delay(self) -> Int? { @alarm.map(alarm => alarm.at - @blockage.at_s.units) }

pub type Detection = missed | late | on_time

pub fn Episode.detection(self) -> Detection {
  spec deadline = @blockage.at_s.units + @blockage.alarm_within_s.units
  claim (result == :missed) == (@alarm is none)
  claim (result == :on_time) == (@alarm is some(alarm) and alarm.at <= deadline)

  delay = @alarm_delay() else return :missed
  if delay > @blockage.alarm_within_s.units { :late } else { :on_time }
}
