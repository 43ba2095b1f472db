// Tells whether an alarm is a blockage's doing.
//
// While a place is blocked, it has a control: a copy of the rig in which that place, and the way
// from it to the outlet, stayed open. Its motors take the same steps as the real ones, and the
// other pumps' lines are blocked at the same times.
import ./rig { Rig, Site }

pub type Controls { by_site: Map<Site, Rig> = Map() }

pub fn Controls.new() -> Controls { Controls {} }

// A control costs as much to run as the rig, so it's dropped when no alarm is left to judge.
fn can_raise_alarm(site: Site, rig: Rig) -> Bool {
  match site {
    :shared => rig.motors.any(motor => motor.alarm is none)
    :pump(at) => rig.motors[at].alarm is none
  }
}

// Call it before each of the rig's ticks, with the places that are blocked in that tick.
pub fn Controls.prepare(edit self, rig: Rig, blocked: [Site]) {
  watched = blocked.filter(site => can_raise_alarm(site, rig))
  @by_site.retain((site, _) => watched.has(site))
  for site in watched {
    if not @by_site.has(site) { @by_site[site] = copy rig }
  }
}

// Call it after that tick.
pub fn Controls.follow(edit self, rig: Rig, blocked: [Site]) {
  for site, edit control in @by_site {
    control = control.following(rig, blocked.filter(other => other != site and other != :shared))
  }
}

// Whether a blockage is in the pump's way, and its reading would be below its limit otherwise.
pub fn Controls.explain_alarm(self, pump: Size) -> Bool {
  control = @by_site.get(:pump(pump)) else @by_site.get(:shared) else return false
  control.readings[pump] < control.pumps[pump].alarm_mmhg
}
