// A plain model of where the marked fluids go, for three pumps. A line is a row of slugs that are
// never stirred together, and volumes are microliters that are never rounded.
import ./bench { Bench }

// It has an amount of each pump's fluid, and then of the priming fluid.
type Slug = [F64; 4]

const nothing: Slug = [0.0; 4]

fn pure_slug(fluid: Size, volume: F64) -> Slug {
  var slug = nothing
  slug[fluid] = volume
  slug
}

fn total(slug: Slug) -> F64 { slug[0] + slug[1] + slug[2] + slug[3] }

fn stir(edit cup: Slug, slug: Slug) {
  for fluid in 0..4 { cup[fluid] += slug[fluid] }
}

fn ladle(edit cup: Slug, volume: F64) -> Slug {
  share = volume / total(cup)
  var taken = nothing
  for fluid in 0..4 {
    taken[fluid] = cup[fluid] * share
    cup[fluid] -= taken[fluid]
  }

  taken
}

// A row's front is its upstream end.
type End = front | back

fn draw(edit row: Deque<Slug>, end: End, volume: F64) -> Slug {
  var taken = nothing
  loop {
    at = if end == :front { 0 } else { row.size - 1 }
    wanted = volume - total(taken)
    if total(row[at]) > wanted {
      stir(edit taken, ladle(edit row[at], wanted))
      return taken
    }

    stir(edit taken, row[at])
    _ = if end == :front { row.pop_front() } else { row.pop_back() }
  }
}

pub type Markers {
  syringes: List<Slug>,
  lines: List<Deque<Slug>>,
  shared: Deque<Slug>,
  pub readonly outlet: [F64; 4] = nothing,
}

fn full_row(fluid: Size, volume: F64) -> Deque<Slug> {
  var row = Deque<Slug>()
  row.push_back(pure_slug(fluid, volume))
  row
}

pub fn Markers.new(setup: Bench) -> Markers {
  pumps = setup.pumps.values()
  Markers {
    syringes: List.filled_by(3, at => pure_slug(at, F64(pumps[at].syringe.volume_ml) * 1000.0)),
    lines: List.filled_by(3, at => full_row(at, F64(pumps[at].line.volume_ul))),
    shared: full_row(3, F64(setup.shared_line.volume_ul)),
  }
}

// What leaves a pump's syringe, and what leaves its line. Either may be negative.
pub data Shift { from_syringe: F64, from_line: F64 }

pub fn Markers.carry(edit self, shifts: [Shift], outflow: F64) {
  var junction = nothing, surplus = 0.0
  for at, shift in shifts {
    if shift.from_syringe > 0.0 {
      @lines[at].push_front(ladle(edit @syringes[at], shift.from_syringe))
    }

    if shift.from_syringe < 0.0 {
      stir(edit @syringes[at], draw(edit @lines[at], :front, -shift.from_syringe))
    }

    if shift.from_line > 0.0 {
      stir(edit junction, draw(edit @lines[at], :back, shift.from_line))
    }

    surplus += shift.from_line
  }

  if surplus < 0.0 { stir(edit junction, draw(edit @shared, :front, -surplus)) }
  for at, shift in shifts {
    if shift.from_line < 0.0 and total(junction) > 0.0 {
      @lines[at].push_back(ladle(edit junction, -shift.from_line))
    }
  }

  if surplus > 0.0 { @shared.push_front(junction) }
  if outflow > 0.0 { stir(edit @outlet, draw(edit @shared, :back, outflow)) }
}

// How much of a fluid is in one pump's syringe and line.
pub fn Markers.in_pump(self, pump: Size, fluid: Size) -> F64 {
  var amount = @syringes[pump][fluid]
  for slug in @lines[pump] { amount += slug[fluid] }
  amount
}
