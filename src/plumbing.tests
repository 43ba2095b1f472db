const red = 0
const blue = 1
const priming = 2
const still = Flow { from_syringe: 0, to_junction: 0 }

fn two_pumps() -> Plumbing {
  Plumbing.new([Load { syringe: 5000, line: 100 }, Load { syringe: 900, line: 100 }], 200)
}

fn through(volume: Int) -> Flow { Flow { from_syringe: volume, to_junction: volume } }

test "the priming fluid leaves first, and then the pumps' fluids in proportion" {
  var plumbing = two_pumps()
  for _ in 0..100 { plumbing.carry([through(3), through(1)], 4) }

  expect plumbing.account(priming)
    == Account { loaded: 200, in_pumps: 0, in_shared_line: 0, delivered: 200 }
  expect plumbing.account(red)
    == Account { loaded: 5100, in_pumps: 4800, in_shared_line: 150, delivered: 150 }
  expect plumbing.account(blue)
    == Account { loaded: 1000, in_pumps: 900, in_shared_line: 50, delivered: 50 }
}

test "backflow fills a neighbor's line, and then enters its syringe" {
  var plumbing = two_pumps()
  for _ in 0..13 { plumbing.carry([through(10), through(-10)], 0) }

  expect plumbing.branches[blue].line.measure(red) == 100
  expect plumbing.branches[blue].syringe.amount(red) == 30
  expect plumbing.shared.measure(priming) == 200
}

test "backflow that no pump supplies comes out of the shared line" {
  var plumbing = two_pumps()
  plumbing.carry([through(10), through(-40)], 0)

  expect plumbing.branches[blue].measure(red) == 10
  expect plumbing.branches[blue].measure(priming) == 30
}

test "one tick can pass more than the lines hold" {
  var plumbing = two_pumps()
  plumbing.carry([through(4000), still], 4000)

  expect plumbing.account(red).delivered == 3800
}

// The tests below have four pumps, and move a few picoliters in each of many ticks. Rounding may
// leave a fluid this far from its exact share, however many ticks there are.
const margin = 6.0

type Pump = Int where 0 <= it <= 3
type Trickle = Int where -9 <= it <= 19
type Backflow = Int where 0 <= it <= 500_000

fn four_pumps(priming_volume: Picoliters) -> Plumbing {
  Plumbing.new(List.filled(4, Load { syringe: 1_000_000, line: 100 }), priming_volume)
}

fn Plumbing.carry_through(edit self, volumes: [Int]) {
  @carry(volumes.map(volume => through(volume)), max(volumes.sum(), 0))
}

test "what leaves a syringe has its mix, whichever pump it is and however slow" (
  slow: Pump,
  pushed_in: [Backflow; 4],
  pattern: [Trickle; 3],
) {
  var plumbing = four_pumps(1_000_000)
  for other, volume in pushed_in {
    var volumes = [0; 4]
    volumes[other] += volume
    volumes[slow] -= volume
    plumbing.carry_through(volumes)
  }

  var ahead = [0.0; 5]
  for tick in 0..1000 {
    var volumes = [0; 4]
    volumes[slow] = pattern[tick % 3]
    before = plumbing.branches[slow].syringe
    plumbing.carry_through(volumes)
    if volumes[slow] <= 0 { continue }
    for fluid in 0..5 {
      left = before.amount(fluid) - plumbing.branches[slow].syringe.amount(fluid)
      ahead[fluid] += F64(left) - F64(volumes[slow] * before.amount(fluid)) / F64(before.volume)
      expect ahead[fluid].abs() < margin
    }
  }
}

// Whether the pumps that flow forward have their flows' proportions among these amounts.
fn is_in_proportion(amounts: [Int], volumes: [Int]) -> Bool {
  senders = [0, 1, 2, 3].filter(pump => volumes[pump] > 0)
  each_gives = F64(senders.sum(pump => amounts[pump])) / F64(senders.sum(pump => volumes[pump]))
  senders.all(pump => (F64(amounts[pump]) - each_gives * F64(volumes[pump])).abs() < margin)
}

test "steady flows reach the outlet, and each pump that they flow back into, in proportion" (
  drawn: [Trickle; 4],
) {
  volumes = drawn.map(volume => Int(volume))
  outflow = volumes.sum()
  if outflow <= 0 { return }

  // The shared line stirs 100 ticks' flow at a time, and is flushed of its priming fluid.
  var plumbing = four_pumps(10_000 * outflow)
  for _ in 0..10_000 { plumbing.carry_through(volumes) }
  for _ in 0..300 {
    plumbing.carry_through(volumes)
    expect is_in_proportion(List.filled_by(4, fluid => Int(plumbing.outlet.amount(fluid))), volumes)
  }

  for at, branch in plumbing.branches {
    if volumes[at] < 0 {
      expect is_in_proportion(List.filled_by(4, fluid => branch.measure(fluid)), volumes)
    }
  }
}
