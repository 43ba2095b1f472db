const red = 0
const blue = 1
const priming = 2
const still = Flow { from_syringe: 0, to_junction: 0 }

fn two_pumps() -> Plumbing {
  Plumbing.new([Load { syringe: 5000, line: 100 }, Load { syringe: 900, line: 100 }], 200)
}

fn through(volume: Int) -> Flow { Flow { from_syringe: volume, to_junction: volume } }

test "the priming fluid leaves first, and then the pumps' fluids in proportion" {
  var plumbing = two_pumps()
  for _ in 0..100 { plumbing.carry([through(3), through(1)], 4) }

  expect plumbing.account(priming)
    == Account { loaded: 200, in_pumps: 0, in_shared_line: 0, delivered: 200 }
  expect plumbing.account(red)
    == Account { loaded: 5100, in_pumps: 4800, in_shared_line: 150, delivered: 150 }
  expect plumbing.account(blue)
    == Account { loaded: 1000, in_pumps: 900, in_shared_line: 50, delivered: 50 }
}

test "backflow fills a neighbor's line, and then enters its syringe" {
  var plumbing = two_pumps()
  for _ in 0..13 { plumbing.carry([through(10), through(-10)], 0) }

  expect plumbing.branches[blue].line.measure(red) == 100
  expect plumbing.branches[blue].syringe.amount(red) == 30
  expect plumbing.shared.measure(priming) == 200
}

test "backflow that no pump supplies comes out of the shared line" {
  var plumbing = two_pumps()
  plumbing.carry([through(10), through(-40)], 0)

  expect plumbing.branches[blue].measure(red) == 10
  expect plumbing.branches[blue].measure(priming) == 30
}

test "one tick can pass more than the lines hold" {
  var plumbing = two_pumps()
  plumbing.carry([through(4000), still], 4000)

  expect plumbing.account(red).delivered == 3800
}
