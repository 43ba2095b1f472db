// Where each test fluid is: in the syringes, the pumps' lines, the shared line or past the outlet.
//
// Each pump's syringe and line start full of its own fluid, which has the same number as the pump.
// The shared line starts full of priming fluid, which has the next number.
import ./fluids { Fluid, Mix, Picoliters }
import ./tube { Tube }

// What a pump holds at the start.
pub data Load { syringe: Picoliters, line: Picoliters }

// What moves at one pump in one tick, in picoliters. A negative volume moves backward.
pub data Flow { from_syringe: Int, to_junction: Int }

// Where one fluid is, in picoliters.
pub data Account { loaded: Int, in_pumps: Int, in_shared_line: Int, delivered: Int }

// A pump's syringe, and its line as far as the junction.
pub type Branch { pub readonly syringe: Mix, pub readonly line: Tube }

pub spec fn Branch.volume(self) -> Int { @syringe.volume + @line.volume }

pub spec fn Branch.amount(self, fluid: Fluid) -> Int {
  @syringe.amount(fluid) + @line.amount(fluid)
}

pub fn Branch.measure(self, fluid: Fluid) -> Int {
  claim result == @amount(fluid)

  @syringe.amount(fluid) + @line.measure(fluid)
}

// Makes the moves that go toward the junction.
fn Branch.send(edit self, flow: Flow, edit junction: Mix) {
  claim @volume() == (old self).volume() - max(flow.to_junction, 0)
  claim every fluid: Fluid {
    @amount(fluid) + junction.amount(fluid)
      == (old self).amount(fluid) + (old junction).amount(fluid)
  }

  claim every fluid: Fluid { @amount(fluid) <= (old self).amount(fluid) }
  claim every fluid: Fluid {
    if flow.to_junction <= 0 { @amount(fluid) == (old self).amount(fluid) }
  }

  if flow.from_syringe > 0 { @line.fill(:upstream, edit @syringe, flow.from_syringe) }
  if flow.to_junction > 0 { @line.drain(:downstream, edit junction, flow.to_junction) }
}

// Makes the moves that go toward the syringe.
fn Branch.receive(edit self, flow: Flow, edit junction: Mix) {
  claim @volume() == (old self).volume() - min(flow.to_junction, 0)
  claim every fluid: Fluid {
    @amount(fluid) + junction.amount(fluid)
      == (old self).amount(fluid) + (old junction).amount(fluid)
  }

  claim every fluid: Fluid {
    if flow.to_junction >= 0 { @amount(fluid) == (old self).amount(fluid) }
  }

  if flow.to_junction < 0 { @line.fill(:downstream, edit junction, -flow.to_junction) }
  if flow.from_syringe < 0 { @line.drain(:upstream, edit @syringe, -flow.from_syringe) }
}

spec fn in_branches(branches: [Branch], fluid: Fluid) -> Int {
  branches.sum(branch => branch.amount(fluid))
}

pub type Plumbing {
  pub readonly branches: List<Branch>,
  pub readonly shared: Tube,
  pub readonly outlet: Mix,
  pub readonly loaded: List<Int>,
}
  // No fluid is ever lost, made or turned into another.
  claim every fluid: Fluid {
    in_branches(@branches, fluid) + @shared.amount(fluid) + @outlet.amount(fluid)
      == (@loaded.get(fluid) else 0)
  }
  claim every method { @loaded == old @loaded }

pub fn Plumbing.new(loads: [Load], priming: Picoliters) -> Plumbing {
  claim result.loaded == loads.map(load => load.syringe + load.line) + [priming]

  var branches = List<Branch>(), loaded = List<Int>()
  for pump, load in loads {
    invariant loaded == loads[..pump].map(each => each.syringe + each.line)
    invariant every fluid: Fluid { in_branches(branches, fluid) == (loaded.get(fluid) else 0) }

    branches.push(Branch {
      syringe: Mix.pure(pump, load.syringe),
      line: Tube.filled(pump, load.line),
    })

    loaded.push(load.syringe + load.line)
  }

  loaded.push(priming)
  Plumbing { branches, shared: Tube.filled(loads.size, priming), outlet: Mix.empty(), loaded }
}

// Makes one tick's moves. Each place is filled before it's drawn from, so more than a line holds
// can pass through it in one tick.
pub fn Plumbing.carry(edit self, flows: [Flow], outflow: Picoliters) {
  require flows.size == @branches.size

  claim @outlet.volume == old @outlet.volume + outflow and @branches.size == old @branches.size
  claim every at in 0..flows.size {
    @branches[at].volume() == (old @branches)[at].volume() - flows[at].to_junction
  }

  // No fluid goes against the net flow, so none moves where there isn't any.
  claim every fluid: Fluid {
    spec gain = @outlet.amount(fluid) - (old @outlet).amount(fluid)
    gain >= 0 and if outflow == 0 { gain == 0 }
  }

  claim every at in 0..flows.size {
    every fluid: Fluid {
      spec gain = @branches[at].amount(fluid) - (old @branches)[at].amount(fluid)
      (if flows[at].to_junction >= 0 { gain <= 0 }) and if flows[at].to_junction == 0 { gain == 0 }
    }
  }

  var junction = Mix.empty()
  for pump, flow in flows {
    // Whatever has left the branches is waiting in the junction.
    invariant every fluid: Fluid {
      in_branches(@branches, fluid) + junction.amount(fluid) == in_branches(old @branches, fluid)
    }

    invariant every at in 0..flows.size {
      @branches[at].volume()
        == (old @branches)[at].volume() - if at < pump { max(flows[at].to_junction, 0) } else { 0 }
    }

    @branches[pump].send(flow, edit junction)
  }

  // Backflow takes what the other pumps have just sent, and then draws on the shared line.
  backflow = flows.sum(flow => max(-flow.to_junction, 0))
  if backflow > junction.volume {
    @shared.drain(:upstream, edit junction, backflow - junction.volume)
  }

  for pump, flow in flows {
    invariant every fluid: Fluid {
      in_branches(@branches, fluid) + junction.amount(fluid) + @shared.amount(fluid)
        == in_branches(old @branches, fluid) + (old @shared).amount(fluid)
    }

    @branches[pump].receive(flow, edit junction)
  }

  @shared.fill(:upstream, edit junction, junction.volume)
  @shared.drain(:downstream, edit @outlet, outflow)
}

// Each place is measured, and none is worked out from the others.
pub fn Plumbing.account(self, fluid: Fluid) -> Account {
  require fluid < @loaded.size

  claim result.loaded == @loaded[fluid] and result.delivered == @outlet.amount(fluid)
  claim result.in_pumps + result.in_shared_line + result.delivered == result.loaded

  Account {
    loaded: @loaded[fluid],
    in_pumps: @branches.sum(branch => branch.measure(fluid)),
    in_shared_line: @shared.measure(fluid),
    delivered: @outlet.amount(fluid),
  }
}
