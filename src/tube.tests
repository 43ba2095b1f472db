fn Tube.feed(edit self, end: End, fluid: Fluid, volume: Picoliters) {
  var source = Mix.pure(fluid, volume)
  @fill(end, edit source, volume)
}

// Returns how much of fluids 0, 1 and 2 came out.
fn Tube.tap(edit self, end: End, volume: Picoliters) -> List<Int> {
  var cup = Mix.empty()
  @drain(end, edit cup, volume)
  List.filled_by(3, fluid => Int(cup.amount(fluid)))
}

test "a marker comes out only after all that was ahead of it" {
  var tube = Tube.filled(0, 10_000)
  for _ in 0..1000 {
    tube.feed(:upstream, 1, 10)
    expect tube.tap(:downstream, 10) == [10, 0, 0]
  }

  expect tube.tap(:downstream, 10) == [0, 10, 0]
  expect tube.parcels.size <= 2 * parcels_per_tube
}

test "backflow leaves again before the tube's own fluid" {
  var tube = Tube.filled(0, 10_000)
  tube.feed(:downstream, 2, 500)
  expect tube.tap(:downstream, 600) == [100, 0, 500]
}

test "a marker is stirred with at most 1% of the tube" {
  var tube = Tube.filled(0, 10_000)
  for _ in 0..each(0..250) { tube.feed(:upstream, 1, 1) }
  ahead = tube.volume
  for _ in 0..200 { tube.feed(:upstream, 2, 1) }
  expect tube.tap(:downstream, ahead - tube.volume / 100)[2] == 0
}

type Move { is_fill: Bool, end: End, fluid: Int where 0 <= it <= 2, volume: Int where 0 <= it <= 9 }

// A tube this small never stirs two picoliters together.
test "a small tube matches a row of single picoliters" (moves: List<Move>) {
  var tube = Tube.filled(0, 20), row = List.filled(20, 0)
  for move in moves {
    if move.is_fill and row.size < 150 {
      tube.feed(move.end, move.fluid, move.volume)
      for _ in 0..move.volume {
        row.insert(if move.end == :upstream { 0 } else { row.size }, move.fluid)
      }
    } else if move.volume <= row.size {
      var expected = List.filled(3, 0)
      for _ in 0..move.volume {
        fluid = row.remove(if move.end == :upstream { 0 } else { row.size - 1 })
        expected[fluid] += 1
      }

      expect tube.tap(move.end, move.volume) == expected
    }
  }
}
