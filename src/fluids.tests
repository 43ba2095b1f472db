type Amount = Int where 0 <= it <= 1_000_000_000_000

fn mix_of(amounts: [Int]) -> Mix {
  var mix = Mix.empty()
  for fluid, amount in amounts { mix.add(fluid, amount) }
  mix
}

test "a pour takes each fluid in proportion" {
  var source = mix_of([600, 0, 300, 100]), target = Mix.pure(1, 5), spout = Spout.new()
  source.pour(edit target, 100, edit spout)
  expect source == mix_of([540, 0, 270, 90])
  expect target == mix_of([60, 5, 30, 10])
}

test "shares that don't divide evenly still add up" {
  var source = mix_of([1, 1, 1]), target = Mix.empty(), spout = Spout.new()
  source.pour(edit target, 2, edit spout)
  expect (source.volume, target.volume) == (1, 2)
}

fn check_shares(amounts: [Amount; 3], asked: Amount) {
  before = mix_of([amounts[0], amounts[1], amounts[2]])
  if before.volume == 0 { return }
  volume = min(asked, before.volume)
  var source = copy before, target = Mix.empty(), spout = Spout.new()
  source.pour(edit target, volume, edit spout)

  for fluid in 0..3 {
    // It's under 1 pL off. Both sides are multiplied by the whole, since floats would round.
    whole = i128(before.volume)
    expect (i128(target.amount(fluid)) * whole - i128(volume) * i128(amounts[fluid])).abs() < whole
    expect source.amount(fluid) + target.amount(fluid) == amounts[fluid]
  }
}

test "a share is within rounding of its exact value" (amounts: [Amount; 3], asked: Amount) {
  check_shares(amounts, asked)
}

test "a share is within rounding of its exact value when one fluid dwarfs the others" {
  check_shares([1, 1, 57_289_087_887], 57_289_087_887)
}

type Speck = Int where 0 <= it <= 12
type SmallPour { amounts: [Speck; 5], asked: Speck }

test "a spout's rounding doesn't build up, even if each pour is of another mix" (
  pattern: [SmallPour; 4],
) {
  var target = Mix.empty(), spout = Spout.new(), exact = [0.0; 5]
  for tick in 0..2000 {
    pour = pattern[tick % 4]
    var source = mix_of(pour.amounts.map(amount => Int(amount)))
    if source.volume == 0 { continue }
    volume = min(pour.asked, source.volume)
    for fluid, held in pour.amounts { exact[fluid] += F64(volume * held) / F64(source.volume) }
    source.pour(edit target, volume, edit spout)
    for fluid in 0..5 {
      expect (F64(target.amount(fluid)) - exact[fluid]).abs() < 5.0
    }
  }
}
