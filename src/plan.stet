// A bench file, with the combinations that its "vary" member asks for.
//
// A combination takes one choice from each factor. They're numbered from 1, and the last factor
// changes fastest.
import json { Tree }
import ./bench { Bench, Invalid }
import ./factors { Choice, Factor }
import ./nulls
import ./patches { is_overridden, merged }

pub type Plan { base: Tree, factors: List<Factor>, pub readonly count: Int where it >= 1 }

pub fn read(source: [u8]) -> Plan {
  var base = json.parse(source).tree() catch e { fail Invalid.of(e) }
  (varied, count) = factors.read(base.remove("vary") else json.from_members([]))
  nulls.check_names(base, varied)
  Plan { base, factors: varied, count }
}

// The choice that a combination takes from each factor.
fn Plan.chosen(self, number: Int) -> List<read Choice> {
  require 1 <= number <= @count

  var chosen = List<read Choice>(), rest = number - 1
  for factor in reverse @factors {
    chosen.push(factor.choices[rest % factor.choices.size])
    rest /= factor.choices.size
  }

  chosen.reverse()
  chosen
}

// Each factor's name, with that of its choice in this combination.
pub fn Plan.choices(self, number: Int) -> Map<Text, Text> {
  var choices = Map<Text, Text>()
  for choice in @chosen(number) { choices[choice.factor] = choice.name }
  choices
}

pub fn Plan.describe(self, number: Int) -> Text {
  choices = @choices(number).map((factor, choice) => "{factor}: {choice}")
  "combination {number} ({choices.join(", ")})"
}

pub fn Plan.is_varied(self) -> Bool { not @factors.is_empty() }

// A combination with an overridden choice is invalid, since it would be labeled with a choice that
// never ran.
pub fn Plan.bench(self, number: Int) -> Bench {
  spec taken = @chosen(number)
  claim if succeeds {
    every at, choice in taken { not is_overridden(choice, taken[at + 1..]) }
  }

  chosen = @chosen(number)
  var tree = copy @base
  for at, choice in chosen {
    if is_overridden(choice, chosen[at + 1..]) {
      fail Invalid {
        message: "{@describe(number)}: {choice.path()}: is overridden by later choices",
      }
    }

    tree = merged(tree, choice.patch)
  }

  bench.read(tree) catch e {
    fail if @is_varied() { Invalid { message: "{@describe(number)}: {e.message}" } } else { e }
  }
}
