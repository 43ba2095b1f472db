// A bench file, with the combinations that its "vary" member asks for.
//
// Each factor has named choices, and each choice is a JSON merge patch (RFC 7396) on the bench. A
// combination takes one choice from each factor. They're numbered from 1, and the last factor
// changes fastest.
import json { Tree }
import ./bench { Bench, Invalid }

data Choice { name: Text, patch: Tree }
data Factor { name: Text, choices: List<Choice> }

pub type Plan { base: Tree, factors: List<Factor>, pub readonly count: Int where it >= 1 }

fn members(tree: Tree, path: Str) -> List<(Text, Tree)> {
  :object(fields) = tree else fail Invalid { message: "{path}: must be an object" }
  List.filled_by(fields.names.size, at => (fields.names[at], fields.values[at]))
}

fn read_factor(name: Str, tree: Tree) -> Factor {
  if not bench.is_name(name) {
    fail Invalid { message: "vary: {json.quote(name)} can't be a name" }
  }

  var choices = List<Choice>()
  for (label, patch) in members(tree, "vary.{name}") {
    if not bench.is_name(label) {
      fail Invalid { message: "vary.{name}: {json.quote(label)} can't be a name" }
    }

    if patch is not :object(_) {
      fail Invalid { message: "vary.{name}.{label}: must be an object" }
    }

    choices.push(Choice { name: label, patch })
  }

  if choices.is_empty() {
    fail Invalid { message: "vary.{name}: needs at least one choice" }
  }

  Factor { name, choices }
}

pub fn read(source: [u8]) -> Plan {
  var base = json.parse(source).tree() catch e { fail Invalid.of(e) }
  var factors = List<Factor>(), count = 1
  if base.remove("vary") is some(vary) {
    for (name, tree) in members(vary, "vary") {
      factor = read_factor(name, tree)
      count = count.checked_mul(factor.choices.size)
        else fail Invalid { message: "vary: there are too many combinations to number" }
      factors.push(factor)
    }
  }

  Plan { base, factors, count }
}

// Objects are merged member by member, a null removes its member, and any other value replaces it.
fn merged(take target: Tree, patch: Tree) -> Tree {
  :object(changes) = patch else return patch
  var merging = if target is :object(_) { target } else { json.from_members([]) }
  for at, name in changes.names {
    if changes.values[at] is :null {
      _ = merging.remove(name)
    } else {
      _ = merging.put(name, merged(merging.get(name) else :null, changes.values[at]))
    }
  }

  merging
}

// The position of each factor's choice.
fn Plan.picks(self, number: Int) -> List<Int> {
  require 1 <= number <= @count

  var picks = List.filled(@factors.size, 0), rest = number - 1
  for at, factor in reverse @factors {
    picks[at] = rest % factor.choices.size
    rest /= factor.choices.size
  }

  picks
}

// Each factor's name, with that of its choice in this combination.
pub fn Plan.choices(self, number: Int) -> Map<Text, Text> {
  var choices = Map<Text, Text>()
  for at, pick in @picks(number) { choices[@factors[at].name] = @factors[at].choices[pick].name }
  choices
}

pub fn Plan.describe(self, number: Int) -> Text {
  choices = @choices(number).map((factor, choice) => "{factor}: {choice}")
  "combination {number} ({choices.join(", ")})"
}

pub fn Plan.is_varied(self) -> Bool { not @factors.is_empty() }

pub fn Plan.bench(self, number: Int) -> Bench {
  var tree = copy @base
  for at, pick in @picks(number) { tree = merged(tree, @factors[at].choices[pick].patch) }
  bench.read(tree) catch e {
    fail if @is_varied() { Invalid { message: "{@describe(number)}: {e.message}" } } else { e }
  }
}
