// A bench file, with the combinations that its "vary" member asks for.
//
// Each factor has named choices, and each choice is a JSON merge patch (RFC 7396) on the bench. A
// combination takes one choice from each factor. They're numbered from 1, and the last factor
// changes fastest.
import json { Tree }
import ./bench { Bench, Invalid }
import ./factors { Choice, Factor }
import ./nulls

pub type Plan { base: Tree, factors: List<Factor>, pub readonly count: Int where it >= 1 }

pub fn read(source: [u8]) -> Plan {
  var base = json.parse(source).tree() catch e { fail Invalid.of(e) }
  (varied, count) = factors.read(base.remove("vary") else json.from_members([]))
  nulls.check_names(base, varied)
  Plan { base, factors: varied, count }
}

// Objects are merged member by member, a null removes its member, and any other value replaces it.
fn merged(take target: Tree, patch: Tree) -> Tree {
  :object(changes) = patch else return patch
  var merging = if target is :object(_) { target } else { json.from_members([]) }
  for at, name in changes.names {
    if changes.values[at] is :null {
      _ = merging.remove(name)
    } else {
      _ = merging.put(name, merged(merging.get(name) else :null, changes.values[at]))
    }
  }

  merging
}

// The choice that a combination takes from each factor.
fn Plan.chosen(self, number: Int) -> List<read Choice> {
  require 1 <= number <= @count

  var chosen = List<read Choice>(), rest = number - 1
  for factor in reverse @factors {
    chosen.push(factor.choices[rest % factor.choices.size])
    rest /= factor.choices.size
  }

  chosen.reverse()
  chosen
}

// Each factor's name, with that of its choice in this combination.
pub fn Plan.choices(self, number: Int) -> Map<Text, Text> {
  var choices = Map<Text, Text>()
  for choice in @chosen(number) { choices[choice.factor] = choice.name }
  choices
}

pub fn Plan.describe(self, number: Int) -> Text {
  choices = @choices(number).map((factor, choice) => "{factor}: {choice}")
  "combination {number} ({choices.join(", ")})"
}

pub fn Plan.is_varied(self) -> Bool { not @factors.is_empty() }

// Whether a patch sets or removes anything.
fn has_field(patch: Tree) -> Bool {
  :object(changes) = patch else return true
  changes.values.any(has_field)
}

// Whether it sets anything.
fn has_value(patch: Tree) -> Bool {
  :object(changes) = patch else return patch is not :null
  changes.values.any(has_value)
}

// Whether each field that `patch` sets or removes gets a value from one of the `later` patches. Any
// value inside a removed part brings it back.
fn is_given_again(patch: Tree, later: [read Tree]) -> Bool {
  :object(changes) = patch else return later.any(has_value)
  for at, name in changes.names {
    if not is_given_again(changes.values[at], later.filter_map(other => other.get(name))) {
      return false
    }
  }

  true
}

fn is_overridden(choice: Choice, later: [read Choice]) -> Bool {
  if not has_field(choice.patch) { return false }
  if nulls.clears_a_section(choice.patch) { return false }
  var patches = List<read Tree>()
  for other in later { patches.push(other.patch) }
  is_given_again(choice.patch, patches)
}

// A combination with an overridden choice is invalid, since it would be labeled with a choice that
// never ran.
pub fn Plan.bench(self, number: Int) -> Bench {
  spec taken = @chosen(number)
  claim if succeeds {
    every at, choice in taken { not is_overridden(choice, taken[at + 1..]) }
  }

  chosen = @chosen(number)
  var tree = copy @base
  for at, choice in chosen {
    if is_overridden(choice, chosen[at + 1..]) {
      fail Invalid {
        message: "{@describe(number)}: {choice.path()}: is overridden by later choices",
      }
    }

    tree = merged(tree, choice.patch)
  }

  bench.read(tree) catch e {
    fail if @is_varied() { Invalid { message: "{@describe(number)}: {e.message}" } } else { e }
  }
}
