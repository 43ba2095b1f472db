// Reads the factors that a bench file's "vary" member lists.
import json { Tree }
import ./bench { Invalid }

// Its patch holds just the fields of the bench that it changes.
pub data Choice { factor: Text, name: Text, patch: Tree }

// Where the file has it.
pub fn Choice.path(self) -> Text { "vary.{@factor}.{@name}" }

pub data Factor { choices: List<Choice> }

fn members(tree: Tree, path: Str) -> List<(Text, Tree)> {
  :object(fields) = tree else fail Invalid { message: "{path}: must be an object" }
  List.filled_by(fields.names.size, at => (fields.names[at], fields.values[at]))
}

fn read_factor(name: Str, tree: Tree) -> Factor {
  if not bench.is_name(name) {
    fail Invalid { message: "vary: {json.quote(name)} can't be a name" }
  }

  var choices = List<Choice>()
  for (label, patch) in members(tree, "vary.{name}") {
    if not bench.is_name(label) {
      fail Invalid { message: "vary.{name}: {json.quote(label)} can't be a name" }
    }

    if patch is not :object(_) {
      fail Invalid { message: "vary.{name}.{label}: must be an object" }
    }

    choices.push(Choice { factor: name, name: label, patch })
  }

  if choices.is_empty() {
    fail Invalid { message: "vary.{name}: needs at least one choice" }
  }

  Factor { choices }
}

// Also returns the number of combinations that they make.
pub fn read(vary: Tree) -> (List<Factor>, Int) {
  var factors = List<Factor>(), count = 1
  for (name, tree) in members(vary, "vary") {
    factor = read_factor(name, tree)
    count = count.checked_mul(factor.choices.size)
      else fail Invalid { message: "vary: there are too many combinations to number" }
    factors.push(factor)
  }

  (factors, count)
}
