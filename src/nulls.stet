// What a choice's nulls remove, going by the shape of a bench. The bench's reader never sees them,
// so it can't refuse one that's misspelled.
import format { Shape }
import json { Tree }
import ./bench { Bench, Invalid }
import ./factors { Factor }

const bench_shape = format.layout<Bench, json.Format>.shape()

// What a bench has under that name, if it can have anything there.
fn member_shape(shape: Shape, name: Str) -> Shape? {
  match shape {
    :checked(inner, _) => member_shape(inner, name)
    :record(fields) => fields.first_where(field => field.name == name)?.shape
    :map(_, value, _) => value
    else => none
  }
}

// A section is a part of a bench whose members the user names, such as its pumps.
fn is_section(shape: Shape) -> Bool { shape is :map(_, _, _) }

// The names that lead to a member, from the top of a bench.
type Place = List<Text>

fn add_objects(tree: Tree, place: Place, edit objects: Set<Place>) {
  :object(fields) = tree else return
  objects.add(place)
  for at, name in fields.names {
    add_objects(fields.values[at], copy place + [name], edit objects)
  }
}

// A null has to name a field, or a member of a section that's one of the file's `objects`.
fn check_removals(choice: Str, patch: Tree, place: Place, shape: Shape, objects: Set<Place>) {
  :object(changes) = patch else return
  for at, name in changes.names {
    member = copy place + [name]
    inner = member_shape(shape, name)
    if changes.values[at] is not :null {
      if inner is some(known) {
        check_removals(choice, changes.values[at], member, known, objects)
      }

      continue
    }

    path = "{choice}.{member.join(".")}"
    if inner is none {
      fail Invalid { message: "{path}: there's no such field to remove" }
    }

    if is_section(shape) and not objects.has(member) {
      fail Invalid { message: "{path}: neither the bench nor any choice has that name" }
    }
  }
}

// Refuses a null, in any choice, whose name no combination could have.
pub fn check_names(base: Tree, varied: [Factor]) {
  var objects = Set<Place>()
  add_objects(base, [], edit objects)
  for factor in varied {
    for choice in factor.choices { add_objects(choice.patch, [], edit objects) }
  }

  for factor in varied {
    for choice in factor.choices {
      check_removals(choice.path(), choice.patch, [], bench_shape, objects)
    }
  }
}

// Whether the patch has a null for a whole section.
pub fn clears_a_section(patch: Tree) -> Bool {
  :object(changes) = patch else return false
  for at, name in changes.names {
    if changes.values[at] is :null
        and member_shape(bench_shape, name) is some(shape)
        and is_section(shape) {
      return true
    }
  }

  false
}
