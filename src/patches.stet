// How the choices of a combination add up. Each is a JSON merge patch (RFC 7396) on the bench.
import json { Tree }
import ./factors { Choice }
import ./nulls

// Objects are merged member by member, a null removes its member, and any other value replaces it.
pub fn merged(take target: Tree, patch: Tree) -> Tree {
  :object(changes) = patch else return patch
  var merging = if target is :object(_) { target } else { json.from_members([]) }
  for at, name in changes.names {
    if changes.values[at] is :null {
      _ = merging.remove(name)
    } else {
      _ = merging.put(name, merged(merging.get(name) else :null, changes.values[at]))
    }
  }

  merging
}

// A choice is overridden if it changes something, and nothing of that is left after the later
// choices. A null is on just one side of that rule. It's a change that can be overridden, but it
// overrides nothing, so that a later factor can take out a part which an earlier one varies.
pub fn is_overridden(choice: Choice, later: [read Choice]) -> Bool {
  // A choice may clear a whole section for later ones to fill.
  if not sets_or_removes(choice.patch) or nulls.clears_a_section(choice.patch) { return false }
  var later_patches = List<read Tree>()
  for other in later { later_patches.push(other.patch) }
  is_given_again(choice.patch, later_patches)
}

// Whether the patch has anything that could be overridden: a value or a null.
fn sets_or_removes(patch: Tree) -> Bool {
  :object(changes) = patch else return true
  changes.values.any(sets_or_removes)
}

// Whether it has anything that could override another: a value, and not just nulls.
fn sets_a_value(patch: Tree) -> Bool {
  :object(changes) = patch else return patch is not :null
  changes.values.any(sets_a_value)
}

// Whether each field that `patch` sets or removes gets a value from one of the `later` patches. Any
// value inside a removed part brings it back.
fn is_given_again(patch: Tree, later: [read Tree]) -> Bool {
  :object(changes) = patch else return later.any(sets_a_value)
  for at, name in changes.names {
    if not is_given_again(changes.values[at], later.filter_map(other => other.get(name))) {
      return false
    }
  }

  true
}
