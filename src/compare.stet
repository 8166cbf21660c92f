// Finds where a live reply differs from the recorded one, outside the volatile fields.
import ./fields { Children, Content, Field, FieldPath }
import ./pointers { Pattern, Step }

// Whether one of the patterns names the field at `path`, or a field that it's inside.
spec fn is_volatile(volatile: [Pattern], path: [Text]) -> Bool {
  any pattern in volatile { covers(pattern, path) }
}

spec fn covers(pattern: [Step], path: [Text]) -> Bool {
  if pattern.size == 0 { return true }
  path.size > 0
    and (pattern[0] is :any or pattern[0] == :named(path[0]))
    and covers(pattern[1..], path[1..])
}

// This is none if there's no field at `path`.
spec fn content_at(field: Field?, path: [Text]) -> Content? {
  decreases path.size

  some(here) = field else return none
  if path.size == 0 { here.content() } else { content_at(here.children().get(path[0]), path[1..]) }
}

pub spec fn is_difference(
  recorded: Field?,
  live: Field?,
  volatile: [Pattern],
  path: [Text],
) -> Bool {
  not is_volatile(volatile, path) and content_at(recorded, path) != content_at(live, path)
}

spec fn is_reported(found: [FieldPath], path: [Text]) -> Bool {
  any outer in found { outer.size <= path.size and path[..outer.size] == outer }
}

// Returns the paths of the first `most` differences, in the recorded reply's order, with an
// object's new members after its old ones. A field that's missing on one side, or of another kind,
// is one difference, whatever is inside it.
// allow(may-not-terminate): each call goes a level down a tree, whose depth the parser limits.
pub fn differences(
  recorded: Field?,
  live: Field?,
  volatile: [Pattern],
  most: Size,
) -> List<FieldPath> {
  claim result.size <= most

  // Nothing volatile is reported, and nor is a field that's the same on both sides.
  claim every path in result { is_difference(recorded, live, volatile, path) }

  // Unless the list is full, every other difference is reported, or is inside a field that is.
  claim if result.size < most {
    every path: FieldPath {
      if is_difference(recorded, live, volatile, path) { is_reported(result, path) }
    }
  }

  if most == 0 or volatile.any(pattern => pattern.is_empty()) { return [] }
  if recorded?.content() != live?.content() { return [[]] }
  some(old_field) = recorded else return []
  some(new_field) = live else return []

  (old_children, new_children) = (old_field.children(), new_field.children())
  var found = List<FieldPath>()
  for position in 0..old_children.size() + new_children.size() {
    invariant every path in found { is_difference(recorded, live, volatile, path) }
    invariant every path: FieldPath {
      if path.size > 0
          and (any done in 0..position {
            name_in_either(old_children, new_children, done) == path[0]
          })
          and is_difference(recorded, live, volatile, path) {
        is_reported(found, path)
      }
    }

    name = name_in_either(old_children, new_children, position) else continue
    found.append(
      differences_in_child(old_children, new_children, name, volatile, most - found.size)
    )
    if found.size == most { return found }
  }

  found
}

fn differences_in_child(
  recorded: Children,
  live: Children,
  name: Str,
  volatile: [Pattern],
  most: Size,
) -> List<FieldPath> {
  proved require every pattern in volatile { pattern.size > 0 }
  claim result.size <= most
  claim every path in result { is_difference_below(recorded, live, volatile, path) }
  claim if result.size < most {
    every path: FieldPath {
      if is_difference_below(recorded, live, volatile, path) and path[0] == name {
        is_reported(result, path)
      }
    }
  }

  inner = differences(recorded.get(name), live.get(name), patterns_inside(volatile, name), most)
  inner.map(path => [name] + path)
}

spec fn is_difference_below(
  recorded: Children,
  live: Children,
  volatile: [Pattern],
  path: [Text],
) -> Bool {
  path.size > 0
    and not is_volatile(volatile, path)
    and content_at(recorded.get(path[0]), path[1..]) != content_at(live.get(path[0]), path[1..])
}

// Counts through the first's names and then the second's, with none for one that has come up
// before.
fn name_in_either(first: Children, second: Children, position: Size) -> Text? {
  if position < first.size() { return first.name_at(position) }
  name = second.name_at(position - first.size())
  if first.get(name) is none { name } else { none }
}

// Returns the patterns that reach into the child called `name`, as they're seen from that child.
fn patterns_inside(volatile: [Pattern], name: Str) -> List<Pattern> {
  proved require every pattern in volatile { pattern.size > 0 }
  claim every path: FieldPath {
    if path.size > 0 and path[0] == name {
      is_volatile(volatile, path) == is_volatile(result, path[1..])
    }
  }

  var inside = List<Pattern>()
  for pattern in volatile {
    is_match = match pattern[0] {
      :any => true
      :named(wanted) => wanted == name
    }

    if is_match { inside.push(copy pattern[1..]) }
  }

  inside
}
