// How paths are written: as JSON Pointers (RFC 6901), such as /body/items/0/price. A step of *
// stands for any name or index, so a name that is just a star is written ~2.
import ./fields { FieldPath }

pub type Step = any | named(Text)
pub type Pattern = List<Step>

pub fn Step.matches(self, name: Str) -> Bool {
  match self {
    :any => true
    :named(wanted) => wanted == name
  }
}

// Whether the pattern names just the field at `path`, and not one above it.
pub fn names(pattern: [Step], path: [Text]) -> Bool {
  if pattern.size != path.size { return false }
  for at, step in pattern {
    if not step.matches(path[at]) { return false }
  }

  true
}

// Returns the rest of each pattern that goes through the child called `name`.
pub fn inside(patterns: [Pattern], name: Str) -> List<Pattern> {
  patterns
    .filter(pattern => pattern.first() is some(step) and step.matches(name))
    .map(pattern => copy pattern[1..])
}

pub fn format(path: [Text]) -> Text {
  var pointer = ""
  for name in path {
    pointer.add("/")
    pointer.add(if name == "*" { "~2" } else { name.replace("~", "~0").replace("/", "~1") })
  }

  pointer
}

// Returns none unless the pointer is well formed and begins with one of `parts`.
pub fn parse_pattern(pointer: Str, parts: [Text]) -> Pattern? {
  words = (try pointer.strip_prefix("/")).split('/').list()
  if not parts.has(words[0]) { return none }
  is_header = words[0] == "headers"

  var pattern = Pattern()
  for word in words {
    if word == "*" {
      pattern.push(:any)
    } else {
      name = try unescaped(word)
      pattern.push(:named(if is_header { name.lower_ascii() } else { name }))
    }
  }

  pattern
}

// Like `parse_pattern`, for a pointer that has to name a single field.
pub fn parse_path(pointer: Str, parts: [Text]) -> FieldPath? {
  var path = FieldPath()
  for step in try parse_pattern(pointer, parts) {
    :named(name) = step else return none
    path.push(name)
  }

  path
}

fn unescaped(word: Str) -> Text? {
  if word == "~2" { return "*" }
  if word.count("~") != word.count("~0") + word.count("~1") { return none }
  word.replace("~1", "/").replace("~0", "~")
}
