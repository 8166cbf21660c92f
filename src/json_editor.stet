// Replaces values in JSON text, and leaves every other byte as it is. The parser can't do this,
// since it doesn't say where a value is.
import json
import ./pointers { Pattern, inside }

// `source` has to be a valid JSON object or list. `new_for` is given the JSON of each scalar that a
// pattern names, and returns the JSON to write in its place, or none to leave it. The result is
// none if nothing was replaced.
pub fn replace_scalars(source: Str, patterns: [Pattern], new_for: fn(Str) -> Text?) -> Text? {
  var editor = Editor { source, at: source.find_in(opening) else panic("it's an object or a list") }
  editor.edit_value(patterns, new_for)
  if editor.copied == 0 { none } else { editor.written + source[editor.copied..] }
}

const opening = ascii_set("[\{")
const separators = ascii_set(" \t\r\n,:")
const scalar_bytes = ascii_set_where(c => c.is_letter() or c.is_digit() or c is '+' | '-' | '.')

// `written` is what has become of the source's first `copied` bytes.
type Editor { source: Str, at: Int, copied: Int = 0, written: Text = "" }

// allow(may-not-terminate): each call goes a level down JSON whose depth the parser has limited.
fn Editor.edit_value(edit self, patterns: [Pattern], new_for: fn(Str) -> Text?) {
  start = @at
  if not opening.has(@source[start]) {
    scalar = @read_scalar()
    is_listed = patterns.any(pattern => pattern.is_empty())
    if is_listed and new_for(scalar) is some(new) {
      @written.add(@source[@copied..start])
      @written.add(new)
      @copied = @at
    }

    return
  }

  @at += 1
  var position = 0
  while @next_byte() is not '}' | ']' {
    name: Text = if @source[start] == '[' {
      "{position}"
    } else {
      json.unquote(@read_scalar()) else panic("a member begins with its name")
    }

    _ = @next_byte()
    @edit_value(inside(patterns, name), new_for)
    position += 1
  }

  @at += 1
}

// Moves to the next value, name or closing bracket, and returns its first byte.
fn Editor.next_byte(edit self) -> u8 {
  @at = @source.skip(@at, separators)
  @source[@at]
}

fn Editor.read_scalar(edit self) -> Str {
  start = @at
  if @source[start] == '"' {
    @at += 1
    while @source[@at] != '"' {
      @at += if @source[@at] == '\\' { 2 } else { 1 }
    }

    @at += 1
  } else {
    @at = @source.skip(start, scalar_bytes)
  }

  @source[start..@at]
}
