// Finds the ids in a request or a reply, and puts others in their place. One pass does both, so
// what's found is just what can be replaced.
import json
import ./exchange { Body, Headers, Reply, Request }
import ./fields { Field }
import ./pointers { Pattern }
import ./sendable

// `name` is a number as it's written, or a string as JSON spells it, without the quotes. So 7 and
// "7" have one name, and halves of surrogate pairs stay apart.
pub data Id { name: Text, is_number: Bool = false }

// Returns none unless this JSON is a number or a string that isn't empty.
pub fn Id.of_json(value: Str) -> Id? {
  match try value.bytes.first() {
    '-' | '0'..='9' => Id { name: value, is_number: true }
    '"' if value.size > 2 => {
      spelled: Text = if value.has('\\') { respelled(value) } else { value }
      Id { name: spelled[1..spelled.size - 1] }
    }
    else => none
  }
}

fn respelled(string: Str) -> Text {
  (json.parse(string) catch _ { panic("it's from a document that was parsed") }).root().json()
}

fn Id.of_text(text: Str) -> Id? { Id.of_json(json.quote(text)) }

pub fn Id.json(self) -> Text {
  if @is_number { @name } else { "\"{@name}\"" }
}

// Half a surrogate pair becomes U+FFFD.
fn Id.text(self) -> Text {
  json.unquote("\"{@name}\"") else panic("a name is spelled as JSON")
}

// A string stays a string, and a number stays a number if it can.
pub fn Id.in_place_of(self, recorded: Id) -> Id {
  Id { name: @name, is_number: recorded.is_number and (@is_number or is_number(@name)) }
}

fn is_number(text: Str) -> Bool {
  document = json.parse(text) catch json.Error(_) { return false }
  document.root().value() is :number(digits) and digits == text
}

// Where in a request an id is.
pub type Place = segment | query | body | header

// Whether the upstream could be sent this id at such a place, and would read it as it is.
pub fn Id.fits(self, place: Place) -> Bool {
  var request = Request { method: "GET", path: "/" }
  match place {
    :body => return true
    :segment => request.path.add(@text().percent_encode())
    :query => request.path.add("?id={@text().percent_encode()}")
    :header => {
      if @text().trim() != @text() { return false }
      request.headers["id"] = @text()
    }
  }

  not json.has_lone_surrogate(@json()) and sendable.why_unsendable(request) is none
}

// Visits the ids at the listed places, in the order of the fields.
pub fn each_in_request(request: Request, places: [Pattern], visit: fn(Id)) {
  _ = replace_in_request(request, places, (id, _) => {
    visit(id)
    none
  })
}

pub fn each_in_reply(reply: Reply, paths: [Pattern], visit: fn(Id)) {
  _ = replace_in_reply(reply, paths, id => {
    visit(id)
    none
  })
}

// Like `each_in_reply`, and gives each id with the one that the live reply has in that field.
pub fn each_beside_live(recorded: Reply, live: Reply, paths: [Pattern], visit: fn(Id, Id?)) {
  (was, now) = (fields.of_reply(recorded), fields.of_reply(live))
  each_beside(was.root(), now.root(), paths, visit)
}

// allow(may-not-terminate): each call has shorter patterns.
fn each_beside(recorded: Field, live: Field?, patterns: [Pattern], visit: fn(Id, Id?)) {
  if id_in(recorded) is some(id) {
    if patterns.any(pattern => pattern.is_empty()) { visit(id, id_in(live)) }
    return
  }

  (old_children, new_children) = (recorded.children(), live?.children())
  for position in 0..old_children.size() {
    name = old_children.name_at(position)
    inner = inside(patterns, name)
    if inner.is_empty() { continue }
    child = old_children.get(name) else panic("each name has a value")
    each_beside(child, new_children?.get(name), inner, visit)
  }
}

fn id_in(field: Field?) -> Id? {
  if field?.content() is some(:scalar(value)) { Id.of_json(value) } else { none }
}

// `live_for` returns the id to write in place of one, or none to leave it. No other byte changes.
pub fn replace_in_request(
  request: Request,
  places: [Pattern],
  live_for: fn(Id, Place) -> Id?,
) -> Request {
  (path, query) = request.path.cut('?')
  var target = replace_in_path(path, inside(places, "path"), id => live_for(id, :segment))
  if query is some(parameters) {
    target.add("?")
    target.add(replace_in_query(parameters, inside(places, "query"), id => live_for(id, :query)))
  }

  body = replace_in_body(request.body, inside(places, "body"), id => live_for(id, :body))
  headers =
    replace_in_headers(request.headers, inside(places, "headers"), id => live_for(id, :header))
  Request { ..request, path: target, body, headers }
}

pub fn replace_in_reply(reply: Reply, paths: [Pattern], live_for: fn(Id) -> Id?) -> Reply {
  body = replace_in_body(reply.body, inside(paths, "body"), live_for)
  headers = replace_in_headers(reply.headers, inside(paths, "headers"), live_for)
  Reply { ..reply, body, headers }
}

// Returns the rest of each pattern that goes through the child called `name`.
fn inside(patterns: [Pattern], name: Str) -> List<Pattern> {
  patterns
    .filter(pattern => pattern.first() is some(step) and step.matches(name))
    .map(pattern => copy pattern[1..])
}

fn lists(patterns: [Pattern], name: Str) -> Bool {
  patterns.any(pattern => pattern is [step] and step.matches(name))
}

// An id that stays the same keeps its spelling too.
fn replacement(found: Id?, live_for: fn(Id) -> Id?) -> Id? {
  recorded = try found
  live = try live_for(recorded)
  if live.name == recorded.name { none } else { live.in_place_of(recorded) }
}

fn replace_in_path(path: Str, patterns: [Pattern], live_for: fn(Id) -> Id?) -> Text {
  var written = "", position = 0
  for segment in path.trim_prefix("/").split('/') {
    found = if lists(patterns, "{position}") { Id.of_text(fields.decoded(segment)) } else { none }
    written.add("/")
    written.add(replacement(found, live_for)?.text().percent_encode() else segment)
    position += 1
  }

  written
}

fn replace_in_query(query: Str, patterns: [Pattern], live_for: fn(Id) -> Id?) -> Text {
  var parameters = List<Text>()
  for parameter in query.split('&') {
    if parameter.cut('=') is (name, some(value))
        and lists(patterns, fields.decoded_in_query(name))
        and replacement(Id.of_text(fields.decoded_in_query(value)), live_for) is some(live) {
      parameters.push("{name}={live.text().percent_encode()}")
    } else {
      parameters.push(parameter)
    }
  }

  parameters.join("&")
}

fn replace_in_headers(
  take headers: Headers,
  patterns: [Pattern],
  live_for: fn(Id) -> Id?,
) -> Headers {
  for name, edit value in headers {
    if lists(patterns, name) and replacement(Id.of_text(value), live_for) is some(live) {
      value = live.text()
    }
  }

  headers
}

fn replace_in_body(body: Body, patterns: [Pattern], live_for: fn(Id) -> Id?) -> Body {
  if patterns.is_empty() or not fields.has_fields(body) { return body }
  source = body.bytes().utf8() else panic("JSON is UTF-8")
  var editor = Editor { source, at: source.find_in(opening) else panic("it has fields") }
  editor.edit_value(patterns, live_for)
  if editor.copied == 0 { body } else { :text(editor.written + source[editor.copied..]) }
}

const opening = ascii_set("[\{")
const separators = ascii_set(" \t\r\n,:")
const scalar_bytes = ascii_set_where(c => c.is_letter() or c.is_digit() or c is '+' | '-' | '.')

// Goes through JSON that's known to be valid. The parser can't do this, since it doesn't say where
// a value is. `written` is what has become of the source's first `copied` bytes.
type Editor { source: Str, at: Int, copied: Int = 0, written: Text = "" }

// allow(may-not-terminate): each call goes a level down JSON whose depth the parser has limited.
fn Editor.edit_value(edit self, patterns: [Pattern], live_for: fn(Id) -> Id?) {
  start = @at
  if not opening.has(@source[start]) {
    scalar = @read_scalar()
    is_listed = patterns.any(pattern => pattern.is_empty())
    if is_listed and replacement(Id.of_json(scalar), live_for) is some(live) {
      @written.add(@source[@copied..start])
      @written.add(live.json())
      @copied = @at
    }

    return
  }

  @at += 1
  var position = 0
  while @next_byte() is not '}' | ']' {
    name: Text = if @source[start] == '[' {
      "{position}"
    } else {
      json.unquote(@read_scalar()) else panic("a member begins with its name")
    }

    _ = @next_byte()
    @edit_value(inside(patterns, name), live_for)
    position += 1
  }

  @at += 1
}

// Moves to the next value, name or closing bracket, and returns its first byte.
fn Editor.next_byte(edit self) -> u8 {
  @at = @source.skip(@at, separators)
  @source[@at]
}

fn Editor.read_scalar(edit self) -> Str {
  start = @at
  if @source[start] == '"' {
    @at += 1
    while @source[@at] != '"' {
      @at += if @source[@at] == '\\' { 2 } else { 1 }
    }

    @at += 1
  } else {
    @at = @source.skip(start, scalar_bytes)
  }

  @source[start..@at]
}
