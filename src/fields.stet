// A request or a reply as a tree of fields, so that one kind of path can name any part of it.
import json { Json }
import ./exchange { Body, Reply, Request }

// A request or a reply, whose fields are found from its `root`.
pub type Message { parts: Map<Text, Part> }

// A `marked` body is JSON after a byte-order mark. Many readers refuse that, so the mark is
// content.
type Part = json(json.Doc) | marked(json.Doc) | opaque(Body)

const byte_order_mark = "\u{feff}"

// A field only points into its message, and its children are listed when they're asked for. A tree
// that held them all would take some 100 times the memory of a body like [0,0,0].
pub type Field = whole(read Message) | node(json.Node) | marked(json.Node) | opaque(read Body)

// What a field holds, apart from its children. A `scalar` is JSON text, in which a string has only
// one spelling and a number is as it was written. An `opaque` body is one that has no fields.
pub type Content = object | list | marked(is_list: Bool) | scalar(Text) | opaque(Body)

// A list's items are named by their indexes.
pub type Children =
  | parts(read Map<Text, Part>)
  | members(Members)
  | items(list: json.Node, count: Size)

// An object's members. A json.Node is many times the size of a small member, so this keeps a
// bookmark for each run of them, and reads on from there.
type Members { names: Map<Str, ()> = Map(), bookmarks: List<json.Members> = [] }

const run_size = 8

// The names that lead from the top of a tree to one field.
pub type FieldPath = List<Text>

pub const reply_parts: List<Text> = ["status", "body", "headers"]
pub const request_parts: List<Text> = ["path", "query", "body", "headers"]

// The parts are in the order that their differences are reported.
pub fn of_reply(reply: Reply) -> Message {
  var parts = Map<Text, Part>()
  parts["status"] = of_value(reply.status)
  parts["body"] = of_body(reply.body)
  parts["headers"] = of_value(reply.headers)
  Message { parts }
}

pub fn of_request(request: Request) -> Message {
  (path, query) = request.path.cut('?')
  var parts = Map<Text, Part>()
  parts["path"] = of_value(path.trim_prefix("/").split('/').map(segment => decoded(segment)))
  parts["query"] = of_value(parameters_in(query else ""))
  parts["body"] = of_body(request.body)
  parts["headers"] = of_value(request.headers)
  Message { parts }
}

pub fn Message.root(self) -> Field { :whole(self) }

pub fn Field.content(self) -> Content {
  match self {
    :whole(_) => :object
    :opaque(body) => :opaque(body)
    :marked(node) => :marked(is_list: node.value() is :list(_))
    :node(node) => match node.value() {
      :object(_) => :object
      :list(_) => :list
      :null | :bool(_) | :number(_) | :text(_) => :scalar(node.json())
      :missing | :raw => panic("the whole document was parsed")
    }
  }
}

pub fn Field.children(self) -> Children {
  match self {
    :whole(message) => :parts(message.parts)
    :opaque(_) => :members(Members {})
    :node(node) | :marked(node) => match node.value() {
      :list(items) => :items(node, items.count())
      :object(members) => :members(Members.of(members))
      else => :members(Members {})
    }
  }
}

fn Members.of(all: json.Members) -> Members {
  var members = Members {}, rest = all
  members.names.reserve(all.count())
  loop {
    if members.names.size % run_size == 0 { members.bookmarks.push(rest) }
    member = rest.next() else return members
    members.names[member.name] = ()
  }
}

fn Members.value_at(self, position: Int) -> json.Node {
  var rest = @bookmarks[position / run_size]
  for _ in 0..position % run_size { _ = rest.next() }
  (rest.next() else panic("each name has a value")).value
}

pub fn Children.size(self) -> Size {
  match self {
    :parts(parts) => parts.size
    :members(members) => members.names.size
    :items(_, count) => count
  }
}

pub fn Children.name_at(self, position: Size) -> Text {
  match self {
    :parts(parts) => parts.key_at(position)
    :members(members) => members.names.key_at(position)
    :items(_, _) => "{position}"
  }
}

pub fn Children.get(self, name: Str) -> Field? {
  // Going through the names misses no child.
  claim if result is not none {
    any position in 0..@size() { @name_at(position) == name }
  }

  match self {
    :parts(parts) => (try parts.get(name)).field()
    :members(members) => :node(members.value_at(try members.names.position(name)))
    :items(list, count) => {
      index = try Size.of(try name.to_int())
      if index < count and @name_at(index) == name { :node(list.item(index)) } else { none }
    }
  }
}

// Returns the JSON of the field at `path`, or none if there isn't one.
pub fn Message.value_at(self, path: [Text]) -> Text? { @root().values_at([path])[0] }

// Like `value_at`, for many paths. Those that are in the fields' order take just one pass.
pub fn Message.values_at(self, paths: [FieldPath]) -> List<Text?> {
  @root().values_at(paths.map(path => path[..]))
}

// allow(may-not-terminate): each call has shorter paths.
fn Field.values_at(self, paths: [[Text]]) -> List<Text?> {
  children = @children()
  var values = List<Text?>()
  for group in paths.chunks_by(path => path.first()) {
    if group[0].is_empty() {
      values.grow_by(group.size, @json())
    } else if children.get(group[0][0]) is some(child) {
      values.append(child.values_at(group.map(path => path[1..])))
    } else {
      values.grow_by(group.size, none)
    }
  }

  values
}

// A body that's opaque or marked is written as it would be in a recording.
fn Field.json(self) -> Text {
  match self {
    :whole(_) => panic("a path leads to one of a message's parts")
    :node(node) => node.json()
    :marked(node) => json.encode(Body.text("{byte_order_mark}{node.json()}"))
    :opaque(body) => json.encode(body)
  }
}

fn Part.field(self) -> Field {
  match self {
    :json(document) => :node(document.root())
    :marked(document) => :marked(document.root())
    :opaque(body) => :opaque(body)
  }
}

fn of_value<T: Json>(value: T) -> Part {
  :json(json.parse(json.encode(value)) catch _ { panic("what's encoded can be parsed") })
}

// If a parameter is repeated, this has its first value.
fn parameters_in(query: Str) -> Map<Text, Text> {
  var parameters = Map<Text, Text>()
  for parameter in query.split('&') {
    (name, value) = parameter.cut('=')
    if value is some(text) {
      _ = parameters.get_or_insert(decoded_in_query(name), decoded_in_query(text))
    }
  }

  parameters
}

// Text that doesn't decode to UTF-8 stands for itself.
pub fn decoded(text: Str) -> Text { text.bytes.percent_decode()?.into_text() else text }

pub fn decoded_in_query(text: Str) -> Text { decoded(text.replace("+", " ")) }

pub fn has_fields(body: Body) -> Bool { of_body(body) is not :opaque(_) }

// Only a JSON object or list has fields. JSON whose reading would lose something, such as a
// repeated name, stays opaque too, so that no difference can hide in it.
fn of_body(body: Body) -> Part {
  bytes = body.bytes()
  unmarked = bytes.strip_prefix(byte_order_mark)
  document = json_in(unmarked else bytes) else return :opaque(Body.of(bytes))
  if unmarked is none { :json(document) } else { :marked(document) }
}

fn json_in(bytes: [u8]) -> json.Doc? {
  if bytes.trim_start().first() is not some('{' | '[') { return none }
  if json.has_lone_surrogate(bytes) and has_half_pair_in_name(bytes) { return none }
  json.parse_with(bytes, json.Options { max_depth: 100 }) catch json.Error(_) { none }
}

// Half a surrogate pair keeps its escape in a value, but in a name it would be read as U+FFFD.
fn has_half_pair_in_name(source: [u8]) -> Bool {
  var string_start: Int? = none, is_escaped = false
  for at, byte in source {
    if byte == '"' and not is_escaped {
      if string_start.take() is some(start) {
        is_name = source[at + 1..].trim_start().starts_with(":")
        if is_name and json.has_lone_surrogate(source[start..=at]) { return true }
      } else {
        string_start = at
      }
    }

    is_escaped = byte == '\\' and not is_escaped
  }

  false
}
