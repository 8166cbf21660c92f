// A request or a reply as a tree of fields, so that one kind of path can name any part of it.
import json
import ./exchange { Body, Headers, Reply, Request }

// What a field holds, apart from its children. A `scalar` is JSON text, in which a string has only
// one spelling and a number is as it was written. An `opaque` body is one that has no fields.
pub type Content = object | list | scalar(Text) | opaque(Body)

// A list's items are named by their indexes.
pub data Field { content: Content, children: Map<Text, Field> = Map() }

// The names that lead from the top of a tree to one field.
pub type FieldPath = List<Text>

pub const reply_parts: List<Text> = ["status", "body", "headers"]
pub const request_parts: List<Text> = ["path", "query", "body", "headers"]

// The parts are in the order that their differences are reported.
pub fn of_reply(reply: Reply) -> Field {
  object([
    ("status", Field { content: :scalar("{reply.status}") }),
    ("body", of_body(reply.body)),
    ("headers", of_headers(reply.headers)),
  ])
}

pub fn of_request(request: Request) -> Field {
  (path, query) = request.path.cut('?')
  object([
    ("path", list(path.trim_prefix("/").split('/').map(segment => string(decoded(segment))))),
    ("query", of_query(query else "")),
    ("body", of_body(request.body)),
    ("headers", of_headers(request.headers)),
  ])
}

pub fn Field.at(self, path: [Text]) -> read Field? {
  name = path.first() else return self
  (try @children.get(name)).at(path[1..])
}

// An opaque body is written as it is in a recording.
pub fn Field.json(self) -> Text {
  match @content {
    :scalar(text) => text
    :opaque(body) => json.encode(body)
    :list => "[" + @children.map((_, item) => item.json()).join(",") + "]"
    :object => {
      members = @children.map((name, member) => "{json.quote(name)}:{member.json()}")
      "\{" + members.join(",") + "}"
    }
  }
}

fn of_headers(headers: Headers) -> Field {
  object(headers.map((name, value) => (name, string(value))))
}

// If a parameter is repeated, this has its first value.
fn of_query(query: Str) -> Field {
  var parameters = Map<Text, Field>()
  for parameter in query.replace("+", " ").split('&') {
    (name, value) = parameter.cut('=')
    if value is some(text) {
      _ = parameters.get_or_insert(decoded(name), string(decoded(text)))
    }
  }

  Field { content: :object, children: parameters }
}

// Text that doesn't decode to UTF-8 stands for itself.
fn decoded(text: Str) -> Text { text.bytes.percent_decode()?.into_text() else text }

// Only a JSON object or list has fields. JSON whose reading would lose something, such as a
// repeated name or half a surrogate pair, stays opaque too, so that no difference can hide in it.
fn of_body(body: Body) -> Field {
  bytes = body.bytes()
  if json_in(bytes) is some(document) { return of_json(document.root()) }
  Field { content: :opaque(Body.of(bytes)) }
}

fn json_in(bytes: [u8]) -> json.Doc? {
  if bytes.trim_start().first() is not some('{' | '[') { return none }
  if json.has_lone_surrogate(bytes) { return none }
  json.parse_with(bytes, json.Options { max_depth: 100 }) catch json.Error(_) { none }
}

// allow(may-not-terminate): each call goes a level down a document, whose depth the parser limits.
fn of_json(node: json.Node) -> Field {
  match node.value() {
    :null | :bool(_) | :number(_) => Field { content: :scalar(node.json()) }
    :text(text) => string(text)
    :list(items) => list(items.map(item => of_json(item)))
    :object(members) => object(members.map(member => (member.name, of_json(member.value))))
    :missing | :raw => panic("the whole document was parsed")
  }
}

fn string(text: Str) -> Field { Field { content: :scalar(json.quote(text)) } }

fn object(take members: List<(Text, Field)>) -> Field {
  var children = Map<Text, Field>()
  for (name, member) in take members { children[name] = member }
  Field { content: :object, children }
}

fn list(take items: List<Field>) -> Field {
  var children = Map<Text, Field>()
  for index, item in take items { children["{index}"] = item }
  Field { content: :list, children }
}
