// Finds the ids in a request or a reply, and puts others in their place. One pass does both, so
// what's found is just what can be replaced.
import ./exchange { Body, Headers, Reply, Request }
import ./fields { Field }
import ./ids { Id, Place }
import ./json_editor
import ./pointers { Pattern, inside }

// Visits the ids at the listed places, in the order of the fields.
pub fn each_in_request(request: Request, places: [Pattern], visit: fn(Id)) {
  _ = replace_in_request(request, places, (id, _) => {
    visit(id)
    none
  })
}

pub fn each_in_reply(reply: Reply, paths: [Pattern], visit: fn(Id)) {
  _ = replace_in_reply(reply, paths, id => {
    visit(id)
    none
  })
}

// Like `each_in_reply`, and gives each id with the one that the live reply has in that field.
pub fn each_beside_live(recorded: Reply, live: Reply, paths: [Pattern], visit: fn(Id, Id?)) {
  (was, now) = (fields.of_reply(recorded), fields.of_reply(live))
  each_beside(was.root(), now.root(), paths, visit)
}

// allow(may-not-terminate): each call has shorter patterns.
fn each_beside(recorded: Field, live: Field?, patterns: [Pattern], visit: fn(Id, Id?)) {
  if id_in(recorded) is some(id) {
    if patterns.any(pattern => pattern.is_empty()) { visit(id, id_in(live)) }
    return
  }

  (old_children, new_children) = (recorded.children(), live?.children())
  for position in 0..old_children.size() {
    name = old_children.name_at(position)
    inner = inside(patterns, name)
    if inner.is_empty() { continue }
    child = old_children.get(name) else panic("each name has a value")
    each_beside(child, new_children?.get(name), inner, visit)
  }
}

fn id_in(field: Field?) -> Id? {
  if field?.content() is some(:scalar(value)) { Id.of_json(value) } else { none }
}

// `live_for` returns the id to write in place of one, or none to leave it. No other byte changes.
pub fn replace_in_request(
  request: Request,
  places: [Pattern],
  live_for: fn(Id, Place) -> Id?,
) -> Request {
  (path, query) = request.path.cut('?')
  var target = replace_in_path(path, inside(places, "path"), id => live_for(id, :segment))
  if query is some(parameters) {
    target.add("?")
    target.add(replace_in_query(parameters, inside(places, "query"), id => live_for(id, :query)))
  }

  body = replace_in_body(request.body, inside(places, "body"), id => live_for(id, :body))
  headers =
    replace_in_headers(request.headers, inside(places, "headers"), id => live_for(id, :header))
  Request { ..request, path: target, body, headers }
}

pub fn replace_in_reply(reply: Reply, paths: [Pattern], live_for: fn(Id) -> Id?) -> Reply {
  body = replace_in_body(reply.body, inside(paths, "body"), live_for)
  headers = replace_in_headers(reply.headers, inside(paths, "headers"), live_for)
  Reply { ..reply, body, headers }
}

fn lists(patterns: [Pattern], name: Str) -> Bool {
  patterns.any(pattern => pattern is [step] and step.matches(name))
}

// An id that stays the same keeps its spelling too.
fn replacement(found: Id?, live_for: fn(Id) -> Id?) -> Id? {
  recorded = try found
  live = try live_for(recorded)
  if live.name == recorded.name { none } else { live.in_place_of(recorded) }
}

fn replace_in_path(path: Str, patterns: [Pattern], live_for: fn(Id) -> Id?) -> Text {
  var written = "", position = 0
  for segment in path.trim_prefix("/").split('/') {
    found = if lists(patterns, "{position}") { Id.of_text(fields.decoded(segment)) } else { none }
    written.add("/")
    written.add(replacement(found, live_for)?.text().percent_encode() else segment)
    position += 1
  }

  written
}

fn replace_in_query(query: Str, patterns: [Pattern], live_for: fn(Id) -> Id?) -> Text {
  var parameters = List<Text>()
  for parameter in query.split('&') {
    if parameter.cut('=') is (name, some(value))
        and lists(patterns, fields.decoded_in_query(name))
        and replacement(Id.of_text(fields.decoded_in_query(value)), live_for) is some(live) {
      parameters.push("{name}={live.text().percent_encode()}")
    } else {
      parameters.push(parameter)
    }
  }

  parameters.join("&")
}

fn replace_in_headers(
  take headers: Headers,
  patterns: [Pattern],
  live_for: fn(Id) -> Id?,
) -> Headers {
  for name, edit value in headers {
    if lists(patterns, name) and replacement(Id.of_text(value), live_for) is some(live) {
      value = live.text()
    }
  }

  headers
}

fn replace_in_body(body: Body, patterns: [Pattern], live_for: fn(Id) -> Id?) -> Body {
  if patterns.is_empty() or not fields.has_fields(body) { return body }
  source = body.bytes().utf8() else panic("JSON is UTF-8")
  edited = json_editor.replace_scalars(source, patterns, scalar => {
    replacement(Id.of_json(scalar), live_for)?.json()
  })

  if take edited is some(text) { :text(text) } else { body }
}
