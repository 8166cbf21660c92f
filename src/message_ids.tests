import json
import ./fields { Field, FieldPath }
import ./sendable

fn patterns(listed: [Str]) -> List<Pattern> {
  listed.map(it => pointers.parse_pattern(it, fields.request_parts) else panic("bad pointer"))
}

fn post(path: Str, body: Str = "") -> Request {
  Request { method: "POST", path, body: :text(body) }
}

fn found(request: Request, listed: [Str]) -> List<Text> {
  var all = List<Text>()
  each_in_request(request, patterns(listed), id => all.push(id.json()))
  all
}

// `pairs` has each recorded id's name, and its live id as JSON.
fn replaced(request: Request, listed: [Str], pairs: [(Str, Str)]) -> Request {
  replace_in_request(
    request,
    patterns(listed),
    (id, _) => Id.of_json((try pairs.first_where(it => it.0 == id.name)).1),
  )
}

test "an id is a number or a string that isn't empty, at a listed place and not below one" {
  body = `[7, -1.5e+3, "a", "", null, true, [8], {"b": 9}]`
  expect found(post("/", body), ["/body/*"]) == ["7", "-1.5e+3", `"a"`]
  expect found(post("/a//b?c=&d&e=f", body), ["/path/*", "/query/*"]) == [`"a"`, `"b"`, `"f"`]
  expect found(post("/a?e=f", body), ["/body", "/path", "/query", "/path/0/*"]).is_empty()
}

test "ids are found once each, in the order of the fields" {
  request = post("/", `{"b":1,"a":{"x":2},"c":3}`)
  expect found(request, ["/body/c", "/body/a/x", "/body/*"]) == ["1", "2", "3"]
}

test "a body with no fields has no ids" {
  body = each("7", `"A"`, `{"id":1,"id":2}`, `{"id":1`, "id=1", `{"id":1}` + "\n" + `{"id":2}`)
  expect found(post("/", body), ["/body", "/body/id"]).is_empty()
}

test "any text is one id in a path, a query, a header and a body" (text: Text) {
  for character in ['a', '\u{7f}', '\u{2028}', '/', '<'] {
    id = "{text}{character}"
    bare = id.bytes.all(c => c >= ' ' and c is not '"' | '\\')
    request = Request {
      ..post(
        "/{id.percent_encode()}?q={id.percent_encode(space_is_plus: true)}",
        "[{json.quote(id)},{if bare { "\"{id}\"" } else { json.quote(id) }}]",
      ),
      headers: Map.of_pairs([("h", id)]),
    }

    expect found(request, ["/path/0", "/query/q", "/body/*", "/headers/h"])
      == List.filled(5, json.quote(id))
  }
}

test "a live id is escaped as its place needs" {
  request = Request { ..post("/A/A?o=A&x=A&%6f=%41", `["A"]`), headers: Map.of_pairs([("h", "A")]) }
  listed: [Str] = ["/path/1", "/query/o", "/body/0", "/headers/h"]
  sent = replaced(request, listed, [("A", `"a/b \"c\"&+"`)])
  escaped = "a%2Fb%20%22c%22%26%2B"
  expect sent.path == "/A/{escaped}?o={escaped}&x=A&%6f={escaped}"
  expect sent.body == :text(`["a/b \"c\"&+"]`) and sent.headers["h"] == `a/b "c"&+`
}

test "a string stays a string, and a number stays a number if it can" {
  (live, written): (Str, Str) = each(
    ("8", `[8,"8"]`),
    (`"8"`, `[8,"8"]`),
    (`"-1.5e3"`, `[-1.5e3,"-1.5e3"]`),
    (`"008"`, `["008","008"]`),
    (`" 8"`, `[" 8"," 8"]`),
    (`"true"`, `["true","true"]`),
    (`"\ud83d"`, `["\ud83d","\ud83d"]`),
  )
  expect replaced(post("/", `[7,"7"]`), ["/body/*"], [("7", live)]).body == :text(written)
}

test "nothing is replaced twice, and every other byte stays" {
  before =
    "\u{feff} \{ \"\\u0069d\" :\t7,\r\n" + `"n":[7,"]\"\\",{"id":7}], "b" : 8, "c":"\u0041" } `
  pairs: [(Str, Str)] = [("7", "8"), ("8", "9"), ("A", `"A"`)]
  sent = replaced(post("//%41//7?&a=%41&", before), ["/body/*", "/path/*", "/query/a"], pairs)
  expect sent.path == "//%41//8?&a=%41&"
  expect sent.body == :text(before.replace(": 8", ": 9").replace("\t7", "\t8"))
}

data Line is json.Json { id: Text, count: Int?, tags: Map<Text, Text> }

// The parser's view of a message, with each of its scalars.
fn scalars(field: Field, path: FieldPath = []) -> List<(FieldPath, Text)> {
  if field.content() is :scalar(value) { return [(path, value)] }
  children = field.children()
  List
    .filled_by(children.size(), at => children.name_at(at))
    .flat_map(name => scalars(children.get(name) else panic("it's listed"), path + [name]))
}

test "just the listed ids of any body are replaced, as the parser sees it" (
  lines: List<Line>,
  live: Text,
) {
  text = if each(true, false) { json.pretty(json.encode(lines)) } else { json.encode(lines) }
  request = post("/", text)
  id = json.quote("x{live}")
  sent = replace_in_request(
    request,
    patterns(["/body/*/id", "/body/0/tags/*"]),
    (_, _) => Id.of_json(id),
  )
  wanted = scalars(fields.of_request(request).root()).map(((path, value)) => {
    is_listed = path is ["body", _, "id"] | ["body", "0", "tags", _]
    (path, if is_listed and value != `""` { id } else { value })
  })

  expect scalars(fields.of_request(sent).root()) == wanted
}

test "a live id that fits its places makes a sendable request, and is read back from it" (
  text: Text,
) {
  live = Id.of_text(text) else return
  request = Request { ..post("/a/A?q=A", `["A"]`), headers: Map.of_pairs([("h", "A")]) }
  listed: [Str] = ["/path/1", "/query/q", "/body/0", "/headers/h"]
  sent = replace_in_request(request, patterns(listed), (_, place) => if live.fits(place) {
    live
  } else {
    none
  })

  expect sendable.why_unsendable(sent) is none
  expect found(sent, listed)
    == Place.all.map(place => if live.fits(place) { live.json() } else { `"A"` })
}
