// One request to the upstream and its reply, as recordings and reports show them.
import json { Json }

pub type Body = text(Text) | base64(List<u8>)
pub Body is Json

pub fn Body.of(take bytes: List<u8>) -> Body {
  // JSON would spend six bytes on each of these.
  has_controls = bytes.any(byte => byte < ' ' and byte is not '\t' | '\n' | '\r')
  if not has_controls and bytes.utf8() is some(text) { :text(text) } else { :base64(bytes) }
}

pub fn Body.bytes(self) -> [u8] {
  match self {
    :text(text) => text.bytes
    :base64(bytes) => bytes
  }
}

pub type Headers = Map<Text, Text>
pub type Status = Int where 200 <= it <= 599

// `path` includes the query, and is percent-encoded as it was sent.
pub data Request { method: Text, path: Text, headers: Headers = Map(), body: Body = :text("") }
pub Request is Json

// Any other request is a write, even a POST that only searches.
pub fn Request.is_read(self) -> Bool { @method is "GET" | "HEAD" | "OPTIONS" }

pub data Reply { status: Status, headers: Headers = Map(), body: Body = :text("") }
pub Reply is Json

pub data Exchange { started_at: Moment, ended_at: Moment, request: Request, reply: Reply }

// These describe one connection and not the message.
const connection_headers: List<Text> = [
  "connection", "keep-alive", "proxy-connection", "te", "trailer", "transfer-encoding", "upgrade",
]

// The client writes its own. It asks for no compression, so that it can look inside a body.
const client_headers: List<Text> = ["accept-encoding", "content-length", "expect", "host"]

const credential_headers: List<Text> = ["authorization", "cookie", "dpop", "proxy-authorization"]

// Returns the headers that are sent again in a replay.
pub fn request_headers(lines: [(Text, Text)]) -> Headers {
  var headers = message_headers(lines)
  headers.retain((name, _) => not client_headers.has(name) and not credential_headers.has(name))
  headers
}

// Returns the headers that are compared in the reply to a request with this method. A recorded
// reply comes through here again when it's uploaded, so a second pass must change nothing.
pub fn reply_headers(method: Str, lines: [(Text, Text)]) -> Headers {
  var headers = message_headers(lines)

  // Comparing a body's length would turn a volatile field of another length into a divergence. But
  // a HEAD gets the length in place of the body.
  headers.retain((name, _) => name != "content-length" or method == "HEAD")
  headers
}

// Puts names in lower case, joins repeated lines, and leaves out those about the connection.
fn message_headers(lines: [(Text, Text)]) -> Headers {
  var headers = Map<Text, Text>()
  for (spelling, value) in lines {
    name = spelling.lower_ascii()
    if edit headers.get(name) is some(earlier) {
      earlier.add(if name == "set-cookie" { "\n" } else { ", " })  // A cookie's commas are its own.
      earlier.add(value.trim())
    } else {
      headers[name] = value.trim()
    }
  }

  // The first or last of the joined lines may have been empty.
  for _, edit value in headers { value = copy value.trim() }

  // Connection may name others that are only about this connection.
  named = Set.of((headers.get("connection") else "").split(',').map(it => it.trim().lower_ascii()))
  headers.retain((name, _) => not connection_headers.has(name) and not named.has(name))
  headers
}

// Returns the lines to send these headers as, with each cookie on its own again.
pub fn header_lines(headers: Headers) -> List<(Str, Str)> {
  var lines = List<(Str, Str)>()
  for name, value in headers {
    if name == "set-cookie" {
      for cookie in value.split('\n') { lines.push((name, cookie)) }
    } else {
      lines.push((name, value))
    }
  }

  lines
}

// Returns a header's value as text, and never the same text for two values. If it isn't UTF-8, each
// byte that isn't ASCII becomes U+FFFD and two hex digits. So does a value that has U+FFFD itself.
pub fn header_text(value: [u8]) -> Text {
  if value.utf8() is some(text) and not text.contains("\u{fffd}") { return text }
  value.map(byte => if byte < 0x80 { "{Char(byte)}" } else { "\u{fffd}{byte.hex(2)}" }).join("")
}
