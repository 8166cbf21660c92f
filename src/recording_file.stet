// The format of a recording, which has one exchange on each line, as JSON.
import json { Json }
import ./exchange { Exchange, Reply, Request }
import ./sendable

pub type SessionName = Text where 1 <= it.size <= 1_000

data Line is Json {
  session: SessionName,
  started_at: Moment,
  ended_at: Moment,
  request: Request,
  reply: Reply,
}

pub fn line_for(session: SessionName, recorded: Exchange) -> Text {
  Exchange { started_at, ended_at, request, reply } = recorded
  json.encode(Line { session, started_at, ended_at, request, reply }) + "\n"
}

pub data BadLine { number: Int, reason: Text }

// Returns each session's exchanges in recording order. That's the order in which they started, and
// for a tie, the order of their lines.
pub fn read_sessions(file: [u8]) -> Map<Text, List<Exchange>> {
  var sessions = Map<Text, List<Exchange>>(), number = 0
  for text in file.split('\n') {
    number += 1
    if text.trim().is_empty() { continue }
    line = json.decode_strict<Line>(text) catch e {
      // The decoder saw just this line, so it calls it line 1.
      fail BadLine { number, reason: "{e}".replace("line 1: ", "") }
    }

    if line.ended_at < line.started_at {
      fail BadLine { number, reason: "ended_at is before started_at" }
    }

    recorded = exchange_in(line)
    if sendable.why_unsendable(recorded.request) is some(reason) { fail BadLine { number, reason } }
    sessions.get_or_insert(line.session, []).push(recorded)
  }

  for _, edit exchanges in sessions { exchanges.sort_by(it => it.started_at) }
  sessions
}

fn exchange_in(line: Line) -> Exchange {
  Line { started_at, ended_at, request, reply, .. } = line
  Exchange {
    started_at,
    ended_at,
    request: Request { ..request, headers: exchange.request_headers(lines_of(request.headers)) },
    reply: Reply {
      ..reply,
      headers: exchange.reply_headers(request.method, lines_of(reply.headers)),
    },
  }
}

fn lines_of(headers: exchange.Headers) -> List<(Text, Text)> {
  headers.map((name, value) => (name, value))
}
