# Notes

## Open questions
- **Is an exchange that was in flight at a crash or a shutdown sent again?** It has no verdict, so
  it is. The upstream may then get a write twice, and its second answer may be reported as a
  divergence. No idempotency key is added, since that would change the recorded request. The same
  goes for one whose check runs out of memory, which is sent again until there's room.
- **Does a replay stop at its first divergence?** No. SPEC.md says that it sends each recorded
  request, so it goes on to the end, writes included. Deleting the replay stops it.
- **Are recorded credentials replayed?** No. They belong to staging, and may belong to a person. So
  Authorization, Cookie, DPoP and Proxy-Authorization are neither passed on by a recorder nor
  replayed, and an upstream that needs each user's own token or cookie will refuse the requests. A
  secret in any other header is recorded and sent like the rest. Every operator can read that, the
  cookies that a reply sets, and any credential in an uploaded file, which is kept as it came.
- **Are ids that the live upstream makes up put into later requests?** No. Each request is sent as
  it was recorded, so the upstream has to start from the same data as it did then.
- **Can a field be volatile in a body that isn't plain JSON?** No, though SPEC.md makes no exception.
  XML, JSON Lines, and JSON with NaN or a repeated name diverge at `/body` if only a timestamp has
  changed. The way around it is to list all of `/body`, which hides real differences too. Each would
  need a rule for naming its fields.
- **Is 16 MiB enough for one session?** It's the most that can be uploaded, or about 1,500 exchanges
  of 10 KB. A longer session has to be cut up, and each part replayed by itself.
- **May a request wait for a long poll with its key?** It does, since a key's requests go one at a
  time, and so does whatever came after it. If the poll was waiting for one of those, it's answered
  late, and is reported as a divergence. Give such polls a key of their own.
- **Does a service have to get the upstream's exact headers through a recorder?** It doesn't. The
  server library sets Cache-Control to `no-store`, drops Retry-After from a 500 or 503, and adds
  some, such as nosniff and a cookie's SameSite. The recording has the upstream's own.

## Rules that must always hold
1. Two replies that differ only in fields that I declared volatile are never called a divergence.
2. Any other difference is reported, with its path.
3. Within one causal key, requests are sent and paired in recorded order, and a reply is never
   compared with another key's.
4. The divergence in the report is the earliest in recording order, whichever reply came back first.
5. An exchange that has a verdict is never sent again, even after a restart, and none is skipped.
6. Requests go only to the upstreams that this server was set up with, and only for an operator.

## Other rules
Comparing
- A body has fields if it's a JSON object or list, whatever its content type. Spacing, escapes and
  the order of members aren't differences. The order of a list is, and so is 1 against 1.0.
- JSON may begin with a byte-order mark, but one that comes or goes is a difference at `/body`.
- Any other body is compared byte for byte, as `/body`. So is JSON that repeats a name, has half a
  surrogate pair in a name or is over 100 levels deep.
- A volatile field may also be missing on one side. The object that holds it may not.
- A reply's differences are listed by status, then body, then headers.
- Header names ignore case, and repeated lines are joined with ", ", or for Set-Cookie, a line break.
  Content-Length and the headers about a connection, such as Transfer-Encoding and any that
  Connection names, aren't compared or replayed. But a HEAD's reply keeps its Content-Length.
- A trailer counts as a header, and a recorder passes it on as one.
- In a reply's header that isn't UTF-8, or that has U+FFFD, each byte that isn't ASCII is recorded,
  shown and passed on as U+FFFD and two hex digits. A recorder refuses a request's header that
  isn't UTF-8.
- A reply's reason phrase and any 1xx before it aren't compared. Nor is a header line with no valid
  name, and a control character in a value is read as a space.
- No compression is asked for, so a recording should hold uncompressed bodies.

Replaying
- Recording order is the order of `started_at`, and for a tie, of the lines. A request that started
  just as another ended didn't overlap it.
- The number 7 and the string "7" are one key. Requests with no key share the key "", so with no
  `causal_key` they go one at a time. A key of over 1,000 bytes is shown as its hash.
- A replay has at most 64 requests under way, and doesn't keep the recording's pauses.
- Any status is a reply, even 429 or 503, and redirects aren't followed.
- A request that can't reach the upstream gets no verdict. It's tried again for as long as it takes,
  and the report has `retrying_because`. So is one that the HTTP client refuses to send, if an
  upload let it through. That replay never ends, so delete it and upload a mended recording.
- A request that was sent and got no whole reply is a divergence at `/status`, with the reason in
  `no_reply`. That includes a body of over 16 MiB, and taking 60 s longer than in the recording.
- `led_up_to_it` has the 20 exchanges before the divergence and the last 20 with its key, as they
  were recorded. A live reply is kept only if it differed.
- A body with no fields, or with a byte-order mark, is shown as in a recording. So the text `hi` and
  the JSON `{"text":"hi"}` diverge with values that look alike. The verdict has both replies whole.
- A divergence is logged before it's saved, so after a crash it may be logged twice.
- A backslash in a query is sent as `%5C`. If UPSTREAM_TOKEN is set, Forwarded and X-Forwarded-Host
  are left out, since they could lead the token to another host.
- An `upstream` may have a path, which goes before each request's own.

Recording and uploading
- All operators share all recorders, recordings and replays, which are kept until they're deleted.
- A request to a recorder with no X-Replay-Session is in the session "unnamed".
- A recorder writes a body as base64 if it has a control character other than a tab or a line break.
- An exchange is recorded if its recorder was on when it began, and hasn't been deleted since.
- A recorder answers 502 and records nothing if no reply comes within five minutes. If it can't save
  an exchange, the service gets that error in place of the reply, though the upstream has acted.
- A recorder keeps recording past the 16 MiB that can be uploaded at once. Download it by session
  then.
- An upload with a bad line is refused whole. That includes a request that can't be sent as it's
  written, such as a TRACE, one with a `..` segment or `%00` in its path, or one with a header like
  `content_length`, which a server could take for Content-Length. A recorder refuses those too.
- Uploading the same file under its name again gets 200. Another file under that name gets 409, and
  so does deleting a recording that has replays.
