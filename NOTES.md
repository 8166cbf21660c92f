# Notes

## Rules that must always hold
1. Two replies that differ only in fields that I declared volatile are never called a divergence.
   With `ids`, the recorded one counts as having its live ids, and a new id has to get a pair.
2. Any other difference is reported, with its path. An id that's rightly followed isn't one.
3. Within one causal key, requests are sent and paired in recorded order, and a reply is never
   compared with another key's.
4. The divergence in the report is the earliest in recording order, whichever reply came back first.
5. An exchange that has a verdict is never sent again, even after a restart, and each gets one.
6. Requests go only to the upstreams that this server was set up with, and only for an operator.
7. Within a replay, a recorded id has at most one live id, no two share one, and a pair never
   changes, even after a restart.
8. An id that has a maker goes out at a listed place only as its pair.
9. With `reads_only`, no write reaches the upstream, even after a restart.
10. A skipped write is never counted, reported or logged as a divergence.
11. A download that ends cleanly is whole.
12. An unchanged upstream is never blamed for a request that the checker lost, or held back to make
    room for another replay. This doesn't cover a request that waits for its own replay's verdicts,
    as "Limits" in README.md describes.
13. A recorder can always be deleted, and none of its exchanges comes back.

## Other rules
These are the ones that neither SPEC.md nor README.md gives.

### Comparing
- A body has fields if it's a JSON object or list, whatever its content type. Spacing, escapes and
  the order of members aren't differences. The order of a list is, and so is 1 against 1.0. The JSON
  may begin with a byte-order mark, but one that comes or goes is a difference at `/body`.
- Any other body is compared byte for byte, as `/body`. That includes XML, JSON Lines, and JSON that
  has NaN, repeats a name, has half a surrogate pair in a name or is over 100 levels deep. Only
  listing all of `/body` as volatile hides a timestamp in it, and that hides real differences too.
- A volatile field may also be missing on one side. The object that holds it may not.
- Any status is a reply, even 429 or 503, and redirects aren't followed. The reason phrase and any
  1xx before the reply aren't compared.
- Header names ignore case, and repeated lines are joined with ", ", or for Set-Cookie, a line break.
  A trailer counts as a header, in a recorder too. A line with no valid name isn't compared, and a
  control character in a value is read as a space.
- Content-Length and the headers about a connection, such as Transfer-Encoding and any that
  Connection names, aren't compared or replayed. But a HEAD's reply keeps its Content-Length.
- In a reply's header that isn't UTF-8, or that has U+FFFD, each byte that isn't ASCII is recorded,
  shown and passed on as U+FFFD and two hex digits.
- No compression is asked for, so a recording should hold uncompressed bodies.

### Order
- Recording order is the order of `started_at`, and for a tie, of the lines. A request that started
  just as another ended didn't overlap it. A replay doesn't keep the recording's pauses.
- The number 7 and the string "7" are one key, and one id. Requests with no key share the key "", so
  with no `causal_key` they go one at a time. Keys and positions come from the recorded requests,
  whatever their live ids are.
- A replay goes on past a divergence to the end, writes included unless it's `reads_only`.

### Sending
- An `upstream` may have a path, which goes before each request's own.
- Authorization, Cookie, DPoP and Proxy-Authorization are neither passed on by a recorder nor
  replayed, so an upstream that needs each user's own token or cookie will refuse the requests. A
  secret in any other header is recorded and sent like the rest.
- A backslash in a query is sent as `%5C`. If UPSTREAM_TOKEN is set, Forwarded and X-Forwarded-Host
  are left out, since they could lead the token to another host.
- A request that can't reach the upstream gets no verdict. It's tried again for as long as it takes,
  and the report has `retrying_because`. So is one that the HTTP client refuses to send, if an
  upload let it through. That replay never ends, so delete it and upload a mended recording.
- If an upstream answers one GET twice, the second reply may be taken for the next GET's.
- Over https, a reply that ends by closing the connection has broken off, unless the upstream sends
  TLS's `close_notify`.

### Reports and the log
- A reply's differences are listed by status, then body, then headers. A live reply is kept only if
  it differed.
- `led_up_to_it` has the 20 exchanges before the divergence and the last 20 with its key, as they
  were recorded.
- A key of over 1,000 bytes is shown as its hash.
- A body with no fields, or with a byte-order mark, is shown as in a recording. So the text `hi` and
  the JSON `{"text":"hi"}` diverge with values that look alike. The verdict has both replies whole.
- A divergence is logged before it's saved, so after a crash it may be logged twice. If another maker
  takes one of its live ids in between, it's judged again, and any new path is logged too.

### Following ids
- An id is a whole value at a listed path, and is a number or a string that isn't empty. 7.0 isn't
  the same id as 7.
- Its maker is the session's earliest exchange whose recorded reply has it. It has none if that
  exchange's request or an earlier one has it at a listed place, and is then left as it is.
- An exchange waits for the verdict of any other that makes an id in its request or recorded reply.
  So a list that began before the write that made an id, and has that id, is its maker and holds the
  write back. An unchanged upstream then diverges, so leave such a list out of `in_replies`.
- An id is paired with the live value of the first field that had it in the maker's reply, even if
  the replies differ elsewhere or that field is volatile. The body's fields come before the headers.
  That value has to be an id of the same JSON type, and not yet another's pair. If two makers
  overlap, the first to get a verdict has it.
- A reply differs where it fails to give an id a pair, or has a stale id, unless that field is
  volatile. That's so even if it's just as it was recorded. In a later reply, an id that got no pair
  holds nothing back, and is compared as it's recorded.
- A live id is escaped as its place needs, and each value of a repeated query parameter is followed.
  A string stays a string, and a number stays a number if the live id can be written as one. Nothing
  is replaced twice, and an id that's paired with itself keeps its spelling.
- A live id makes a request unsendable if its place can't carry it. That includes a `..` segment, a
  header's value with a line break or a space at either end, and half a surrogate pair outside a
  body. If a request isn't sent, `id_from` is the lowest of the makers at fault, and the ids that it
  would have made get no pair.

### Replaying only the reads
- Only the method makes a request a read. A GET with X-HTTP-Method-Override is sent like any other.
- A write is skipped when it would have been sent, so it waits its turn, and `skipped_count` is the
  number skipped so far. It's skipped even if it has an id with no pair, and never has a
  `sent_request` or an `id_from`.
- A `reads_only` of null gets 400, since taking it for false would send the writes. The report's
  `plan` has `reads_only` only if it's true.

### Recording
- An exchange is recorded if its recorder was on when it began, and hasn't been deleted since. With
  no X-Replay-Session, it's in the session "unnamed".
- `/via/NAME` with no slash after it gets 404, so a recorder can't call its `upstream`'s own address.
  For a service with one endpoint, leave that endpoint's path out of `upstream`, and call it below.
- A recorder sets a reply's Cache-Control to `no-store`, drops Retry-After from a 500 or 503, and
  adds some headers, such as nosniff and a cookie's SameSite. The recording has the upstream's own.
- A recorder answers 502 and records nothing if no reply comes within five minutes, or the reply is
  over 16 MiB. If it can't save an exchange, the service gets that error in place of the reply. The
  upstream may have acted in each case.
- A recorder writes a body as base64 if it has a control character other than a tab or a line break.
- A recorder keeps recording past the 16 MiB that can be uploaded at once. Download it by session
  then. A longer session has to be cut up, and each part replayed by itself.
- A recorder's download has every line that it had at the start, and perhaps some recorded since.
- A deleted recorder is gone at once, and its lines are then removed in the background, even after a
  restart. The DELETE waits up to 10 s for that. They can stay in the data folder's files for a day.

### Uploading and keeping
- A request that can't be sent as it's written is refused by a recorder, and is a bad line in an
  upload, which is then refused whole. That includes a TRACE, a path with a `..` segment or `%00`,
  and a header that isn't UTF-8, or that a server could take for another, as `content_length`.
- Uploading the same file under its name again gets 200. Another file under that name gets 409, and
  so does deleting a recording that has replays.
- All operators share all recorders, recordings and replays, which are kept until they're deleted.
  Each can read the cookies that a reply sets, and any credential in an uploaded file, which is kept
  as it came.
