# Notes

## Open questions
- **Should a replay be refused if more than 64 of its own requests overlapped?** It isn't, and the
  65th waits, as before. Rule 12 is taken to be about other replays' load. So if all 64 are polls
  that wait for the 65th, they diverge. So can a poll whose write has to wait for a verdict that a
  full disk or full memory keeps from being saved.
- **Should a replay's room also count the size of its replies?** It doesn't. With 1 GiB of memory,
  1,024 replies of 300 KB that come at once fit, but those of 1 MB don't, and some are sent again.
- **Should a large recording or replay be deletable while memory is full?** One of 90,000 exchanges
  gets 507 then, since it goes in one change. Delete a recorder first, or restart with more memory.
  Removing them in batches would loosen the rules that keep a session and its verdicts whole.
- **Should other routes refuse a query parameter that they don't know?** Only `POST /replays` does.
  `DELETE /recorders/shop?session=s` deletes the whole recorder.

## Rules that must always hold
1. Two replies that differ only in fields that I declared volatile are never called a divergence.
   With `ids`, the recorded one counts as having its live ids, and a new id has to get a pair.
2. Any other difference is reported, with its path. An id that's rightly followed isn't one.
3. Within one causal key, requests are sent and paired in recorded order, and a reply is never
   compared with another key's.
4. The divergence in the report is the earliest in recording order, whichever reply came back first.
5. An exchange that has a verdict is never sent again, even after a restart, and each gets one.
6. Requests go only to the upstreams that this server was set up with, and only for an operator.
7. Within a replay, a recorded id has at most one live id, no two share one, and a pair never
   changes, even after a restart.
8. An id that has a maker goes out at a listed place only as its pair.
9. With `reads_only`, no write reaches the upstream, even after a restart.
10. A skipped write is never counted, reported or logged as a divergence.
11. A download that ends cleanly is whole.
12. An unchanged upstream is never blamed for a request that the checker lost, or held back for
    lack of room.
13. A recorder can always be deleted, and none of its exchanges comes back.

## Other rules
Comparing
- A body has fields if it's a JSON object or list, whatever its content type. Spacing, escapes and
  the order of members aren't differences. The order of a list is, and so is 1 against 1.0.
- JSON may begin with a byte-order mark, but one that comes or goes is a difference at `/body`.
- Any other body is compared byte for byte, as `/body`. So is JSON that repeats a name, has half a
  surrogate pair in a name or is over 100 levels deep.
- So XML, JSON Lines and JSON with NaN diverge at `/body` if only a timestamp has changed. Listing
  all of `/body` as volatile hides that, and real differences too.
- A volatile field may also be missing on one side. The object that holds it may not.
- A reply's differences are listed by status, then body, then headers.
- Header names ignore case, and repeated lines are joined with ", ", or for Set-Cookie, a line break.
  Content-Length and the headers about a connection, such as Transfer-Encoding and any that
  Connection names, aren't compared or replayed. But a HEAD's reply keeps its Content-Length.
- A trailer counts as a header, and a recorder passes it on as one.
- In a reply's header that isn't UTF-8, or that has U+FFFD, each byte that isn't ASCII is recorded,
  shown and passed on as U+FFFD and two hex digits. A recorder refuses a request's header that
  isn't UTF-8.
- A reply's reason phrase and any 1xx before it aren't compared. Nor is a header line with no valid
  name, and a control character in a value is read as a space.
- No compression is asked for, so a recording should hold uncompressed bodies.

Replaying
- A replay goes on past a divergence to the end, writes included unless it's `reads_only`. Deleting
  the replay stops it, and cuts off any request that's under way.
- An exchange that was in flight at a crash or a shutdown has no verdict, so it's sent again. The
  upstream may then get a write twice, and its second answer may be reported as a divergence. No
  idempotency key is added. One whose check runs out of memory is sent again until there's room.
- Authorization, Cookie, DPoP and Proxy-Authorization are neither passed on by a recorder nor
  replayed, so an upstream that needs each user's own token or cookie will refuse the requests. A
  secret in any other header is recorded and sent like the rest.
- Recording order is the order of `started_at`, and for a tie, of the lines. A request that started
  just as another ended didn't overlap it.
- The number 7 and the string "7" are one key. Requests with no key share the key "", so with no
  `causal_key` they go one at a time. A key of over 1,000 bytes is shown as its hash.
- A request waits for a long poll with its key, and so does whatever came after it. If the poll was
  waiting for one of those, it's answered late, and diverges. Give such polls a key of their own.
- A replay has at most 64 requests under way, and doesn't keep the recording's pauses.
- Any status is a reply, even 429 or 503, and redirects aren't followed.
- A request that can't reach the upstream gets no verdict. It's tried again for as long as it takes,
  and the report has `retrying_because`. So is one that the HTTP client refuses to send, if an
  upload let it through. That replay never ends, so delete it and upload a mended recording.
- A request that was sent and got no whole reply is a divergence at `/status`, with the reason in
  `no_reply`. That includes a body of over 16 MiB, and taking 60 s longer than in the recording.
- Any request but a GET or a HEAD has a new connection of its own, in a recorder too. A GET or a
  HEAD may reuse one, so if that ends with no reply at all, it's sent once more on a new one, and the
  report doesn't say so. It isn't if the upstream has so far always said `Connection: close`.
- If an upstream answers one GET twice, the second reply may be taken for the next GET's.
- Over https, a reply that ends by closing the connection has broken off, unless the upstream sends
  TLS's `close_notify`.
- While memory or the disk is full, a replay stays `running`, and only the log says why.
- `led_up_to_it` has the 20 exchanges before the divergence and the last 20 with its key, as they
  were recorded. A live reply is kept only if it differed.
- A body with no fields, or with a byte-order mark, is shown as in a recording. So the text `hi` and
  the JSON `{"text":"hi"}` diverge with values that look alike. The verdict has both replies whole.
- A divergence is logged before it's saved, so after a crash it may be logged twice. If another maker
  takes one of its live ids in between, it's judged again, and any new path is logged too.
- A backslash in a query is sent as `%5C`. If UPSTREAM_TOKEN is set, Forwarded and X-Forwarded-Host
  are left out, since they could lead the token to another host.
- An `upstream` may have a path, which goes before each request's own.

Following ids
- An id is a whole value at a listed path, and is a number or a string that isn't empty. The number
  7 and the string "7" are one id, and 7.0 is another.
- Its maker is the session's earliest exchange whose recorded reply has it. It has none if that
  exchange's request or an earlier one has it at a listed place, and is then left as it is.
- So a list that began before the write that made an id, and has that id, is its maker. The write
  then waits for the list, and an unchanged upstream diverges. Leave such a list out of
  `in_replies`.
- It's paired with the live value of the first field that had it in the maker's reply, even if the
  replies differ elsewhere or that field is volatile. The body's fields come before the headers.
- That value has to be an id of the same JSON type, and not yet another's pair. Otherwise there's no
  pair, and the reply differs there. If two makers overlap, the first to get a verdict has the id.
- An exchange waits for the verdict of any other that makes an id in its request or recorded reply.
  Keys and positions come from the recorded requests.
- A live id is escaped as its place needs, and each value of a repeated query parameter is followed.
  A string stays a string, and a number stays a number if the live id can be written as one. Nothing
  is replaced twice, and an id that's paired with itself keeps its spelling.
- A request isn't sent if it has an id that got no pair, or a live id that its place can't carry.
  That includes a `..` segment, a header's value with a line break or a space at either end, and
  half a surrogate pair outside a body. `id_from` is the lowest of the makers at fault, and the ids
  that it would have made get no pair.
- In a recorded reply, an id that got no pair holds nothing back, and is compared as it's recorded.
- A reply that's just as it was recorded can diverge, if it has a stale id or one that's already
  another's pair, unless that field is volatile.

Replaying only the reads
- Only the method makes a request a read. A GET with X-HTTP-Method-Override is sent like any other.
- A write is skipped when it would have been sent, so it waits its turn, and `skipped_count` is the
  number skipped so far.
- A skipped write pairs no ids. It's skipped even if it has an id with no pair, and never has a
  `sent_request` or an `id_from`.
- A read that needs a skipped write's id isn't sent, even if that write was only a search.
- A `reads_only` of null gets 400, since taking it for false would send the writes. The report's
  `plan` has `reads_only` only if it's true.

Recording and uploading
- All operators share all recorders, recordings and replays, which are kept until they're deleted.
  Each can read the cookies that a reply sets, and any credential in an uploaded file, which is kept
  as it came.
- A request to a recorder with no X-Replay-Session is in the session "unnamed".
- A recorder writes a body as base64 if it has a control character other than a tab or a line break.
- An exchange is recorded if its recorder was on when it began, and hasn't been deleted since.
- A recorder's download has every line that it had at the start, and perhaps some recorded since. It
  breaks off if the recorder is deleted before its last lines have been read.
- A deleted recorder is gone at once, and its lines are then removed in the background, even after a
  restart. The DELETE waits up to 10 s for that. They can stay in the data folder's files for a day.
- A recorder sets a reply's Cache-Control to `no-store`, drops Retry-After from a 500 or 503, and
  adds some headers, such as nosniff and a cookie's SameSite. The recording has the upstream's own.
- A recorder answers 502 and records nothing if no reply comes within five minutes. If it can't save
  an exchange, the service gets that error in place of the reply, though the upstream has acted.
- A recorder also answers 502 to a reply of over 16 MiB, after the upstream has acted.
- `/via/NAME` with no slash after it gets 404, so a recorder can't call its `upstream`'s own address.
  For a service with one endpoint, leave that endpoint's path out of `upstream`, and call it below.
- A recorder keeps recording past the 16 MiB that can be uploaded at once. Download it by session
  then. A longer session has to be cut up, and each part replayed by itself.
- An upload with a bad line is refused whole. That includes a request that can't be sent as it's
  written, such as a TRACE, one with a `..` segment or `%00` in its path, or one with a header like
  `content_length`, which a server could take for Content-Length. A recorder refuses those too.
- Uploading the same file under its name again gets 200. Another file under that name gets 409, and
  so does deleting a recording that has replays.
