# Reviews

## 2027-01-07, of 4e5b893
I ran the built server against scripted upstreams, and found one bug.

### Bug: a recorder that has recorded a lot can never be deleted
**Input.** With `STET_MEMORY=8G`, turn on a recorder `shop`. Send it 1,000,000 requests like
`GET /via/shop/orders/1`, each answered `{"total":1200}`, with a new UUID as `X-Replay-Session` for
every 20. That's about a day at 12 requests a second. Then send `DELETE /recorders/shop`. For a case
that takes ten seconds, send 70,000 requests with session names of 1,000 bytes.

**The right answer** is 204, with the recorder and its exchanges gone. README.md says that this route
deletes it, and NOTES.md that a recorder keeps recording past 16 MiB and is kept until it's deleted.
Neither gives a limit, and no other route removes what a recorder holds.

**What it did.** It took every request, and then answered the DELETE with 413 `too_large`, "a change
can write at most 67108864 bytes". `GET /recorders` still had `exchange_count` 1000000. It did the
same with the recorder off, and after a restart. The server was using under 500 MB. With 800,000
exchanges the DELETE got 204.

So that traffic stays in memory and on disk for good, with any secrets in it. Memory can't be won
back once it's full, either: with `STET_MEMORY=1G`, recording stopped at 1,703,735 exchanges, and
the DELETE got 507, before and after a restart.

### For the owner to decide
I saw each of these. README.md and NOTES.md don't mention the first four.
- **Should a GET that gets no reply be sent again unseen?** The session is `GET /1` and `GET /2`, and
  the upstream reads `/2` and resets the connection, just once. It hears `/2` twice, and the replay
  is `matched`. NOTES.md says that a request with no whole reply is a divergence. The retry guards
  against a stale connection, but it also hides an upstream that crashes now and then.
- **Is 1 GiB of uploads enough for an operator?** The 65th upload of 16 MiB gets 403 `over_quota`.
- **Should a recorder pass on a reply of over 16 MiB?** The service gets 502, after the upstream has
  acted.
- **Should a report say when memory is full?** The replay stays `running` with no `retrying_because`,
  and only the log says why. It went on once there was room.

These follow from limits that are written down, but could hurt:
- **Two kinds of thing with one id can send a write to the wrong one.** `POST /orders` was answered
  `{"id":7}`, and now `{"id":9}`. With `in_requests` of `/path/1`, the recorded `DELETE /customers/7`
  goes to `/customers/9`, and the replay is `matched`. If `GET /customers/7` comes before the POST,
  order 7 isn't followed at all, and `DELETE /orders/7` goes out as it was recorded.
- **An id that's only in `Location` isn't followed, but listing that header hides the change.** With
  `/headers/location` in `in_replies`, `/orders/A` against `/orders/X` matches, and then
  `DELETE /orders/A` goes out with the old id.
- **A new id may be one that the session already uses.** After `GET /orders/9`, a `POST /orders` that
  now makes order 9 in place of 7 matches, and `DELETE /orders/7` goes to `/orders/9`.
- **A write can be sent more than once.** `POST /pay` was heard twice after a kill, and the report
  didn't say so. A POST whose reply had 1,500,000 ids was heard six times in 75 s, and had no verdict
  yet, with 1 GiB of memory. That's less than README.md asks for so many ids.
- **With `reads_only`, a GET with `X-HTTP-Method-Override: DELETE` is sent.** An upstream that
  honors that header on a GET would change its data.
- **With `reads_only` and `ids`, a skipped search holds back the reads after it.** `POST /search` had
  returned the existing order 7. `GET /orders/7` isn't sent, and diverges, though the search made
  nothing. This bears on the open question in NOTES.md.
- **A causal key is logged, wherever it's from.** With `/body/email`, a divergence logs the address.
- **Some replays diverge with nothing wrong:** XML whose timestamp changed, and a long poll that
  shares its key with the write that it waits for. Nor is a user's cookie or token sent.

### What else I tried, and found right
- 60 random replays at once (8,223 exchanges), with and without `ids` and `reads_only`, through
  eight kills and shutdowns. Verdicts, keys, positions, counts and first divergences agreed with a
  model. No skipped write was sent, and nothing was sent again once it had a verdict.
- Misspelled, repeated and quoted `reads_only`, a stranger's token, and a repeated idempotency key.
- Odd paths, queries, headers and every status through a recorder, a service that hangs up, a
  download of 600 MB, and a replay through the checker's own recorder.
- Replies that end by closing, come early, take 75 s or have huge headers, 64 requests at once, and
  an upstream that's down.
- Ids with awkward characters, JSON at its depth limit, times with offsets or far apart, the longest
  names, 111,106 sessions in one upload, and deleting a replay with 2,230,000 pairs.
- A data folder behind a link, which works, and one that's cut short or in use, which is refused.

I didn't try an https upstream, or a full disk.
