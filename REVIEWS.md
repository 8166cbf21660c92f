# Reviews

## 2027-01-07, of 4e5b893
I ran the built server against scripted upstreams, and found one bug.

### Bug: a recorder that has recorded a lot can never be deleted
**Input.** With `STET_MEMORY=8G`, turn on a recorder `shop`. Send it 1,000,000 requests like
`GET /via/shop/orders/1`, each answered `{"total":1200}`, with a new UUID as `X-Replay-Session` for
every 20. That's about a day at 12 requests a second. Then send `DELETE /recorders/shop`. For a case
that takes ten seconds, send 70,000 requests with session names of 1,000 bytes.

**The right answer** is 204, with the recorder and its exchanges gone. README.md says that this route
deletes it, and NOTES.md that a recorder keeps recording past 16 MiB and is kept until it's deleted.
Neither gives a limit, and no other route removes what a recorder holds.

**What it did.** It took every request, and then answered the DELETE with 413 `too_large`, "a change
can write at most 67108864 bytes". `GET /recorders` still had `exchange_count` 1000000. It did the
same with the recorder off, and after a restart. The server was using under 500 MB. With 800,000
exchanges the DELETE got 204.

So that traffic stays in memory and on disk for good, with any secrets in it. Memory can't be won
back once it's full, either: with `STET_MEMORY=1G`, recording stopped at 1,703,735 exchanges, and
the DELETE got 507, before and after a restart.

### For the owner to decide
I saw each of these. README.md and NOTES.md don't mention the first four.
- **Should a GET that gets no reply be sent again unseen?** The session is `GET /1` and `GET /2`, and
  the upstream reads `/2` and resets the connection, just once. It hears `/2` twice, and the replay
  is `matched`. NOTES.md says that a request with no whole reply is a divergence. The retry guards
  against a stale connection, but it also hides an upstream that crashes now and then.
- **Is 1 GiB of uploads enough for an operator?** The 65th upload of 16 MiB gets 403 `over_quota`.
- **Should a recorder pass on a reply of over 16 MiB?** The service gets 502, after the upstream has
  acted.
- **Should a report say when memory is full?** The replay stays `running` with no `retrying_because`,
  and only the log says why. It went on once there was room.

These follow from limits that are written down, but could hurt:
- **Two kinds of thing with one id can send a write to the wrong one.** `POST /orders` was answered
  `{"id":7}`, and now `{"id":9}`. With `in_requests` of `/path/1`, the recorded `DELETE /customers/7`
  goes to `/customers/9`, and the replay is `matched`. If `GET /customers/7` comes before the POST,
  order 7 isn't followed at all, and `DELETE /orders/7` goes out as it was recorded.
- **An id that's only in `Location` isn't followed, but listing that header hides the change.** With
  `/headers/location` in `in_replies`, `/orders/A` against `/orders/X` matches, and then
  `DELETE /orders/A` goes out with the old id.
- **A new id may be one that the session already uses.** After `GET /orders/9`, a `POST /orders` that
  now makes order 9 in place of 7 matches, and `DELETE /orders/7` goes to `/orders/9`.
- **A write can be sent more than once.** `POST /pay` was heard twice after a kill, and the report
  didn't say so. A POST whose reply had 1,500,000 ids was heard six times in 75 s, and had no verdict
  yet, with 1 GiB of memory. That's less than README.md asks for so many ids.
- **With `reads_only`, a GET with `X-HTTP-Method-Override: DELETE` is sent.** An upstream that
  honors that header on a GET would change its data.
- **With `reads_only` and `ids`, a skipped search holds back the reads after it.** `POST /search` had
  returned the existing order 7. `GET /orders/7` isn't sent, and diverges, though the search made
  nothing. This bears on the open question in NOTES.md.
- **A causal key is logged, wherever it's from.** With `/body/email`, a divergence logs the address.
- **Some replays diverge with nothing wrong:** XML whose timestamp changed, and a long poll that
  shares its key with the write that it waits for. Nor is a user's cookie or token sent.

### What else I tried, and found right
- 60 random replays at once (8,223 exchanges), with and without `ids` and `reads_only`, through
  eight kills and shutdowns. Verdicts, keys, positions, counts and first divergences agreed with a
  model. No skipped write was sent, and nothing was sent again once it had a verdict.
- Misspelled, repeated and quoted `reads_only`, a stranger's token, and a repeated idempotency key.
- Odd paths, queries, headers and every status through a recorder, a service that hangs up, a
  download of 600 MB, and a replay through the checker's own recorder.
- Replies that end by closing, come early, take 75 s or have huge headers, 64 requests at once, and
  an upstream that's down.
- Ids with awkward characters, JSON at its depth limit, times with offsets or far apart, the longest
  names, 111,106 sessions in one upload, and deleting a replay with 2,230,000 pairs.
- A data folder behind a link, which works, and one that's cut short or in use, which is refused.

I didn't try an https upstream, or a full disk.

## 2027-01-07, second review, of a3d50aa
I ran the built server on what the review above left out, and found three more bugs. The code hasn't
changed since, so its bug is still open too.

### Bug 1: a download that's cut short by a delete looks whole
**Input.** Record 7,000 requests `GET /via/shop/orders/N` in one session, each answered with 2,000
bytes, and turn the recorder off. Start `curl --fail --limit-rate 2M` on
`/recorders/shop/recording`. A tenth of a second later, send `DELETE /recorders/shop`, as another
operator might to clear it for the next run.

**The right answer** is all 7,000 lines, or a download that visibly fails. README.md says that the
route downloads what was recorded, and after the delete this file is the only copy. An uploaded
recording that's deleted during its download does arrive whole.

**What it did.** The DELETE got 204. The download ended cleanly with 200, and curl exited with 0,
but it had 1,215 to 1,620 whole lines in three runs. That file was accepted as an upload, and its
replay was `matched` against an upstream that had changed its answer to `/orders/6999`. When I also
made `shop` again and recorded three requests, the download had 1,215 old lines and those three.

### Bug 2: an upstream that closes its connections gets false divergences, and misses writes
**Input.** The session is `GET /orders/7`, and five seconds later `DELETE /orders/7`. The upstream
gives each request its recorded reply, by HTTP/1.1 with a Content-Length. It closes the connection
1 ms after each reply, and doesn't send `Connection: close`, which HTTP advises but doesn't require.
I used Python's `http.server`, with `close_connection = True` and a sleep after the reply.

**The right answer** is `matched`, with the DELETE heard once. The upstream answers every request
that it reads just as it was recorded. NOTES.md says that a request that can't reach the upstream
gets no verdict, and is tried again.

**What it did.** In 20 replays of 20, the upstream never read the DELETE, and the replay was
`diverged` at index 1, with `no_reply` "the connection ended without a valid reply". That's also what
it says of a write that the upstream did act on. It was the same at 5 ms and 50 ms, and all 20
matched with no delay. At 5 ms, a PUT or an OPTIONS after a GET was lost too, but not a POST or a
PATCH. Through a recorder, such a DELETE sometimes got 502.

### Bug 3: other replays can make a replay diverge
**Input.** The session is `GET /poll`, from 0 to 2 s and answered `event`, and `POST /write`, from 1
to 1.5 s. `causal_key` is `["/path/0"]`, so the poll has a key of its own, as NOTES.md advises. The
upstream answers the poll with `event` once it hears the write, or with `nothing` after 2 s. Replay
it while six other replays each have 64 requests under way at another, slow upstream. I used
`STET_MEMORY=1G`. With a limit of 1,024 open files, two other replays are enough.

**The right answer** is `matched`, as it is with five others. README.md says that requests that
overlapped are sent together, and the only limit in NOTES.md is 64 for each replay.

**What it did.** The write wasn't sent until the poll had ended. The replay was `diverged` at
`/body`, with `event` against `nothing`, and the report didn't say that a request had been held back.

### For the owner to decide
I saw each of these.
- **With `ids`, a list that overlaps a write becomes the maker of its id.** `GET /list` ran from 0 to
  0.3 s and had order A, which `POST /orders` made from 0.1 to 0.2 s. With `/body/id` and
  `/body/*/id` in `in_replies`, the POST waits for the list, which then lacks the order. So an
  unchanged upstream diverges, and `POST /orders/A/pay` is never sent. Without `ids` it matches.
  This follows from the rule for makers in NOTES.md.
- **An upstream that echoes its headers reveals `UPSTREAM_TOKEN`.** The live reply is saved, and the
  report shows the token to every operator. It isn't logged.
- **Over https, a reply that ends by closing diverges unless TLS says goodbye** (`close_notify`).
  `no_reply` is "the reply broke off". Over http the same reply matches.
- **Over https, a GET is also repeated unseen after an ordinary close,** and not only after a reset,
  which is all that README.md mentions.
- **A second reply to one request is taken for the next request's.** With an upstream that repeated
  each reply after 20 ms, `GET /1` was compared with the reply to `GET /0`.
- **A recorder can't call the upstream's own address.** `/via/shop` and `/via/shop?x=1` get 404, and
  `/via/shop/` keeps its slash. A service with one endpoint, as for GraphQL, has to put that
  endpoint's path after `/via/shop`.

### What else I tried, and found right
- An https upstream: untrusted and then trusted after a restart, with 64 requests at once, and with
  `UPSTREAM_TOKEN` beside odd headers, paths and spellings of the upstream.
- Data from e0b6188, 971ce48 and 2119154, each killed in mid-replay and resumed by this version.
- Writes to the data folder failing for 20 s, by a limit on file size. The replay then finished, and
  no POST was sent twice. I didn't try a disk that's really full.
- 4,000 random pairs of JSON bodies, with awkward names, numbers and volatile paths. Every list of
  differences agreed with a model. Five shapes of body of 13 to 15 MB took at most 8 s each.
- 100,000 divergences in one replay, all logged, and 200 live replies of 3 MB that differed.
- 26,000 requests through a recorder, from up to 16 callers. Each session kept its order, with no
  false overlap. Gzip bodies, and conditional, CORS and idempotency headers were passed on unchanged.
- A download that took 73 s, and one cut off by a shutdown, which visibly fails.
- The same file under two names, and 70 rounds each of repeated, refused and deleted uploads of
  16 MiB, which left no files behind and used up no quota.
- A healthy replay beside 100 whose upstream was down.
