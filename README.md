# Session Replay Divergence Checker

When a service's upstream moves to a new version, this checker tells you whether the service would
still get the same answers. It's an HTTP service of its own. It records the service's *exchanges*,
each of which is a request and its reply. Later it replays a *session* of them against the live
upstream, and reports the first *divergence*, where a reply differs from the recorded one.

## A first replay
Run these commands in one shell, from the top of the project. They need `stet`, `curl` and
`python3`, and the ports 8080, 9001 and 9002.

First build the checker, and start it beside two small upstreams. The old one, on port 9001, says
that order 7 costs 1200. The new one, on port 9002, says 1250.

    stet build
    demo=$(mktemp -d)
    mkdir -p $demo/old/orders $demo/new/orders
    echo '{"total": 1200}' > $demo/old/orders/7
    echo '{"total": 1250}' > $demo/new/orders/7
    python3 -m http.server 9001 --bind 127.0.0.1 --directory $demo/old > $demo/old.log 2>&1 &
    old=$!
    python3 -m http.server 9002 --bind 127.0.0.1 --directory $demo/new > $demo/new.log 2>&1 &
    new=$!

    TOKEN=a-long-random-operator-token
    OPERATOR_TOKENS=ann:$TOKEN UPSTREAMS=http://127.0.0.1:9001,http://127.0.0.1:9002 \
      DATA=$demo/data tmp/main > $demo/checker.log 2>&1 &
    checker=$!
    sleep 2

    api() {
      route=$1; shift
      curl -sS -w '\n' -H "Authorization: Bearer $TOKEN" -H 'Content-Type: application/json' \
        "127.0.0.1:8080$route" "$@"
    }

Turn on a recorder named `shop`, and send a request through it to the old upstream. A real service
would call `/via/shop` in place of its upstream, with the same token, and name its session in a
header.

    api /recorders/shop -X PUT -d '{"upstream": "http://127.0.0.1:9001", "is_on": true}'
    api /via/shop/orders/7 -H 'X-Replay-Session: checkout-1'

Download what it recorded, and upload that as the recording `monday`. You could also upload it to
another checker.

    api /recorders/shop/recording -o $demo/monday.jsonl
    api /recordings/monday -T $demo/monday.jsonl

Replay the session against the new upstream, and read the report. The `causal_key` says which
requests have to keep their order, and here it's the 7 in `/orders/7`. The `volatile` fields may
differ.

    id=$(api /replays -d '{
      "recording": "monday", "session": "checkout-1", "upstream": "http://127.0.0.1:9002",
      "causal_key": ["/path/1"], "volatile": ["/headers/date", "/headers/last-modified"]
    }' | cut -d '"' -f 4)
    sleep 1
    api /replays/$id

A report's `status` is `running`, `matched` or `diverged`. This one has diverged, and it says where:

    "first_divergence": {
      "index": 0, "key": "7", "position": 0, "is_final": true,
      "request": {"method": "GET", "path": "/orders/7", …},
      "path": "/body/total", "recorded": 1200, "live": 1250,
      "led_up_to_it": []
    }

`index` is the exchange's place in the session, and `position` is its place within its key.
`recorded` or `live` is left out if that reply has no such field. `is_final` is false while an
earlier exchange is still unchecked. Each exchange that has been checked has a *verdict*, which
`/replays/$id/verdicts` lists.

When you've finished, stop the three servers and remove their files.

    kill $checker $old $new
    wait $checker
    rm -r $demo

## Settings
The checker reads these from its environment.

| Setting | Meaning |
|-|-|
| `OPERATOR_TOKENS` | These are `name:token` pairs, with commas between. Each request needs one as its bearer token. |
| `UPSTREAMS` | Requests may be sent only to these origins, which have commas between them. |
| `UPSTREAM_TOKEN` | If it's set, it's sent as a bearer token to each of those, which must then be https or local. An upstream that echoes its headers reveals it to every operator, in reports and recordings. |
| `HOST`, `PORT`, `DATA` | These say where it listens and keeps its data. The defaults are 127.0.0.1, 8080 and ./data. |

Give it at least 1 GiB of memory, which is enough to compare the largest replies. It also holds what
it stores in memory, so add twice the size of that, and 1 KiB for each id that a replay follows.

## Replaying only the reads
To check an upstream whose data mustn't change, add `"reads_only": true` to the replay's *plan*,
which is the body of `POST /replays`.

A read is a GET, HEAD or OPTIONS request. Any other is a write, even a POST that only searches. A
write isn't sent, and its verdict is `skipped`. The report has a `skipped_count`, which
`checked_count` includes, and the replay ends as `matched` if no read diverged. A session with no
reads gets 400.

**A read may diverge because a skipped write would have changed its answer.** If `PUT /orders/7` is
skipped, `GET /orders/7` gets the order as it was before. Look for such a write in `led_up_to_it`.
And with `ids`, below, a skipped write pairs no ids. A read that needs one of them isn't sent, and
diverges with the write's index as `id_from`. Leave `ids` out to send it as it was recorded.

## Following ids
If the live upstream makes up new ids, as for each order, say in the plan where they are. The replay
then carries on with the live ones.

    "ids": {"in_replies": ["/body/id"], "in_requests": ["/path/1", "/body/order_id"]}

Say that `POST /orders` was answered `{"id":"A"}`, and is now answered `{"id":"X"}`. That exchange
is the id's *maker*, and `GET /replays/ID/ids` lists its *pair*:

    {"items": [{"recorded": "A", "live": "X", "index": 0}], "next": null}

The recorded `POST /orders/A/pay` waits for the maker, and goes to `/orders/X/pay`. Its reply should
now have "X" where it had "A". The first divergence and a single verdict can also have:

| Field | When it's there |
|-|-|
| `sent_request` | An id changed what was sent. `request` is still the recorded one |
| `expected` | The difference is at a paired id. This is its pair, beside `recorded` and `live` |
| `id_from` | The request wasn't sent, because an id got no pair or made it unsendable. This is the maker's index, and `no_reply` has the reason |

Following ids has these limits:
- An id inside a longer string, such as the header `Location: /orders/A`, isn't followed.
  Listing that header in `in_replies` hides its change, and `/orders/A` is still sent as recorded.
- Ids are told apart only by value, so order 7 and customer 7 count as one id. If order 7 is now 9,
  `DELETE /customers/7` may go to `/customers/9`.
- A live id may be one that the session already uses, and its requests then go to that thing too.
- Only JSON bodies have fields, for ids, keys and volatile paths alike.

## Routes
| Route | What it does |
|-|-|
| `PUT /recorders/NAME` | Sets a recorder's `upstream`, and whether it `is_on` |
| `GET`, `POST` and so on, below `/via/NAME/` | Passes the request on to that upstream, and records the exchange if the recorder is on |
| `GET /recorders/NAME/recording` | Downloads what it has recorded, or with `?session=` just one session. It breaks off with an error if the recorder is deleted meanwhile |
| `PUT`, `GET /recordings/NAME` | Uploads or downloads a recording, of up to 16 MiB |
| `GET /recordings/NAME/sessions` | Lists its sessions |
| `POST /replays` | Starts a replay. Its options all go in the body |
| `GET /replays/ID` | Returns the report |
| `GET /replays/ID/verdicts` | Lists the checked exchanges in recording order |
| `GET /replays/ID/verdicts/INDEX` | Returns one exchange, with its first 100 differences, or `?limit=` of them |
| `GET /replays/ID/ids` | Lists the pairs of ids, by their maker's index and then in the order of its fields |
| `GET /recorders`, `/recordings`, `/replays` | Lists them. The newest replay comes first |
| `DELETE /recorders/NAME` | Deletes the recorder with **all of its sessions, whatever the query**, so `?session=` doesn't narrow it. This works at any size, even when memory is full |
| `DELETE /recordings/NAME`, `/replays/ID` | Deletes it. A running replay stops, and its requests are cut off |

A list has `items`, and a `next` to pass as `?from=` for the following page, or null on the last.
A page has up to 100 items, unless you ask for a `?limit=` from 1 to 1,000.

`POST /replays` answers 400 to any query parameter. Other routes ignore those that they don't know.

## Recordings and paths
A recording has one exchange on each line, so another tool can write one too. `headers` and `body`
are optional, and a body that isn't text is `{"base64": "…"}`. Put `\n` between the cookies of a
`set-cookie` header.

    {"session":"checkout-1","started_at":"2027-01-04T09:00:00.120Z","ended_at":"2027-01-04T09:00:00.180Z","request":{"method":"GET","path":"/orders/7"},"reply":{"status":200,"headers":{"content-type":"application/json"},"body":{"text":"{\"total\":1200}"}}}

Fields are named by JSON Pointers.
- **`volatile`** lists fields of a reply, under `/status`, `/body` or `/headers`. Each covers all
  that's inside it. `*` stands for any one name or index, as in `/body/items/*/trace_id`, and `~2`
  for a name that is just a star. Nothing is volatile unless it's listed, not even `/headers/date`.
- **`causal_key`** lists places in a request, under `/body`, `/query`, `/headers` or `/path`, where
  `/path/1` is the 7 in /orders/7. The first that has a value gives the request's key.
- **`ids`** has `in_replies`, which lists fields under a reply's `/body` or `/headers`, and
  `in_requests`, which lists places as `causal_key` does. Both allow `*`, and are empty if left out.

Requests that overlapped in the recording are sent together, unless they have the same key or one
makes the other's id. Any other waits for the replies that came before it. NOTES.md has the finer
rules.

## Limits
**Uploads.** Each operator may keep 1 GiB of recordings, and then gets 403 `over_quota`.

**Replays at once.** For as long as a replay runs, room is kept for its *width*. That's the most
keys whose requests overlapped in its session, from 1 to 64. The widths of the running replays may
add up to 1,024, and a replay that doesn't fit gets 503 `no_room` and sends nothing. One that's
waiting for an upstream that's down keeps its room, until it ends or you delete it.

There's less room on a small machine: at most 2 for each MiB of memory, and about 3 for each 16 of
the hard limit on open files, but never under 64. So it's 192 with a limit of 1,024 open files.
If the server restarts with less room than its replays need, the later ones wait their turn as
`running`.

Room counts requests, and not bytes or open files. Recorders use open files too, so raise the limit
if hundreds of their calls run beside replays.

**Waits within a replay.** A request can be held back from others that it overlapped. If one of
those is a long poll that's waiting for it, the poll is answered late, and diverges.
- A replay works on at most 64 exchanges at once, so its own 65th waits for one of their verdicts.
- A request waits behind a verdict that can't be saved because memory or the disk is full. The
  replay stays `running`, and only the log says why.
- A request waits for a long poll with its key, and so does whatever came after it. Give such polls
  a key of their own.

**Requests that get no reply.** A request that was sent and got no whole reply is a divergence at
`/status`, with the reason in `no_reply`. That includes a body of over 16 MiB, and taking 60 s longer
than in the recording. But a GET or a HEAD may reuse a connection, in a recorder too. If its
connection ends with no reply at all, it's first sent once more on a new one, unless the upstream has
so far always said `Connection: close`. Only the second answer is compared, and the report doesn't
mention the first try. Any other request has a new connection of its own.

**Writes may be repeated.** An exchange is sent again until it has a verdict, even if it's a write.
No idempotency key is added, and the second answer may be reported as a divergence. That happens:
- after a crash or a shutdown, to the requests that were under way.
- when the replies that arrive together don't fit in memory. With 1 GiB, 1,024 replies of 300 KB
  fit, but those of 1 MB don't.

**Deleting while memory is full.** A large recording or replay may not be deletable then. One of
90,000 exchanges gets 507. Delete a recorder first, or restart with more memory.

## What's proved, and what's tested
`stet prove --thorough` checks the proofs, and `stet test --thorough --scripts` runs the tests.

### Proved
The proofs start from the exchanges and the plan as they're saved, and end at the report's values.
They trust the library's store, queue of jobs and HTTP client, and hold only for data that this
server has written, starting from an empty folder.

- **Comparing.** A reply matches just when it differs from the recorded one only in volatile fields.
  Otherwise the two do differ at the field that's reported.
- **The right reply.** Each request goes to its replay's upstream. The answer is compared with that
  same exchange's recorded reply, after any live ids have been put in, and the verdict is saved for
  that exchange.
- **Order.** An exchange is *due* only while it has no verdict and every earlier one with its key has
  one. Only a due exchange gets a verdict, which then never changes.
- **Going on.** A running replay always has an exchange that's due, and each is queued when it
  becomes due.
- **Repeats.** Only a GET or a HEAD is ever handed to the HTTP client twice in one try. "Limits" says
  when any request may be tried again.
- **Only the reads.** With `reads_only`, nothing but a GET, HEAD or OPTIONS is sent. A write's
  verdict is `skipped`, and nothing else is ever skipped. A skipped write isn't logged as a
  divergence, counted in `divergence_count` or given as the `first_divergence`.
- **Ids.** An exchange isn't due until the makers that were found for its ids have their verdicts.
  Within one reply, an id is paired at its first field or not at all, with a live id of the same JSON
  type that no other has. A saved pair never changes.
- **Status.** `status` is `running` just while an exchange has no verdict, and `matched` just when
  all have one and none diverged. `divergence_count` is the number that diverged.
- **The first divergence.** It's the earliest in recording order that has diverged so far. `is_final`
  is true just when every earlier exchange has a verdict, and from then on no other takes its place.

### Checked as it runs
The runtime refuses a connection to anything but `UPSTREAMS`, and an exchange is checked to be due
each time that it's sent. These rules are checked on every change to the data:

- A recording and a replay's plan never change, and a recording is kept while it has replays.
- A session's count is that of its exchanges, and a replay has as many queued as are due, or none
  while it waits for room. It never has more due than its width.
- A new recorder has none of an earlier one's lines, and a deleted one's stay marked for removal
  until they're all gone.
- An id's maker never changes, an id is paired only along with its maker's verdict, and no two of a
  replay's pairs share a live id.

### Only tested
Nothing in this list is proved.

- **What comes in.** An upload is read into sessions in recording order. A plan is read and saved as
  it was written, with its volatile paths and its `reads_only`. A query parameter keeps a replay from
  starting, and so does `reads_only` on a session with no reads.
- **Sending.** A request's key is read out of it, the request is written as bytes, and its reply is
  read into fields. Every request that an upload accepts can be sent, and overlapping ones are sent
  together, whatever other replays are running. An upstream that closes its connections without
  saying so hears each request once.
- **Going on.** A queued exchange is sent and gets its verdict, after any wait for room. A replay
  resumes and checks every exchange after a kill, a power loss, a full disk or an outage, with one
  key under way or several.
- **Ids.** The ids, their makers and their live values are found, and the pairs are saved. The live
  ids are put into requests and recorded replies. An id is sent only as its pair, and a request is
  held back for want of one.
- **The report.** It's sent as JSON, and shows a difference's path and two values, each `position`,
  the skipped verdicts and `skipped_count`. Of the first divergence's fields, all but `index` and
  `is_final` belong here.
- **Recorders.** They pass requests on and record them. A download that ends cleanly is whole, and a
  delete leaves a recorder whole or gone.
- **Memory.** The largest bodies fit in it.
- **Access.** Only operators get in, and strangers can't tell what's stored.
- **The log.** Each divergence and each resumed replay is logged. No token or whole body is logged. A
  causal key is, even if it's from a body, and so is the path of a difference.
