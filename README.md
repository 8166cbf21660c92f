# Session Replay Divergence Checker

An HTTP service that says whether a service would still get the same answers from a new version of
its upstream. It records the service's exchanges, replays a session of them against the live
upstream, and reports the first divergence.

## Running it

    stet build
    export TOKEN=a-long-random-operator-token
    OPERATOR_TOKENS=ann:$TOKEN UPSTREAMS=http://127.0.0.1:9001,http://127.0.0.1:9002 tmp/main

| Setting | Meaning |
|-|-|
| `OPERATOR_TOKENS` | `name:token` pairs, with commas between. Each request needs one as its bearer token |
| `UPSTREAMS` | The origins that requests may be sent to, with commas between |
| `UPSTREAM_TOKEN` | Optional. It's sent as a bearer token to each of those, which must then be https or local. An upstream that echoes its headers reveals it to every operator, in reports and recordings |
| `HOST`, `PORT`, `DATA` | Where it listens and keeps its data. The defaults are 127.0.0.1, 8080 and ./data |

Give it at least 1 GiB of memory, which is enough to compare the largest replies. It also holds what
it stores in memory, so add twice the size of that, and 1 KiB for each id that a replay follows.

## An example
With the old upstream on port 9001 and the new one on 9002:

    api() { path=$1; shift; curl -sS -H "Authorization: Bearer $TOKEN" "127.0.0.1:8080$path" "$@"; }

    # Turn recording on. The service then calls /via/shop in place of its upstream.
    api /recorders/shop -X PUT --json '{"upstream": "http://127.0.0.1:9001", "is_on": true}'
    api /via/shop/orders/7 -H 'X-Replay-Session: checkout-1'

    # Upload the recording, to this checker or to another.
    api /recorders/shop/recording -o monday.jsonl
    api /recordings/monday -T monday.jsonl

    # Replay a session, and read the report.
    id=$(api /replays --json '{
      "recording": "monday", "session": "checkout-1", "upstream": "http://127.0.0.1:9002",
      "causal_key": ["/body/order_id", "/path/1"],
      "volatile": ["/body/created_at", "/headers/date", "/headers/last-modified"]
    }' | cut -d '"' -f 4)
    api /replays/$id

The report's `status` is `running`, `matched` or `diverged`. Once a reply has differed, it has:

    "first_divergence": {
      "index": 0, "key": "7", "position": 0, "is_final": true,
      "request": {"method": "GET", "path": "/orders/7", …},
      "path": "/body/total", "recorded": 1200, "live": 1250,
      "led_up_to_it": []
    }

`index` is the exchange's place in the session, and `position` is its place within its key.
`recorded` or `live` is left out if that reply has no such field. `is_final` is false while an
earlier exchange is still unchecked.

## Replaying only the reads
To check an upstream whose data mustn't change, add `"reads_only": true`:

    id=$(api /replays --json '{
      "recording": "monday", "session": "checkout-1", "upstream": "http://127.0.0.1:9002",
      "causal_key": ["/path/1"], "volatile": ["/headers/date"], "reads_only": true
    }' | cut -d '"' -f 4)

A read is a GET, HEAD or OPTIONS request. Any other is a write, even a POST that only searches. A
write isn't sent, and its verdict is `skipped`. The report has a `skipped_count`, which
`checked_count` includes, and the replay ends as `matched` if no read diverged. A session with no
reads gets 400.

**A read may diverge because a skipped write would have changed its answer.** If `PUT /orders/7` is
skipped, `GET /orders/7` gets the order as it was before. Look for such a write in `led_up_to_it`.
And with `ids`, below, a skipped write pairs no ids. A read that needs one of them isn't sent, and
diverges with the write's index as `id_from`. Leave `ids` out to send it as it was recorded.

## Following ids
If the live upstream makes up new ids, as for each order, say where they are. The replay then
carries on with the live ones:

    id=$(api /replays --json '{
      "recording": "monday", "session": "checkout-1", "upstream": "http://127.0.0.1:9002",
      "causal_key": ["/path/1"], "volatile": ["/headers/date"],
      "ids": {"in_replies": ["/body/id"], "in_requests": ["/path/1", "/body/order_id"]}
    }' | cut -d '"' -f 4)
    api /replays/$id/ids

Say that `POST /orders` was answered `{"id":"A"}`, and is now answered `{"id":"X"}`. That exchange
is the id's *maker*, and the list has its *pair*:

    {"items": [{"recorded": "A", "live": "X", "index": 0}], "next": null}

The recorded `POST /orders/A/pay` waits for the maker, and goes to `/orders/X/pay`. Its reply should
now have "X" where it had "A". The first divergence and a single verdict can also have:

| Field | When it's there |
|-|-|
| `sent_request` | An id changed what was sent. `request` is still the recorded one |
| `expected` | The difference is at a paired id. This is its pair, beside `recorded` and `live` |
| `id_from` | The request wasn't sent, because an id got no pair or made it unsendable. This is the maker's index, and `no_reply` has the reason |

The limits:
- An id inside a longer string, such as the header `Location: /orders/A`, isn't followed.
  Listing that header in `in_replies` hides its change, and `/orders/A` is still sent as recorded.
- Ids are told apart only by value, so order 7 and customer 7 count as one id. If order 7 is now 9,
  `DELETE /customers/7` may go to `/customers/9`.
- A live id may be one that the session already uses, and its requests then go to that thing too.
- Only JSON bodies have fields, for ids, keys and volatile paths alike.

## Routes
| Route | What it does |
|-|-|
| `PUT /recorders/NAME` | Sets a recorder's `upstream`, and whether it `is_on` |
| `GET`, `POST` and so on, below `/via/NAME/` | Passes the request on to that upstream, and records the exchange if the recorder is on |
| `GET /recorders/NAME/recording` | Downloads what it has recorded, or with `?session=` just one session. It breaks off with an error if the recorder is deleted meanwhile |
| `PUT`, `GET /recordings/NAME` | Uploads or downloads a recording, of up to 16 MiB |
| `GET /recordings/NAME/sessions` | Lists its sessions |
| `POST /replays` | Starts a replay. Its options all go in the body |
| `GET /replays/ID` | The report |
| `GET /replays/ID/verdicts` | Lists the checked exchanges in recording order |
| `GET /replays/ID/verdicts/INDEX` | One exchange, with its first 100 differences, or `?limit=` of them |
| `GET /replays/ID/ids` | Lists the pairs of ids, by their maker's index and then in the order of its fields |
| `GET /recorders`, `/recordings`, `/replays` | Lists them |
| `DELETE /recorders/NAME` | Deletes the recorder with **all of its sessions, whatever the query**, so `?session=` doesn't narrow it. This works at any size, even when memory is full |
| `DELETE /recordings/NAME`, `/replays/ID` | Deletes it. A running replay stops, and its requests are cut off |

A list has `items`, and a `next` to pass as `?from=` for the following page.

`POST /replays` answers 400 to any query parameter. Other routes ignore those that they don't know.

## Recordings and paths
A recording has one exchange on each line, so another tool can write one too. `headers` and `body`
are optional, and a body that isn't text is `{"base64": "…"}`. Put `\n` between the cookies of a
`set-cookie` header.

    {"session":"checkout-1","started_at":"2027-01-04T09:00:00.120Z","ended_at":"2027-01-04T09:00:00.180Z","request":{"method":"GET","path":"/orders/7"},"reply":{"status":200,"headers":{"content-type":"application/json"},"body":{"text":"{\"total\":1200}"}}}

Fields are named by JSON Pointers.
- **`volatile`** lists fields of a reply, under `/status`, `/body` or `/headers`. Each covers all
  that's inside it. `*` stands for any one name or index, as in `/body/items/*/trace_id`, and `~2`
  for a name that is just a star. Nothing is volatile unless it's listed, not even `/headers/date`.
- **`causal_key`** lists places in a request, under `/body`, `/query`, `/headers` or `/path`, where
  `/path/1` is the 7 in /orders/7. The first that has a value gives the request's key.
- **`ids`** has `in_replies`, which lists fields under a reply's `/body` or `/headers`, and
  `in_requests`, which lists places as `causal_key` does. Both allow `*`, and are empty if left out.

Requests that overlapped in the recording are sent together, unless they have the same key or one
makes the other's id. Any other waits for the replies that came before it. NOTES.md has the finer
rules.

## Limits
**Uploads.** Each operator may keep 1 GiB of recordings, and then gets 403 `over_quota`.

**Replays at once.** For as long as a replay runs, room is kept for its *width*. That's the most
keys whose requests overlapped in its session, from 1 to 64. The widths of the running replays may
add up to 1,024, and a replay that doesn't fit gets 503 `no_room` and sends nothing. One that's
waiting for an upstream that's down keeps its room, until it ends or you delete it.

There's less room on a small machine: at most 2 for each MiB of memory, and about 3 for each 16 of
the hard limit on open files, but never under 64. So it's 192 with a limit of 1,024 open files.
If the server restarts with less room than its replays need, the later ones wait their turn as
`running`.

Room counts requests, and not bytes or open files. Recorders use open files too, so raise the limit
if hundreds of their calls run beside replays.

**Waits within a replay.** A request can be held back from others that it overlapped. If one of
those is a long poll that's waiting for it, the poll is answered late, and diverges.
- A replay works on at most 64 exchanges at once, so its own 65th waits for one of their verdicts.
- A request waits behind a verdict that can't be saved because memory or the disk is full. The
  replay stays `running`, and only the log says why.
- A request waits for a long poll with its key, and so does whatever came after it. Give such polls
  a key of their own.

**Requests that get no reply.** A request that was sent and got no whole reply is a divergence at
`/status`, with the reason in `no_reply`. That includes a body of over 16 MiB, and taking 60 s longer
than in the recording. But a GET or a HEAD may reuse a connection, in a recorder too. If its
connection ends with no reply at all, it's first sent once more on a new one, unless the upstream has
so far always said `Connection: close`. Only the second answer is compared, and the report doesn't
mention the first try. Any other request has a new connection of its own.

**Writes may be repeated.** An exchange is sent again until it has a verdict, even if it's a write.
No idempotency key is added, and the second answer may be reported as a divergence. That happens:
- after a crash or a shutdown, to the requests that were under way.
- when the replies that arrive together don't fit in memory. With 1 GiB, 1,024 replies of 300 KB
  fit, but those of 1 MB don't.

**Deleting while memory is full.** A large recording or replay may not be deletable then. One of
90,000 exchanges gets 507. Delete a recorder first, or restart with more memory.

## What's proved, and what's tested
The proofs start from the exchanges and the plan as they're saved, and end at the report's values.
The steps on either side are only tested: reading an upload into sessions in recording order,
reading and saving a plan (`reads_only` included), writing a request as bytes, reading a reply into
fields, and sending the report as JSON. The proofs also trust the library's store, queue of jobs and
HTTP client, and hold only for data that this server has written, starting from an empty folder.

Proved:
- **Comparing.** A reply matches just when it differs from the recorded one only in volatile fields.
  Otherwise the two do differ at the field that's reported. Parsing the volatile paths, and showing
  the path and the two values, are only tested.
- **The right reply.** Each request goes to its replay's upstream. The answer is compared with that
  same exchange's recorded reply, and the verdict is saved for that exchange. With `ids`, putting in
  the live ids, or holding a request back for want of one, is only tested.
- **Order.** An exchange is *due* only while it has no verdict and every earlier one with its key has
  one. Only a due exchange gets a verdict, which then never changes. That it's due is checked each
  time that it's sent. Reading a key out of a request, and its `position`, are only tested.
- **Going on.** A running replay always has an exchange that's due, and each is queued when it
  becomes due. That it's then sent and gets its verdict, after any wait for room, is only tested.
- **Only the reads.** With `reads_only`, nothing but a GET, HEAD or OPTIONS is sent. A write's
  verdict is `skipped`, and nothing else is ever skipped. A skipped write isn't logged as a
  divergence, counted in `divergence_count` or given as the `first_divergence`. `skipped_count`, how
  a skipped verdict is shown, and refusing a session with no reads are only tested.
- **Ids.** An exchange isn't due until the makers that were found for its ids have their verdicts.
  Within one reply, an id is paired at its first field or not at all, with a live id of the same JSON
  type that no other has. A saved pair never changes. Finding the ids, their makers and their live
  values, saving the pairs, and sending an id only as its pair are only tested.
- **Status.** `status` is `running` just while an exchange has no verdict, and `matched` just when
  all have one and none diverged. `divergence_count` is the number that diverged.
- **The first divergence.** It's the earliest in recording order that has diverged so far. `is_final`
  is true just when every earlier exchange has a verdict, and from then on no other takes its place.
  Its other fields are only tested.

None of this says that the upstream hears a request just once, and "Limits" says when it may not.
It's proved that only a GET or a HEAD is ever handed to the HTTP client twice in one try.

Checked on every change to the data:
- A recording and a replay's plan never change, and a recording is kept while it has replays.
- A session's count is that of its exchanges, and a replay has as many queued as are due, or none
  while it waits for room. It never has more due than its width.
- A new recorder has none of an earlier one's lines, and a deleted one's stay marked for removal
  until they're all gone.
- An id's maker never changes, an id is paired only along with its maker's verdict, and no two of a
  replay's pairs share a live id.

The runtime refuses a connection to anything but `UPSTREAMS`.

Also only tested:
- A replay resumes and checks every exchange after a kill, a power loss, a full disk or an outage,
  with one key under way or several.
- Every request that an upload accepts can be sent, and overlapping ones are sent together,
  whatever other replays are running.
- An upstream that closes its connections without saying so hears each request once.
- The largest bodies fit in memory.
- Recorders, and what the log says. A download that ends cleanly is whole, and a delete leaves a
  recorder whole or gone.
- A query parameter keeps a replay from starting.
- Only operators get in, and strangers can't tell what's stored.
- No token or whole body is logged. A causal key is, even if it's from a body, and so is the path of
  a difference.
