# Session Replay Divergence Checker

An HTTP service that says whether a service would still get the same answers from a new version of
its upstream. It records the service's exchanges, replays a session of them against the live
upstream, and reports the first divergence.

## Running it

    stet build
    export TOKEN=a-long-random-operator-token
    OPERATOR_TOKENS=ann:$TOKEN UPSTREAMS=http://127.0.0.1:9001,http://127.0.0.1:9002 tmp/main

| Setting | Meaning |
|-|-|
| `OPERATOR_TOKENS` | `name:token` pairs, with commas between. Each request needs one as its bearer token |
| `UPSTREAMS` | The origins that requests may be sent to, with commas between |
| `UPSTREAM_TOKEN` | Optional. It's sent as a bearer token to each of those, which must then be https or local |
| `HOST`, `PORT`, `DATA` | Where it listens and keeps its data. The defaults are 127.0.0.1, 8080 and ./data |

Give it at least 1 GiB of memory, which is enough to compare the largest replies. It also holds what
it stores in memory, so add twice the size of that, and 1 KiB for each id that a replay follows.

## An example
With the old upstream on port 9001 and the new one on 9002:

    api() { path=$1; shift; curl -sS -H "Authorization: Bearer $TOKEN" "127.0.0.1:8080$path" "$@"; }

    # Turn recording on. The service then calls /via/shop in place of its upstream.
    api /recorders/shop -X PUT --json '{"upstream": "http://127.0.0.1:9001", "is_on": true}'
    api /via/shop/orders/7 -H 'X-Replay-Session: checkout-1'

    # Upload the recording, to this checker or to another.
    api /recorders/shop/recording -o monday.jsonl
    api /recordings/monday -T monday.jsonl

    # Replay a session, and read the report.
    id=$(api /replays --json '{
      "recording": "monday", "session": "checkout-1", "upstream": "http://127.0.0.1:9002",
      "causal_key": ["/body/order_id", "/path/1"],
      "volatile": ["/body/created_at", "/headers/date", "/headers/last-modified"]
    }' | cut -d '"' -f 4)
    api /replays/$id

The report's `status` is `running`, `matched` or `diverged`. Once a reply has differed, it has:

    "first_divergence": {
      "index": 0, "key": "7", "position": 0, "is_final": true,
      "request": {"method": "GET", "path": "/orders/7", …},
      "path": "/body/total", "recorded": 1200, "live": 1250,
      "led_up_to_it": []
    }

`index` is the exchange's place in the session, and `position` is its place within its key.
`recorded` or `live` is left out if that reply has no such field. `is_final` is false while an
earlier exchange is still unchecked.

## Replaying only the reads
To check an upstream whose data mustn't change, add `"reads_only": true`:

    id=$(api /replays --json '{
      "recording": "monday", "session": "checkout-1", "upstream": "http://127.0.0.1:9002",
      "causal_key": ["/path/1"], "volatile": ["/headers/date"], "reads_only": true
    }' | cut -d '"' -f 4)

A read is a GET, HEAD or OPTIONS request. Any other is a write, even a POST that only searches. A
write isn't sent, and its verdict is `skipped`. The report has a `skipped_count`, which
`checked_count` includes, and the replay ends as `matched` if no read diverged. A session with no
reads gets 400.

**A read may diverge because a skipped write would have changed its answer.** If `PUT /orders/7` is
skipped, `GET /orders/7` gets the order as it was before. Look for such a write in `led_up_to_it`.
And with `ids`, below, a skipped write pairs no ids. A read that needs one of them isn't sent, and
diverges with the write's index as `id_from`. Leave `ids` out to send it as it was recorded.

## Following ids
If the live upstream makes up new ids, as for each order, say where they are. The replay then
carries on with the live ones:

    id=$(api /replays --json '{
      "recording": "monday", "session": "checkout-1", "upstream": "http://127.0.0.1:9002",
      "causal_key": ["/path/1"], "volatile": ["/headers/date"],
      "ids": {"in_replies": ["/body/id"], "in_requests": ["/path/1", "/body/order_id"]}
    }' | cut -d '"' -f 4)
    api /replays/$id/ids

Say that `POST /orders` was answered `{"id":"A"}`, and is now answered `{"id":"X"}`. That exchange
is the id's *maker*, and the list has its *pair*:

    {"items": [{"recorded": "A", "live": "X", "index": 0}], "next": null}

The recorded `POST /orders/A/pay` waits for the maker, and goes to `/orders/X/pay`. Its reply should
now have "X" where it had "A". The first divergence and a single verdict can also have:

| Field | When it's there |
|-|-|
| `sent_request` | An id changed what was sent. `request` is still the recorded one |
| `expected` | The difference is at a paired id. This is its pair, beside `recorded` and `live` |
| `id_from` | The request wasn't sent, because an id got no pair or made it unsendable. This is the maker's index, and `no_reply` has the reason |

The limits:
- An id inside a longer string, such as the header `Location: /orders/A`, isn't followed.
- Ids are told apart only by value, so order 7 and customer 7 count as one id.
- Only JSON bodies have fields, for ids, keys and volatile paths alike.

## Routes
| Route | What it does |
|-|-|
| `PUT /recorders/NAME` | Sets a recorder's `upstream`, and whether it `is_on` |
| `GET`, `POST` and so on, below `/via/NAME/` | Passes the request on to that upstream, and records the exchange if the recorder is on |
| `GET /recorders/NAME/recording` | Downloads what it has recorded, or with `?session=` just one session |
| `PUT`, `GET /recordings/NAME` | Uploads or downloads a recording, of up to 16 MiB |
| `GET /recordings/NAME/sessions` | Lists its sessions |
| `POST /replays` | Starts a replay |
| `GET /replays/ID` | The report |
| `GET /replays/ID/verdicts` | Lists the checked exchanges in recording order |
| `GET /replays/ID/verdicts/INDEX` | One exchange, with its first 100 differences, or `?limit=` of them |
| `GET /replays/ID/ids` | Lists the pairs of ids, by their maker's index and then in the order of its fields |
| `GET /recorders`, `/recordings`, `/replays` | Lists them |
| `DELETE /recorders/NAME`, `/recordings/NAME`, `/replays/ID` | Deletes it. A running replay stops |

A list has `items`, and a `next` to pass as `?from=` for the following page.

## Recordings and paths
A recording has one exchange on each line, so another tool can write one too. `headers` and `body`
are optional, and a body that isn't text is `{"base64": "…"}`. Put `\n` between the cookies of a
`set-cookie` header.

    {"session":"checkout-1","started_at":"2027-01-04T09:00:00.120Z","ended_at":"2027-01-04T09:00:00.180Z","request":{"method":"GET","path":"/orders/7"},"reply":{"status":200,"headers":{"content-type":"application/json"},"body":{"text":"{\"total\":1200}"}}}

Fields are named by JSON Pointers.
- **`volatile`** lists fields of a reply, under `/status`, `/body` or `/headers`. Each covers all
  that's inside it. `*` stands for any one name or index, as in `/body/items/*/trace_id`, and `~2`
  for a name that is just a star. Nothing is volatile unless it's listed, not even `/headers/date`.
- **`causal_key`** lists places in a request, under `/body`, `/query`, `/headers` or `/path`, where
  `/path/1` is the 7 in /orders/7. The first that has a value gives the request's key.
- **`ids`** has `in_replies`, which lists fields under a reply's `/body` or `/headers`, and
  `in_requests`, which lists places as `causal_key` does. Both allow `*`, and are empty if left out.

Requests that overlapped in the recording are sent together, unless they have the same key or one
makes the other's id. Any other waits for the replies that came before it. NOTES.md has the finer
rules.

## What's proved, and what's tested
The proofs take the library's word for how its store, its queue of jobs and its HTTP client work.

Proved:
- A reply's fields match the recorded ones if they differ only in volatile fields, and not
  otherwise. The path that's reported is one where they do differ. Reading a reply's bytes into
  fields, parsing the volatile paths and showing the two values are only tested.
- A job sends its own exchange's request to its replay's upstream. What comes back is judged against
  that exchange's recorded reply, and the finding is saved under that exchange's index. Writing the
  request as an address and bytes is only tested. With `ids`, the request and the reply first have
  their ids followed, and what that does to them, or that it withholds a request, is only tested.
- With `reads_only`, a job sends nothing but a GET, HEAD or OPTIONS, and a write's verdict is
  `skipped`. Nothing else is ever skipped. Checking a skipped write logs no divergence, and it's
  neither in `divergence_count` nor the `first_divergence`. `skipped_count`, how a skipped verdict
  is shown, and refusing a session with no reads are only tested.
- Saved pairs never change until their replay is deleted. Within one reply, an id is paired the
  first time it's offered a live value or never, with one of its own type, and no two share one.
  Finding the ids and their live values is only tested.
- An exchange is never due to be sent once it has a verdict, or while an earlier one of its key has
  none. Its key is the one that its own request gives. Only a due exchange gets a verdict, which
  then never changes. That an exchange is due is checked each time that it's sent. Reading a key out
  of a request, numbering its position and sorting an upload into recording order are only tested.
- An exchange is opened to wait for each maker that's saved for it and has no verdict, and isn't due
  while it waits. Working out the makers is only tested.
- Starting a replay and saving a verdict add a job for just the exchanges that have become due, and
  a replay that's running always has one that's due. That the queue then runs each job, and that
  every request which an upload accepts can be sent, are only tested.
- `status` is `matched` just when every exchange of the session has a verdict and none diverged, and
  `running` just while one has no verdict. `divergence_count` is the number that diverged.
- `first_divergence` is the earliest in recording order of those with a verdict. `is_final` is true
  just when every earlier exchange has a verdict, and from then on no other takes its place. Its
  other fields, and sending the report as JSON, are only tested.

The last two hold for data that this server has written, starting from an empty folder. Nothing
checks them of data that was changed by other means.

Checked on every change to the data: a recording and a replay's plan never change, a recording is
kept while it has replays, and a session's count is that of its exchanges. Whenever a replay's
progress changes, it has to have as many jobs as it has exchanges that are due. An id's maker never
changes, an id is paired only along with its maker's verdict, and no two of a replay's makers share
a live id. The runtime refuses a connection to anything but `UPSTREAMS`.

Only tested: that a replay resumes and checks every exchange after a kill, a power loss, a full disk
or an outage, with one key under way or several; that overlapping requests are sent together; that
an id with a maker is sent only as its pair; that the largest bodies fit in memory; recording; the
log; that only operators get in, and strangers can't tell what's stored; and that no token or
recorded body is logged.
