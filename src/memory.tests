// A check that runs out of memory is tried again, and its request is sent again too. So whatever
// reads a body has to do that in a small multiple of its size, whatever its shape.
import tasks
import ./causal_key
import ./exchange { Reply, Request }
import ./verdict

const body_bytes = 1 << 19

// Two of the largest bodies then fit in the 1 GiB that README.md asks for.
const limits = tasks.Limits { memory: 40 * body_bytes }

type Level = list | object
type Levels = List<Level> where it.size <= 4
type Leaf = number | string | empty_list | empty_object

table Leaf.json(self) -> Str {
  :number       => "0"
  :string       => `""`
  :empty_list   => "[]"
  :empty_object => `{}`
}

// A body that repeats one small value, which is `leaf` inside `inner`, as often as will fit.
data Shape { outer: Level, inner: Levels, leaf: Leaf }

// Returns the body, whose last field is `end`.
fn Shape.body(self, end: Int) -> Text {
  var value: Text = @leaf.json()
  for level in @inner {
    value = if level is :list { "[{value}]" } else { "\{\"\":{value}}" }
  }

  var repeated = ""
  while repeated.size < body_bytes {
    if @outer is :object { repeated.add("\"{repeated.size.to_radix(36, 1)}\":") }
    repeated.add("{value},")
  }

  many = if @outer is :list { "[{repeated}0]" } else { "\{{repeated}\"\":0}" }
  "\{\"many\":{many},\"end\":{end}}"
}

fn expect_compared(shape: Shape) {
  recorded = Reply { status: 200, body: :text(shape.body(end: 1)) }
  live = Reply { status: 200, body: :text(shape.body(end: 2)) }
  found = tasks.isolated(limits, () => verdict.judge(recorded, :reply(live), []).pointer())
  expect found == "/body/end"
}

test "replies of any shape are compared in memory that their size bounds" (shape: Shape) {
  set_time_limit(120s)
  expect_compared(shape)
}

test "so are those with the most members or items" {
  expect_compared(Shape { outer: each(Level.all), inner: [], leaf: each(Leaf.all) })
}

test "a key is found in a request of any shape, in memory that its size bounds" (shape: Shape) {
  set_time_limit(120s)
  request = Request { method: "POST", path: "/", body: :text(shape.body(end: 7)) }
  expect tasks.isolated(limits, () => causal_key.of(request, [["body", "end"]])) == "7"
}
