// An id, and the places in a request that can carry one.
import json
import ./exchange { Request }
import ./sendable

// `name` is a number as it's written, or a string as JSON spells it, without the quotes. So 7 and
// "7" have one name, and halves of surrogate pairs stay apart.
pub data Id { name: Text, is_number: Bool = false }

// Returns none unless this JSON is a number or a string that isn't empty.
pub fn Id.of_json(value: Str) -> Id? {
  match try value.bytes.first() {
    '-' | '0'..='9' => Id { name: value, is_number: true }
    '"' if value.size > 2 => {
      spelled: Text = if value.has('\\') { respelled(value) } else { value }
      Id { name: spelled[1..spelled.size - 1] }
    }
    else => none
  }
}

fn respelled(string: Str) -> Text {
  (json.parse(string) catch _ { panic("it's from a document that was parsed") }).root().json()
}

pub fn Id.of_text(text: Str) -> Id? { Id.of_json(json.quote(text)) }

pub fn Id.json(self) -> Text {
  if @is_number { @name } else { "\"{@name}\"" }
}

// Half a surrogate pair becomes U+FFFD.
pub fn Id.text(self) -> Text {
  json.unquote("\"{@name}\"") else panic("a name is spelled as JSON")
}

// A string stays a string, and a number stays a number if it can.
pub fn Id.in_place_of(self, recorded: Id) -> Id {
  Id { name: @name, is_number: recorded.is_number and (@is_number or is_number(@name)) }
}

fn is_number(text: Str) -> Bool {
  document = json.parse(text) catch json.Error(_) { return false }
  document.root().value() is :number(digits) and digits == text
}

// Where in a request an id is.
pub type Place = segment | query | body | header

// Whether the upstream could be sent this id at such a place, and would read it as it is.
pub fn Id.fits(self, place: Place) -> Bool {
  var request = Request { method: "GET", path: "/" }
  match place {
    :body => return true
    :segment => request.path.add(@text().percent_encode())
    :query => request.path.add("?id={@text().percent_encode()}")
    :header => {
      if @text().trim() != @text() { return false }
      request.headers["id"] = @text()
    }
  }

  not json.has_lone_surrogate(@json()) and sendable.why_unsendable(request) is none
}
