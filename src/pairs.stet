// Pairs the ids that one exchange makes with those in its live reply.
import ./ids { Id }

pub data Made {
  // The live id, by the recorded one's name, in the order of the fields. Both have one JSON type.
  pairs: Map<Text, Id> = Map(),
  // The names of the ids that got no pair because their live value was already another's.
  clashes: Set<Text> = Set(),
}

pub fn Made.is_empty(self) -> Bool { @pairs.is_empty() and @clashes.is_empty() }

// `misfits` got no pair because their live value wasn't an id of their type.
pub type Pairing { pub readonly made: Made, live_names: Set<Text>, misfits: Set<Text> }
  claim every _, live in @made.pairs { @live_names.has(live.name) }
  claim every name in @live_names {
    any _, live in @made.pairs { live.name == name }
  }
  // No two ids share a live one.
  claim every name, live in @made.pairs {
    every other, its_live in @made.pairs { its_live.name != live.name or other == name }
  }

pub fn Pairing.new() -> Pairing { Pairing { made: Made {}, live_names: Set(), misfits: Set() } }

fn Pairing.has_tried(self, name: Str) -> Bool {
  @made.pairs.has(name) or @made.clashes.has(name) or @misfits.has(name)
}

// Call this for each field that has an id which the exchange makes, in order. `is_taken` says
// whether another exchange has made `live` a pair.
pub fn Pairing.add_field(edit self, recorded: Id, live: Id?, is_taken: Bool) {
  // Only an id's first field counts, so a pair never changes.
  claim @has_tried(recorded.name)
  claim every name: Text {
    if name != recorded.name or (old self).has_tried(name) {
      @made.pairs.get(name) == (old @made.pairs).get(name)
    }
  }

  // A new pair is that field's live value, which has the same type and is nobody else's.
  claim if not (old self).has_tried(recorded.name) and @made.pairs.get(recorded.name) is some(id) {
    live == id and id.is_number == recorded.is_number and not is_taken
  }

  // Nothing else keeps it from a pair.
  claim if live is some(id) and id.is_number == recorded.is_number and not is_taken {
    (old self).has_tried(recorded.name)
      or (old @made.pairs).any((_, other) => other.name == id.name)
      or @made.pairs.get(recorded.name) == id
  }

  if @has_tried(recorded.name) { return }
  if live is some(id) and id.is_number == recorded.is_number {
    if is_taken or @live_names.has(id.name) {
      @made.clashes.add(recorded.name)
    } else {
      @live_names.add(id.name)
      @made.pairs[recorded.name] = id
    }
  } else {
    @misfits.add(recorded.name)
  }
}
