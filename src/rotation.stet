// The queue for offers. Whoever has gone longest without one is at the front.
import bytes { Bytes }

// A lower place is nearer the front. While an offer is being sent, the place that it will move its
// person to is only `reserved`. So a failed send has nothing to undo, and the people in a round
// stay in order however long each send takes.
pub type Rotation {
  pub readonly places: Map<Text, Int> = Map(),
  pub readonly reserved: Map<Text, Int> = Map(),
  back: Int = 0,
}
  claim every _, place in @places { place < @back }
  claim every name, place in @reserved {
    place < @back and @places.has(name) and @places[name] < place
  }
  // A new rotation has no ties, so of two people, one is always ahead. As a claim on each value,
  // this would compare every pair whenever the board is read.
  claim every method {
    if has_no_ties(old self) { has_no_ties(self) }
  }

spec fn has_no_ties(rotation: Rotation) -> Bool {
  never_share(rotation.places, rotation.places)
    and never_share(rotation.places, rotation.reserved)
    and never_share(rotation.reserved, rotation.reserved)
}

spec fn never_share(these: Map<Text, Int>, those: Map<Text, Int>) -> Bool {
  every name, place in these {
    every other, other_place in those { other == name or other_place != place }
  }
}

// The place that's reserved for this person is behind every one that was held or reserved before.
pub spec fn will_go_to_back(before: Rotation, after: Rotation, name: Str) -> Bool {
  back = after.reserved.get(name) else return false
  (every _, place in before.places { place < back })
    and (every _, place in before.reserved { place < back })
}

pub Rotation is Bytes

pub fn Rotation.new() -> Rotation {
  claim has_no_ties(result)

  Rotation {}
}

pub fn Rotation.place(self, name: Str) -> Int { @places.get(name) else @back }

// Newcomers start at the back. Someone who has left keeps their place, in case they return.
pub fn Rotation.join(edit self, name: Str) {
  claim @places.has(name) and identical(@reserved, old @reserved)
  claim every other, place in old @places { @places.get(other) == place }
  claim if not (old @places).has(name) {
    every _, place in old @places { place < @place(name) }
  }

  if @places.has(name) { return }
  @places[name] = @back
  @back += 1
}

// Returns these people, beginning with whoever is nearest the front.
pub fn Rotation.in_order(self, names: [Text]) -> List<Text> {
  claim result.size == names.size and every name: Text { result.has(name) == names.has(name) }
  claim every at in 1..result.size { @place(result[at - 1]) <= @place(result[at]) }

  names.sorted_by(name => @place(name))
}

pub fn Rotation.is_sending(self, name: Str) -> Bool { @reserved.has(name) }

pub fn Rotation.begin_send(edit self, name: Str) {
  require @places.has(name)
  claim identical(@places, old @places)
  claim will_go_to_back(old self, self, name)
  claim every other: Text {
    other == name or @reserved.get(other) == (old @reserved).get(other)
  }

  @reserved[name] = @back
  @back += 1
}

pub fn Rotation.end_send(edit self, name: Str, was_sent: Bool) {
  require @is_sending(name)
  claim if not was_sent { identical(@places, old @places) }
  claim every other, place in old @places { other == name or @places.get(other) == place }
  claim @place(name) >= (old self).place(name)
  claim if was_sent { @places.get(name) == (old @reserved)[name] }
  claim not @is_sending(name)
  claim every other: Text {
    other == name or @reserved.get(other) == (old @reserved).get(other)
  }

  place = @reserved.swap_remove(name) else panic("a send ends only after it has begun")
  if was_sent { @places[name] = place }
}
