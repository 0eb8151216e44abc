import ./desk
import ./fixtures { building, join, stamp }

fn fingerprint_of(moves: Moves, reason: Reason, ticket: Ticket, signed: Stamp) -> Text {
  var state = building()
  number = desk.file(edit state, moves, reason, ticket, signed)
  state.requests.get(number)?.fingerprint() else panic("it was just filed")
}

// A restored machine's clock may have been set back, so the time alone isn't relied on.
test "requests that differ in anything that was filed have different fingerprints" {
  moves: Moves = [join(1, 1), join(2, 2)]
  fingerprints = [
    fingerprint_of(moves, "a", "b", stamp),
    fingerprint_of([join(1, 1), join(2, 3)], "a", "b", stamp),
    fingerprint_of(moves, "c", "b", stamp),
    fingerprint_of(moves, "a", "c", stamp),
    fingerprint_of(moves, "a", "b", Stamp { ..stamp, by: "bo" }),
    fingerprint_of(moves, "a", "b", Stamp { ..stamp, at: stamp.at + 1ms }),
  ]
  expect Set.of(fingerprints).size == fingerprints.size
}
