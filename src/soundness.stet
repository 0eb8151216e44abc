// What's proved of the stored data. These terms are only for claims, and don't rely on any of the
// code that they judge.
import ./patch { FiledMove, Move, PatchRequest, Port, Socket, Status }
import ./state { Panel, State }

pub spec fn exists(state: State, port: Port) -> Bool {
  state.panels.row(port.panel) is some(panel)
    and 1 <= port.number <= panel.grid.rows * panel.grid.columns
}

pub spec fn socket_at(state: State, port: Port) -> Socket { state.sockets.row(port) else Socket {} }

pub spec fn far_end(state: State, port: Port) -> Port? { socket_at(state, port).far_end }

pub spec fn has_status(state: State, number: Int, status: Status) -> Bool {
  state.requests.row(number) is some(request) and request.status == status
}

pub spec fn has_end(move: Move, port: Port) -> Bool { move.from == port or move.to == port }

pub spec fn is_named(moves: [FiledMove], port: Port) -> Bool {
  any recorded in moves { has_end(recorded.move, port) }
}

pub spec fn is_joined(moves: [FiledMove], port: Port) -> Bool {
  any recorded in moves {
    recorded.move.action is :join and has_end(recorded.move, port)
  }
}

// Whether one of these moves' ports was cabled to this port when they were filed.
pub spec fn is_far_end(moves: [FiledMove], port: Port) -> Bool {
  any recorded in moves {
    recorded.from_was.far_end == some(port) or recorded.to_was.far_end == some(port)
  }
}

// Whether a request holds just these moves, in this order.
pub spec fn has_moves(request: PatchRequest, moves: [Move]) -> Bool {
  request.moves.size == moves.size and every at, move in moves { request.moves[at].move == move }
}

pub spec fn claims(state: State, number: Int, port: Port) -> Bool {
  state.requests.row(number) is some(request)
    and request.status is :pending
    and is_named(request.moves, port)
}

pub spec fn is_only_claim(state: State, number: Int, port: Port) -> Bool {
  every other: Int { claims(state, other, port) == (other == number) }
}

// Whether this request is pending, and is just what this person asks for.
pub spec fn is_waiting(
  state: State,
  number: Int,
  moves: [Move],
  reason: Str,
  ticket: Str,
  by: Str,
) -> Bool {
  state.requests.row(number) is some(request)
    and request.status is :pending
    and has_moves(request, moves)
    and request.reason == reason
    and request.ticket == ticket
    and request.filed.by == by
}

pub spec fn was_closed_as(state: State, number: Int, status: Status, by: Str) -> Bool {
  has_status(state, number, status)
    and state.requests.row(number)?.decided is some(stamp)
    and stamp.by == by
}

pub spec fn are_two_ports(state: State, a: Port, b: Port) -> Bool {
  a != b and exists(state, a) and exists(state, b)
}

// The reasons that the spec gives for refusing the move at this place in a list, and that it would
// do nothing.
pub spec fn is_faulty(state: State, moves: [Move], at: Int) -> Bool {
  move = moves.get(at) else return false
  not are_two_ports(state, move.from, move.to)
    or (any earlier in 0..at { share_a_port(moves[earlier], move) })
    or (any number: Int {
      claims(state, number, move.from) or claims(state, number, move.to)
    })
    or (move.action is :join) == (far_end(state, move.from) == some(move.to))
}

pub spec fn share_a_port(a: Move, b: Move) -> Bool { has_end(a, b.from) or has_end(a, b.to) }

pub spec fn names_no_port_twice(moves: [FiledMove]) -> Bool {
  every a in 0..moves.size {
    every b in 0..moves.size { a == b or not share_a_port(moves[a].move, moves[b].move) }
  }
}

// Whether this request's ports are as they were when it was filed.
pub spec fn is_current(state: State, number: Int) -> Bool {
  state.requests.row(number) is some(request) and every recorded in request.moves {
    socket_at(state, recorded.move.from) == recorded.from_was
      and socket_at(state, recorded.move.to) == recorded.to_was
  }
}

pub spec fn is_first(state: State, number: Int) -> Bool {
  every earlier: Int {
    if earlier < number { not has_status(state, earlier, :pending) }
  }
}

// A port has one far end at most, and that port's far end is this one. So no third port can share
// either of them.
pub spec fn cables_are_sound(state: State) -> Bool {
  every port: Port {
    if far_end(state, port) is some(far) {
      are_two_ports(state, port, far) and far_end(state, far) == some(port)
    }
  }
}

pub spec fn no_port_is_claimed_twice(state: State) -> Bool {
  every a: Int, b: Int, port: Port {
    if claims(state, a, port) and claims(state, b, port) { a == b }
  }
}

// No number is above the count, so a new request's number is above all of the others. Once a
// request is closed, its panels may lose the ports that it named.
pub spec fn requests_are_sound(state: State) -> Bool {
  every number: Int {
    if state.requests.row(number) is some(request) {
      number <= state.requests.size()
        and names_no_port_twice(request.moves)
        and every recorded in request.moves {
          recorded.move.from != recorded.move.to
            and if request.status is :pending {
              exists(state, recorded.move.from) and exists(state, recorded.move.to)
            }
        }
    }
  }
}

// A pull was filed against the cable that it names, and a join against ports that weren't joined.
pub spec fn requests_ask_for_a_change(state: State) -> Bool {
  every number: Int {
    if state.requests.row(number) is some(request) {
      every recorded in request.moves {
        (recorded.move.action is :pull) == (recorded.from_was.far_end == some(recorded.move.to))
      }
    }
  }
}

// A record names only a request that has been applied, so the next one that's applied will differ.
pub spec fn records_are_past(state: State) -> Bool {
  (every port: Port { is_past(state, socket_at(state, port)) }) and every number: Int {
    if state.requests.row(number) is some(request) {
      every recorded in request.moves {
        is_past(state, recorded.from_was) and is_past(state, recorded.to_was)
      }
    }
  }
}

spec fn is_past(state: State, socket: Socket) -> Bool {
  if socket.changed_by is some(number) {
    has_status(state, number, :applied)
  } else {
    socket.far_end is none
  }
}

pub spec fn is_sound(state: State) -> Bool {
  cables_are_sound(state)
    and no_port_is_claimed_twice(state)
    and requests_are_sound(state)
    and requests_ask_for_a_change(state)
    and records_are_past(state)
}

pub proof fn a_new_desk_is_sound() { claim is_sound(State {}) }

// A change applies a request only if none that was filed earlier is still pending, and its ports
// haven't changed.
pub spec fn applies_fairly(before: State, after: State) -> Bool {
  every number: Int {
    if is_newly(before, after, number, :applied) {
      has_status(before, number, :pending)
        and is_first(before, number)
        and is_current(before, number)
    }
  }
}

// A request is numbered above all that were filed before it, and one that's closed stays as it is.
pub spec fn keeps_filing_order(before: State, after: State) -> Bool {
  every number: Int, other: Int {
    if before.requests.row(number) is some(request) {
      (request.status is :pending or after.requests.row(number) == some(request))
        and (before.requests.row(other) is not none
          or after.requests.row(other) is none
          or number < other)
    }
  }
}

// A request starts out pending, with a true record of its ports. From then on it's never removed,
// and only how it was closed is added.
pub spec fn keeps_requests_as_filed(before: State, after: State) -> Bool {
  every number: Int {
    match (before.requests.row(number), after.requests.row(number)) {
      (none, none) => true
      (none, some(now)) => now.status is :pending and is_current(after, number)
      (some(was), some(now)) => now
        == PatchRequest { ..was, status: now.status, decided: now.decided }
      (some(_), none) => false
    }
  }
}

// A pending request looks current after a change only if it did before, and none of its ports
// was touched. So a port can't be changed and changed back behind a request's back.
pub spec fn hides_no_change(before: State, after: State) -> Bool {
  every number: Int, port: Port {
    if claims(before, number, port) and is_current(after, number) {
      is_current(before, number) and socket_at(after, port) == socket_at(before, port)
    }
  }
}

// A panel is never removed, and only its grid can change.
pub spec fn keeps_panels(before: State, after: State) -> Bool {
  every id: Text {
    if before.panels.row(id) is some(was) {
      after.panels.row(id) is some(now) and now == Panel { ..was, grid: now.grid }
    }
  }
}

pub spec fn is_used(state: State, port: Port) -> Bool {
  far_end(state, port) is not none or any number: Int { claims(state, number, port) }
}

// Whether this panel would lose a port that's in use, if it had only this many.
pub spec fn would_lose_used_port(state: State, id: Str, count: Int) -> Bool {
  any port: Port {
    port.panel == id and port.number > count and exists(state, port) and is_used(state, port)
  }
}

// The harm to avoid is that correcting a panel costs anyone their cable or their request, spoils
// another panel, or goes unseen on an open grid. Nor may a new port come with a cable or a claim.
pub spec fn resizes_harmlessly(before: State, after: State) -> Bool {
  every id: Text, other: Text, number: Int, port: Port {
    if before.panels.row(id) is some(was) and after.panels.row(id) != some(was) {
      (other == id or after.panels.row(other) == before.panels.row(other))
        and after.requests.row(number) == before.requests.row(number)
        and socket_at(after, port) == socket_at(before, port)
        and (exists(after, port) == exists(before, port) or not is_used(after, port))
        and after.resizes > before.resizes
    }
  }
}

// Every one of the request's moves is made. Any other port keeps the cable that it had, if any,
// unless that led to one of the request's ports, and then it has none.
pub spec fn is_carried_out(before: State, after: State, moves: [FiledMove]) -> Bool {
  (every recorded in moves { is_made(after, recorded.move) }) and every port: Port {
    if not is_named(moves, port) {
      was = far_end(before, port)
      far_end(after, port) == if was is some(far) and is_named(moves, far) { none } else { was }
    }
  }
}

pub spec fn is_made(state: State, move: Move) -> Bool {
  match move.action {
    :join =>
      far_end(state, move.from) == some(move.to) and far_end(state, move.to) == some(move.from)
    :pull => far_end(state, move.from) is none and far_end(state, move.to) is none
  }
}

// Whether this port has a cable with an end that's named by one of these moves.
pub spec fn is_pulled(state: State, moves: [FiledMove], port: Port) -> Bool {
  far_end(state, port) is some(far) and (is_named(moves, port) or is_named(moves, far))
}

// Just the ports whose cables a request pulls or adds are recorded as changed by it.
pub spec fn marks_just_its_ports(
  before: State,
  after: State,
  moves: [FiledMove],
  number: Int,
) -> Bool {
  every port: Port {
    if is_joined(moves, port) or is_pulled(before, moves, port) {
      socket_at(after, port).changed_by == some(number)
    } else {
      socket_at(after, port) == socket_at(before, port)
    }
  }
}

// Every port's row that's written names this request.
pub spec fn writes_only_as(before: State, after: State, number: Int) -> Bool {
  every port: Port {
    after.sockets.row(port) == before.sockets.row(port)
      or after.sockets.row(port)?.changed_by == some(number)
  }
}

pub spec fn is_newly(before: State, after: State, number: Int, status: Status) -> Bool {
  has_status(after, number, status) and not has_status(before, number, status)
}

// A change that applies a request leaves every port in the building as that request says.
pub spec fn carries_out_requests(before: State, after: State) -> Bool {
  every number: Int {
    if is_newly(before, after, number, :applied) {
      before.requests.row(number) is some(request) and is_carried_out(before, after, request.moves)
    }
  }
}

// A port's record changes only if its cable does, and then names a request that's just been
// applied.
pub spec fn moves_only_by_request(before: State, after: State) -> Bool {
  every port: Port {
    if socket_at(after, port) != socket_at(before, port) {
      far_end(after, port) != far_end(before, port)
        and socket_at(after, port).changed_by is some(number)
        and is_newly(before, after, number, :applied)
    }
  }
}

// The harm to avoid is that someone loses their connection, though nobody agreed to that. So a
// cable that's pulled was on the record of the request that pulled it, which is what the lead is
// shown. If that's a pull, it's the very cable that was named.
pub spec fn pulls_no_cable_unawares(before: State, after: State) -> Bool {
  every port: Port {
    if far_end(before, port) is some(far) and far_end(after, port) != some(far) {
      socket_at(after, port).changed_by is some(number)
        and is_newly(before, after, number, :applied)
        and before.requests.row(number) is some(request)
        and any recorded in request.moves {
          lists_cable(recorded, port, far) or lists_cable(recorded, far, port)
        }
    }
  }
}

// While a request's ports are as they were, its record has every cable that it would pull.
pub proof fn pulled_cables_are_listed(state: State, number: Int) {
  claim if is_sound(state)
      and is_current(state, number)
      and state.requests.row(number) is some(request) {
    every port: Port {
      if is_pulled(state, request.moves, port) and far_end(state, port) is some(far) {
        any recorded in request.moves {
          lists_cable(recorded, port, far) or lists_cable(recorded, far, port)
        }
      }
    }
  }
}

spec fn lists_cable(recorded: FiledMove, near: Port, far: Port) -> Bool {
  match recorded.move.action {
    :pull => near == recorded.move.from and far == recorded.move.to
    :join => (near == recorded.move.from and recorded.from_was.far_end == some(far))
      or (near == recorded.move.to and recorded.to_was.far_end == some(far))
  }
}

// The harm to avoid is that the lead is told of the wrong people. So the ports that lose their
// connection as a request is applied are just those that `left_with_no_cable` lists.
pub spec fn cuts_off_as_listed(before: State, after: State) -> Bool {
  every number: Int, port: Port {
    if is_newly(before, after, number, :applied) {
      before.requests.row(number) is some(request)
        and request.left_with_no_cable().has(port)
          == (far_end(before, port) is not none and far_end(after, port) is none)
    }
  }
}

// Carrying out such a request cuts off the far ends on its record, unless it joins them again.
pub proof fn far_ends_are_cut_off(before: State, after: State, number: Int) {
  claim if is_sound(before)
      and is_current(before, number)
      and before.requests.row(number) is some(request)
      and is_carried_out(before, after, request.moves) {
    every port: Port {
      (is_far_end(request.moves, port) and not is_joined(request.moves, port))
        == (far_end(before, port) is not none and far_end(after, port) is none)
    }
  }
}

// A request is rejected for its changed ports only if they have changed.
pub spec fn outdates_fairly(before: State, after: State) -> Bool {
  every number: Int {
    if is_newly(before, after, number, :outdated) {
      has_status(before, number, :pending) and not is_current(before, number)
    }
  }
}

// The harm to avoid is that a change of mind costs anyone their connection or their place in the
// queue, or that the move is made after all.
pub spec fn withdraws_harmlessly(before: State, after: State) -> Bool {
  every number: Int, other: Int, port: Port {
    (if has_status(after, number, :withdrawn) { socket_at(after, port).changed_by != some(number) })
      and if is_newly(before, after, number, :withdrawn) {
        socket_at(after, port) == socket_at(before, port)
          and (other == number or after.requests.row(other) == before.requests.row(other))
      }
  }
}
