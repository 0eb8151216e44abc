// What's proved of the stored data. These terms are only for claims, and call none of the code that
// they judge.
import ./patch { Move, PatchRequest, Port, Socket, Status }
import ./state { State }

pub spec fn exists(state: State, port: Port) -> Bool {
  state.panels.row(port.panel) is some(panel)
    and 1 <= port.number <= panel.grid.rows * panel.grid.columns
}

pub spec fn socket_at(state: State, port: Port) -> Socket { state.sockets.row(port) else Socket {} }

pub spec fn far_end(state: State, port: Port) -> Port? { socket_at(state, port).far_end }

pub spec fn has_status(state: State, number: Int, status: Status) -> Bool {
  state.requests.row(number) is some(request) and request.status == status
}

pub spec fn claims(state: State, number: Int, port: Port) -> Bool {
  state.requests.row(number) is some(request)
    and request.status is :pending
    and (request.move.from == port or request.move.to == port)
}

// Whether this request is pending, and is just what this person asks for.
pub spec fn is_waiting(
  state: State,
  number: Int,
  move: Move,
  reason: Str,
  ticket: Str,
  by: Str,
) -> Bool {
  state.requests.row(number) is some(request)
    and request.status is :pending
    and request.move == move
    and request.reason == reason
    and request.ticket == ticket
    and request.filed.by == by
}

pub spec fn was_closed_as(state: State, number: Int, status: Status, by: Str) -> Bool {
  has_status(state, number, status)
    and state.requests.row(number)?.decided is some(stamp)
    and stamp.by == by
}

pub spec fn are_two_ports(state: State, a: Port, b: Port) -> Bool {
  a != b and exists(state, a) and exists(state, b)
}

// Whether this request's ports are as they were when it was filed.
pub spec fn is_current(state: State, number: Int) -> Bool {
  state.requests.row(number) is some(request)
    and socket_at(state, request.move.from) == request.from_was
    and socket_at(state, request.move.to) == request.to_was
}

pub spec fn is_first(state: State, number: Int) -> Bool {
  every earlier: Int {
    if earlier < number { not has_status(state, earlier, :pending) }
  }
}

// A port has one far end at most, and that port's far end is this one. So no third port can share
// either of them.
pub spec fn cables_are_sound(state: State) -> Bool {
  every port: Port {
    if far_end(state, port) is some(far) {
      are_two_ports(state, port, far) and far_end(state, far) == some(port)
    }
  }
}

pub spec fn no_port_is_claimed_twice(state: State) -> Bool {
  every a: Int, b: Int, port: Port {
    if claims(state, a, port) and claims(state, b, port) { a == b }
  }
}

// No number is above the count, so a new request's number is above all of the others.
pub spec fn requests_are_sound(state: State) -> Bool {
  every number: Int {
    if state.requests.row(number) is some(request) {
      number <= state.requests.size() and are_two_ports(state, request.move.from, request.move.to)
    }
  }
}

// A pull was filed against the cable that it names, and a join against ports that weren't joined.
pub spec fn requests_ask_for_a_change(state: State) -> Bool {
  every number: Int {
    if state.requests.row(number) is some(request) {
      (request.move.action is :pull) == (request.from_was.far_end == some(request.move.to))
    }
  }
}

// A record names only a request that has been applied, so the next one that's applied will differ.
pub spec fn records_are_past(state: State) -> Bool {
  (every port: Port { is_past(state, socket_at(state, port)) }) and every number: Int {
    if state.requests.row(number) is some(request) {
      is_past(state, request.from_was) and is_past(state, request.to_was)
    }
  }
}

spec fn is_past(state: State, socket: Socket) -> Bool {
  if socket.changed_by is some(number) {
    has_status(state, number, :applied)
  } else {
    socket.far_end is none
  }
}

pub spec fn is_sound(state: State) -> Bool {
  cables_are_sound(state)
    and no_port_is_claimed_twice(state)
    and requests_are_sound(state)
    and requests_ask_for_a_change(state)
    and records_are_past(state)
}

pub proof fn a_new_desk_is_sound() { claim is_sound(State {}) }

// A change applies a request only if none that was filed earlier is still pending, and its ports
// haven't changed.
pub spec fn applies_fairly(before: State, after: State) -> Bool {
  every number: Int {
    if is_newly(before, after, number, :applied) {
      has_status(before, number, :pending)
        and is_first(before, number)
        and is_current(before, number)
    }
  }
}

// A request is numbered above all that were filed before it, and one that's closed stays as it is.
pub spec fn keeps_filing_order(before: State, after: State) -> Bool {
  every number: Int, other: Int {
    if before.requests.row(number) is some(request) {
      (request.status is :pending or after.requests.row(number) == some(request))
        and (before.requests.row(other) is not none
          or after.requests.row(other) is none
          or number < other)
    }
  }
}

// A request starts out pending, with a true record of its ports. From then on it's never removed,
// and only how it was closed is added.
pub spec fn keeps_requests_as_filed(before: State, after: State) -> Bool {
  every number: Int {
    match (before.requests.row(number), after.requests.row(number)) {
      (none, none) => true
      (none, some(now)) => now.status is :pending and is_current(after, number)
      (some(was), some(now)) => now
        == PatchRequest { ..was, status: now.status, decided: now.decided }
      (some(_), none) => false
    }
  }
}

// A pending request looks current after a change only if it did before, and neither of its ports
// was touched. So a port can't be changed and changed back behind a request's back.
pub spec fn hides_no_change(before: State, after: State) -> Bool {
  every number: Int, port: Port {
    if claims(before, number, port) and is_current(after, number) {
      is_current(before, number) and socket_at(after, port) == socket_at(before, port)
    }
  }
}

// A panel keeps its grid, so a port's number always means the same row and column.
pub spec fn keeps_panels(before: State, after: State) -> Bool {
  every id: Text {
    if before.panels.row(id) is some(panel) { after.panels.row(id) == some(panel) }
  }
}

// Where a port's cable leads once a move is made, if it led to `was` before.
pub spec fn far_end_after(move: Move, port: Port, was: Port?) -> Port? {
  if move.action is :join and port == move.from { return move.to }
  if move.action is :join and port == move.to { return move.from }
  if port == move.from or port == move.to or was == some(move.from) or was == some(move.to) {
    return none
  }

  was
}

pub spec fn is_newly(before: State, after: State, number: Int, status: Status) -> Bool {
  has_status(after, number, status) and not has_status(before, number, status)
}

// A change that applies a request leaves every port in the building as that request says.
pub spec fn carries_out_requests(before: State, after: State) -> Bool {
  every number: Int, port: Port {
    if is_newly(before, after, number, :applied) {
      before.requests.row(number) is some(request)
        and far_end(after, port) == far_end_after(request.move, port, far_end(before, port))
    }
  }
}

// A port's record changes only if its cable does, and then names a request that's just been
// applied.
pub spec fn moves_only_by_request(before: State, after: State) -> Bool {
  every port: Port {
    if socket_at(after, port) != socket_at(before, port) {
      far_end(after, port) != far_end(before, port)
        and socket_at(after, port).changed_by is some(number)
        and is_newly(before, after, number, :applied)
    }
  }
}

// The harm to avoid is that someone loses their connection, though nobody agreed to that. So a
// cable that's pulled was on the record of the request that pulled it, which is what the lead is
// shown. If that's a pull, it's the very cable that was named.
pub spec fn pulls_no_cable_unawares(before: State, after: State) -> Bool {
  every port: Port {
    if far_end(before, port) is some(far) and far_end(after, port) != some(far) {
      socket_at(after, port).changed_by is some(number)
        and is_newly(before, after, number, :applied)
        and before.requests.row(number) is some(request)
        and (lists_cable(request, port, far) or lists_cable(request, far, port))
    }
  }
}

spec fn lists_cable(request: PatchRequest, near: Port, far: Port) -> Bool {
  match request.move.action {
    :pull => near == request.move.from and far == request.move.to
    :join => (near == request.move.from and request.from_was.far_end == some(far))
      or (near == request.move.to and request.to_was.far_end == some(far))
  }
}

// A request is rejected for its changed ports only if they have changed.
pub spec fn outdates_fairly(before: State, after: State) -> Bool {
  every number: Int {
    if is_newly(before, after, number, :outdated) {
      has_status(before, number, :pending) and not is_current(before, number)
    }
  }
}

// The harm to avoid is that a change of mind costs anyone their connection or their place in the
// queue, or that the move is made after all.
pub spec fn withdraws_harmlessly(before: State, after: State) -> Bool {
  every number: Int, other: Int, port: Port {
    (if has_status(after, number, :withdrawn) { socket_at(after, port).changed_by != some(number) })
      and if is_newly(before, after, number, :withdrawn) {
        socket_at(after, port) == socket_at(before, port)
          and (other == number or after.requests.row(other) == before.requests.row(other))
      }
  }
}
