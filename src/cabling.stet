// Changes the recorded cabling as an approved request says.
import ./patch { FiledMove, Move, Port, Socket }
import ./soundness {
  cables_are_sound, has_end, is_carried_out, is_pulled, marks_just_its_ports, names_no_port_twice,
  socket_at, writes_only_as,
}
import ./state { State }

// Pulls every cable in these moves' ports, and then makes all of their joins.
pub fn make_moves(edit state: State, moves: [FiledMove], request_number: Int) {
  claim writes_only_as(old state, state, request_number)

  spec is_fair = cables_are_sound(old state) and names_no_port_twice(moves)
  claim if is_fair { is_carried_out(old state, state, moves) }
  claim if is_fair {
    marks_just_its_ports(old state, state, moves, request_number)
  }

  unplug_all(edit state, moves, request_number)
  make_joins(edit state, moves, request_number)
}

fn unplug_all(edit state: State, moves: [FiledMove], request_number: Int) {
  claim writes_only_as(old state, state, request_number)
  claim if cables_are_sound(old state) { has_unplugged(old state, state, moves, request_number) }

  for at, recorded in moves {
    invariant writes_only_as(old state, state, request_number)
    invariant if cables_are_sound(old state) {
      has_unplugged(old state, state, moves[..at], request_number)
    }

    unplug(edit state, recorded.move.from, request_number)
    unplug(edit state, recorded.move.to, request_number)
  }
}

spec fn has_unplugged(before: State, after: State, moves: [FiledMove], number: Int) -> Bool {
  every port: Port {
    socket_at(after, port)
      == if is_pulled(before, moves, port) {
        Socket { changed_by: number }
      } else {
        socket_at(before, port)
      }
  }
}

// Removes the cable that's in this port, if there is one, from both of its ends.
fn unplug(edit state: State, port: Port, request_number: Int) {
  other_end = state.socket(port).far_end else return
  state.sockets.put(port, Socket { changed_by: request_number })
  state.sockets.put(other_end, Socket { changed_by: request_number })
}

fn make_joins(edit state: State, moves: [FiledMove], request_number: Int) {
  claim writes_only_as(old state, state, request_number)
  claim if names_no_port_twice(moves) {
    has_joined(old state, state, moves, moves.size, request_number)
  }

  for at, recorded in moves {
    // No later join undoes an earlier one, since they share no port.
    invariant if names_no_port_twice(moves) {
      has_joined(old state, state, moves, at, request_number)
    }

    Move { action, from, to } = recorded.move
    if action is :join {
      state.sockets.put(from, Socket { far_end: to, changed_by: request_number })
      state.sockets.put(to, Socket { far_end: from, changed_by: request_number })
    }
  }
}

// Whether the joins among the first `count` moves have been made, and nothing else has changed.
spec fn has_joined(
  before: State,
  after: State,
  moves: [FiledMove],
  count: Int,
  number: Int,
) -> Bool {
  (every at, recorded in moves {
    if at < count and recorded.move.action is :join {
      socket_at(after, recorded.move.from)
          == Socket { far_end: recorded.move.to, changed_by: number }
        and socket_at(after, recorded.move.to)
          == Socket { far_end: recorded.move.from, changed_by: number }
    }
  })
    and every port: Port {
      socket_at(after, port) == socket_at(before, port) or any at, recorded in moves {
        at < count and recorded.move.action is :join and has_end(recorded.move, port)
      }
    }
}
