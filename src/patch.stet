// Ports, and the requests to move the cables between them.
import codec
import sha256
import unicode
import server/store
import ./soundness { is_far_end, is_joined }

pub data Port { panel: Text, number: Int }
pub Port is Ordered

// What's plugged into a port. `changed_by` is the last request that was applied to it, if any.
pub data Socket { far_end: Port? = none, changed_by: Int? = none }

// A join first pulls any cable that's in either port, which is how a desk is moved. A pull names
// both ends of its cable, so that it can't be filed against one that has since taken its place.
pub type Action = join | pull
pub data Move { action: Action, from: Port, to: Port }

pub fn Move.names(self, port: Port) -> Bool { port == @from or port == @to }

// `from_was` and `to_was` are what the move's ports held when it was filed.
pub data FiledMove { move: Move, from_was: Socket, to_was: Socket }

pub const max_moves = 500

pub type Moves = List<Move> where 1 <= it.size <= max_moves
pub type FiledMoves = List<FiledMove> where 1 <= it.size <= max_moves

pub const max_reason_chars = 2_000
pub const max_ticket_chars = 80

pub type Reason = Text
  where 1 <= unicode.trim(it).size and it.char_count() <= max_reason_chars, "is blank or too long"

pub type Ticket = Text
  where 1 <= unicode.trim(it).size and it.char_count() <= max_ticket_chars, "is blank or too long"

// Who did something, by name, and when.
pub data Stamp { by: Text, at: Moment }

// A request is `outdated` if a lead approved it, but it was rejected because its ports had changed.
pub type Status = pending | applied | rejected | outdated | withdrawn

// `filed` says who filed it, and `decided` who closed it, which is its filer if it was withdrawn. A
// grid or a sheet reads a request once for each of its ports, so `moves` is frozen to save copying
// it each time.
pub data PatchRequest {
  moves: Frozen<FiledMoves>,
  reason: Reason,
  ticket: Ticket,
  filed: Stamp,
  status: Status = :pending,
  decided: Stamp? = none,
}

pub fn PatchRequest.is_pending(self) -> Bool { @status is :pending }

// A restore lets a number be used again, and this tells apart the requests that have had it. It
// covers all that was filed, including the millisecond, and stays the same once the request closes.
//
// Careful: it hashes the record's printed form. Renaming, adding or reordering a field here or in
// any record inside, or a change to how Stet prints them, would put every open page out of date.
// test/upgrade.py presses a button on an older build's page, and fails if that happens.
pub fn PatchRequest.fingerprint(self) -> Text {
  as_filed = PatchRequest { ..self, status: :pending, decided: none }
  codec.hex(sha256.sha256("{as_filed}"))
}

// Returns the move that names this port. A request names no port twice.
pub fn PatchRequest.move_of(self, port: Port) -> Move? {
  @moves.first_where(it => it.move.names(port))?.move
}

// Returns each port that had a cable at filing and would have none afterward. Those are the far
// ends of the cables that it pulls, unless it joins them again. Each end of a pull is the other's
// far end, so both are listed.
pub fn PatchRequest.left_with_no_cable(self) -> List<Port> {
  claim every port: Port {
    result.has(port) == (is_far_end(@moves, port) and not is_joined(@moves, port))
  }

  var ports = List<Port>()
  for at, recorded in @moves {
    invariant every port: Port {
      ports.has(port) == (is_far_end(@moves[..at], port) and not is_joined(@moves, port))
    }

    if recorded.from_was.far_end is some(far) and not @joins(far) { ports.push(far) }
    if recorded.to_was.far_end is some(far) and not @joins(far) { ports.push(far) }
  }

  ports
}

fn PatchRequest.joins(self, port: Port) -> Bool {
  claim result == is_joined(@moves, port)

  @moves.any(it => it.move.action is :join and it.move.names(port))
}

pub PatchRequest is store.Row {
  version = 2

  fn upgrade(take old: PatchRequestV1) -> PatchRequest {
    only = FiledMove { move: old.move, from_was: old.from_was, to_was: old.to_was }
    PatchRequest {
      moves: Frozen.of([only]),
      reason: old.reason,
      ticket: old.ticket,
      filed: old.filed,
      status: old.status,
      decided: old.decided,
    }
  }
}

// A request as it was saved when it could hold only one move.
data PatchRequestV1 {
  move: Move,
  from_was: Socket,
  to_was: Socket,
  reason: Reason,
  ticket: Ticket,
  filed: Stamp,
  status: Status = :pending,
  decided: Stamp? = none,
}

pub PatchRequestV1 is store.Row
