// What the desk does with a request.
import ./cabling
import ./patch { FiledMove, Move, Moves, PatchRequest, Port, Reason, Stamp, Status, Ticket }
import ./soundness {
  applies_fairly, claims, cuts_off_as_listed, far_ends_are_cut_off, has_moves, has_status,
  is_carried_out, is_current, is_faulty, is_first, is_only_claim, is_sound, is_waiting,
  keeps_filing_order, marks_just_its_ports, pulled_cables_are_listed, pulls_no_cable_unawares,
  was_closed_as, writes_only_as,
}
import ./state { State }

pub type CannotFile =
  | no_such_port(Port)
  | same_port
  | named_twice(Port)
  | claimed(port: Port, by: Int)
  | already_joined
  | no_such_cable

// Whether the move makes sense, and is refused only for the present cabling or claims.
pub fn CannotFile.is_conflict(self) -> Bool {
  match self {
    :no_such_port(_) | :same_port | :named_twice(_) => false
    :claimed(_, _) | :already_joined | :no_such_cable => true
  }
}

// Judges the move at this place in a list. Of two moves that name one port, the later is at fault.
pub fn why_not(state: State, moves: [Move], at: Size) -> CannotFile? {
  require at < moves.size
  claim (result is not none) == is_faulty(state, moves, at)

  move = moves[at]
  if not state.has_port(move.from) { return :no_such_port(move.from) }
  if not state.has_port(move.to) { return :no_such_port(move.to) }
  if move.from == move.to { return :same_port }
  if moves[..at].any(earlier => earlier.names(move.from)) { return :named_twice(move.from) }
  if moves[..at].any(earlier => earlier.names(move.to)) { return :named_twice(move.to) }
  if state.claim_on(move.from) is some(number) { return :claimed(move.from, number) }
  if state.claim_on(move.to) is some(number) { return :claimed(move.to, number) }

  is_joined = state.socket(move.from).far_end == some(move.to)
  match move.action {
    :join => if is_joined { :already_joined } else { none }
    :pull => if is_joined { none } else { :no_such_cable }
  }
}

// Returns the number of this person's pending request, if they've sent the very same one already.
fn already_filed(state: State, moves: Moves, reason: Str, ticket: Str, by: Str) -> Int? {
  claim if result is some(found) { is_waiting(state, found, moves, reason, ticket, by) }
  claim if state.claim_on(moves[0].from) is some(found)
      and is_waiting(state, found, moves, reason, ticket, by) {
    result == found
  }

  number = try state.claim_on(moves[0].from)
  saved = state.requests.get(number) else panic("a claim is a request's")
  is_same = saved.moves.map(it => it.move) == moves
    and saved.reason == reason
    and saved.ticket == ticket
    and saved.filed.by == by
  if is_same { number } else { none }
}

// Puts a request at the back of the queue, and returns its number. One that's sent again while it's
// pending keeps its number and its place.
pub fn file(edit state: State, moves: Moves, reason: Reason, ticket: Ticket, stamp: Stamp) -> Int {
  claim if is_sound(old state) { is_sound(state) }

  // The next three are the promises to the person who files. It's refused only if one of its moves
  // is faulty, and then none of them is filed.
  claim if fails {
    identical(state, old state) and any at in 0..moves.size { is_faulty(old state, moves, at) }
  }

  // If they have the very same request pending, they get its number, and nothing changes.
  claim if is_sound(old state) {
    every number: Int {
      if is_waiting(old state, number, moves, reason, ticket, stamp.by) {
        succeeds and result == number and identical(state, old state)
      }
    }
  }

  // Any other is filed only if none of its moves is faulty, and is then saved just as it was given.
  spec is_new = succeeds and not is_waiting(old state, result, moves, reason, ticket, stamp.by)
  claim if is_new {
    (every at in 0..moves.size { not is_faulty(old state, moves, at) })
      and (old state).requests.row(result) is none
      and state.requests.row(result) is some(saved)
      and has_moves(saved, moves)
      and saved.reason == reason
      and saved.ticket == ticket
      and saved.filed == stamp
      and saved.status is :pending
      and is_current(state, result)
      and state.requests.differs_only_at((old state).requests, result)
  }

  // The last two are only steps for repeats.stet, which doesn't assume that the data is sound. A
  // call goes by what `already_filed` finds, and leaves a new request where the next will find it.
  spec repeated = already_filed(old state, moves, reason, ticket, stamp.by)
  claim if repeated is some(found) { succeeds and result == found and identical(state, old state) }
  claim if repeated is none and succeeds {
    is_new
      and is_waiting(state, result, moves, reason, ticket, stamp.by)
      and is_only_claim(state, result, moves[0].from)
  }

  if already_filed(state, moves, reason, ticket, stamp.by) is some(earlier) { return earlier }
  for at in 0..moves.size {
    if why_not(state, moves, at) is some(refusal) { fail refusal }
  }

  number = state.requests.size() + 1
  recorded = moves.map(move => {
    FiledMove { move, from_was: state.socket(move.from), to_was: state.socket(move.to) }
  })

  state.requests.insert(number, PatchRequest {
    moves: Frozen.of(recorded),
    reason,
    ticket,
    filed: stamp,
  })

  number
}

pub type CannotClose =
  | no_such_request
  | already_decided
  | withdrawn
  | out_of_turn(first: Int)
  | not_the_filer

// Applies a request to the cabling, or rejects it if its ports have changed. Like any rejection,
// that needn't wait its turn.
pub fn approve(edit state: State, number: Int, decided: Stamp) {
  claim if is_sound(old state) { is_sound(state) }
  claim applies_fairly(old state, state) and keeps_filing_order(old state, state)

  spec was_pending = has_status(old state, number, :pending)
  claim if was_pending and not is_current(old state, number) {
    succeeds
      and has_status(state, number, :outdated)
      and identical(state.sockets, old state.sockets)
  }

  claim if was_pending and is_current(old state, number) and is_first(old state, number) {
    succeeds and has_status(state, number, :applied)
  }

  // Just the cables in the request's ports are removed, and its joins add just their own.
  claim if is_sound(old state) and was_pending and has_status(state, number, :applied) {
    (old state).requests.row(number) is some(applied)
      and is_carried_out(old state, state, applied.moves)
      and marks_just_its_ports(old state, state, applied.moves, number)
  }

  claim if is_sound(old state) { cuts_off_as_listed(old state, state) }
  claim if is_sound(old state) { pulls_no_cable_unawares(old state, state) }
  claim writes_only_as(old state, state, number)
  claim identical(state.sockets, old state.sockets)
    or (was_pending and has_status(state, number, :applied))

  // One that has to wait stays in the queue, and no other request is ever decided along with it.
  claim if was_pending and is_current(old state, number) and not is_first(old state, number) {
    fails and has_status(state, number, :pending)
  }

  claim state.requests.differs_only_at((old state).requests, number)
  claim if was_pending and succeeds { state.requests.row(number)?.decided == some(decided) }

  // Once it's closed, only the person who approved it can do so again, and that changes nothing.
  claim if not was_pending {
    identical(state, old state)
      and succeeds
        == (was_closed_as(old state, number, :applied, decided.by)
          or was_closed_as(old state, number, :outdated, decided.by))
  }

  if closed_by(state, number, decided.by) is some(:applied | :outdated) { return }
  request = pending_request(state, number)
  if state.ports_changed_since(request) { return close(edit state, number, :outdated, decided) }

  if state.first_pending() is some(first) and first != number {
    fail CannotClose.out_of_turn(first)
  }

  proof pulled_cables_are_listed(state, number)
  spec before = state
  cabling.make_moves(edit state, request.moves, number)
  proof far_ends_are_cut_off(before, state, number)
  close(edit state, number, :applied, decided)
}

pub fn reject(edit state: State, number: Int, decided: Stamp) {
  spec was_pending = has_status(old state, number, :pending)
  claim succeeds == (was_pending or was_closed_as(old state, number, :rejected, decided.by))
  claim if not was_pending { identical(state, old state) }
  claim if was_pending {
    has_status(state, number, :rejected) and state.requests.row(number)?.decided == some(decided)
  }

  claim state.requests.differs_only_at((old state).requests, number)
  claim identical(state.sockets, old state.sockets)

  if closed_by(state, number, decided.by) is some(:rejected) { return }
  _ = pending_request(state, number)
  close(edit state, number, :rejected, decided)
}

// Takes a request out of the queue, wherever it is, for the person who filed it.
pub fn withdraw(edit state: State, number: Int, withdrawn: Stamp) {
  spec was_pending = has_status(old state, number, :pending)
  spec is_filer =
    (old state).requests.row(number) is some(request) and request.filed.by == withdrawn.by
  claim succeeds
    == (is_filer and (was_pending or was_closed_as(old state, number, :withdrawn, withdrawn.by)))
  claim if fails or not was_pending { identical(state, old state) }
  claim if succeeds and was_pending {
    has_status(state, number, :withdrawn) and state.requests.row(number)?.decided == some(withdrawn)
  }

  claim state.requests.differs_only_at((old state).requests, number)
  claim identical(state.sockets, old state.sockets)

  // Its ports can be claimed again at once.
  claim if is_sound(old state) and succeeds {
    every other: Int, port: Port {
      if claims(old state, number, port) { not claims(state, other, port) }
    }
  }

  filer = state.requests.get(number)?.filed.by else fail CannotClose.no_such_request
  if filer != withdrawn.by { fail CannotClose.not_the_filer }

  if closed_by(state, number, withdrawn.by) is some(:withdrawn) { return }
  _ = pending_request(state, number)
  close(edit state, number, :withdrawn, withdrawn)
}

// Returns how a request ended, if it was this person who closed it.
fn closed_by(state: State, number: Int, name: Str) -> Status? {
  request = try state.requests.get(number)
  if request.decided?.by == name { request.status } else { none }
}

fn pending_request(state: State, number: Int) -> PatchRequest {
  request = state.requests.get(number) else fail CannotClose.no_such_request
  match request.status {
    :pending => request
    :applied | :rejected | :outdated => fail CannotClose.already_decided
    :withdrawn => fail CannotClose.withdrawn
  }
}

fn close(edit state: State, number: Int, status: Status, decided: Stamp) {
  is_found = state.requests.update(number, request => {
    request.status = status
    request.decided = decided
  })

  if not is_found { panic("the caller has just read this request") }
}
