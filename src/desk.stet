// What the desk does with a request.
import ./patch { Move, PatchRequest, Port, Reason, Stamp, Ticket }
import ./state { State }

pub type CannotFile =
  | no_such_port(Port)
  | same_port
  | claimed(port: Port, by: Int)
  | already_joined
  | no_such_cable

fn why_not(state: State, move: Move) -> CannotFile? {
  if not state.has_port(move.from) { return :no_such_port(move.from) }
  if not state.has_port(move.to) { return :no_such_port(move.to) }
  if move.from == move.to { return :same_port }
  if state.claim_on(move.from) is some(number) { return :claimed(move.from, number) }
  if state.claim_on(move.to) is some(number) { return :claimed(move.to, number) }

  is_joined = state.socket(move.from).far_end == some(move.to)
  match move.action {
    :join => if is_joined { :already_joined } else { none }
    :pull => if is_joined { none } else { :no_such_cable }
  }
}

// Puts a request at the back of the queue, and returns its number.
pub fn file(edit state: State, move: Move, reason: Reason, ticket: Ticket, filed: Stamp) -> Int {
  if why_not(state, move) is some(refusal) { fail refusal }

  number = state.requests.size() + 1
  (from_was, to_was) = (state.socket(move.from), state.socket(move.to))
  state.requests.insert(number, PatchRequest { move, from_was, to_was, reason, ticket, filed })
  number
}
