// Proofs that doing something twice in a row gets the same answer as doing it once, and changes
// nothing more. The server calls none of these functions.
import ./desk
import ./patch { Moves, Reason, Stamp, Ticket }
import ./state { State }

pub fn filing_twice(
  edit state: State,
  moves: Moves,
  reason: Reason,
  ticket: Ticket,
  first: Stamp,
  later: Moment,
) -> ProofOnly<Bool> {
  claim result

  again = Stamp { ..first, at: later }
  number = some(desk.file(edit state, moves, reason, ticket, first)) catch _ { none }
  spec after_once = state
  number_again = some(desk.file(edit state, moves, reason, ticket, again)) catch _ { none }
  proof_only(number_again == number and identical(state, after_once))
}

pub type Button = approve | reject | withdraw

pub fn pressing_twice(
  edit state: State,
  button: Button,
  number: Int,
  first: Stamp,
  later: Moment,
) -> ProofOnly<Bool> {
  claim result

  worked = press(edit state, button, number, first)
  spec after_once = state
  worked_again = press(edit state, button, number, Stamp { ..first, at: later })
  proof_only(worked_again == worked and identical(state, after_once))
}

// Returns false if it's refused.
pub fn press(edit state: State, button: Button, number: Int, stamp: Stamp) -> Bool {
  {
    match button {
      :approve => desk.approve(edit state, number, stamp)
      :reject => desk.reject(edit state, number, stamp)
      :withdraw => desk.withdraw(edit state, number, stamp)
    }
  } catch _ {
    return false
  }

  true
}
