// The rules that each change has to pass before it's saved. `State.rules`, in state.stet, calls
// each `check_` function here. They read only the rows that changed.
// Each is also proved of every route, so none of them turns a fair request into a server error.
// Those under `is_sound` are proved only of data that was sound to begin with, as `State.rules`
// proves that it is.
//
// The rules are numbered as in NOTES.md. Rule 1 is kept by the unique index `claimed`, in
// state.stet, and "The code" in README.md says where the others that aren't here are kept.
import server/saved_state { Tx }
import ./grid { Grid }
import ./patch { FiledMove, Move, PatchRequest, Port }
import ./soundness { is_sound, is_used, socket_at }
import ./state { Panel, State, lead_role }

// Panels rely on this, since their closets have to go on existing.
pub fn check_closets(before: State, after: State, edit tx: Tx) {
  is_lead = tx.role >= lead_role
  only_added = after.closets.all_changes(before.closets, (_, was, _) => was is none and is_lead)
  kept_only_added = tx.keeps_rule("closets are only ever added, and by a lead", only_added)
  proved require kept_only_added
}

// Rule 12: only a lead corrects a size, and that removes no port that's in use.
pub fn check_panels(before: State, after: State, edit tx: Tx) {
  is_lead = tx.role >= lead_role
  only_resized = after.panels.all_changes(before.panels, (_, was, now) => match (was, now) {
    (_, none) => false
    (none, some(_)) => is_lead
    (some(panel), some(resized)) => is_lead and resized == Panel { ..panel, grid: resized.grid }
  })

  kept_only_resized =
    tx.keeps_rule("panels are only ever added or resized, and by a lead", only_resized)
  proved require kept_only_resized

  // Cables and pending requests rely on this, since their ports have to go on existing.
  only_unused = after.panels.all_changes(before.panels, (id, was, now) => {
    not (was is some(panel)
      and now is some(resized)
      and loses_used_port(after, id, panel.grid, resized.grid))
  })

  kept_only_unused = tx.keeps_rule("a panel loses no port that's cabled or claimed", only_unused)
  proved require kept_only_unused

  in_closet =
    after.panels.all_new_values(before.panels, panel => panel.closet, id => after.closets.has(id))
  kept_in_closet = tx.keeps_rule("a panel is in a closet that exists", in_closet)
  proved require kept_in_closet
}

// Rules 6 and 9: only a lead decides a request, and only its filer withdraws it.
pub fn check_who_closes(before: State, after: State, edit tx: Tx) {
  is_lead = tx.role >= lead_role
  caller = tx.members.get(tx.user_id)?.name
  only_closed = after.requests.all_changes(before.requests, (_, was, now) => match (was, now) {
    (_, none) => false
    (none, some(request)) => request.is_pending() and request.decided is none
    (some(request), some(closed)) => is_closing(request, closed)
      and if closed.status is :withdrawn { caller == request.filed.by } else { is_lead }
  })

  kept_only_closed = tx.keeps_rule(
    "a request changes only once, when a lead decides it or its filer withdraws it",
    only_closed,
  )
  proved require kept_only_closed
}

// What rules 2, 3 and 4 need of a request as it's filed: its place, its record and its moves.
pub fn check_new_requests(before: State, after: State, edit tx: Tx) {
  at_the_back = after.requests.all_changes(before.requests, (number, was, _) => {
    was is not none or before.requests.size() < number <= after.requests.size()
  })

  kept_at_the_back = tx.keeps_rule("a new request goes to the back of the queue", at_the_back)
  proved require kept_at_the_back

  // Whether its ports have changed is judged against this record.
  as_they_are = after.requests.all_changes(before.requests, (_, was, now) => {
    not (was is none and now is some(request) and after.ports_changed_since(request))
  })

  kept_as_they_are = tx.keeps_rule("a new request records its ports as they are", as_they_are)
  proved require kept_as_they_are

  possible = after.requests.all_changes(before.requests, (_, was, now) => {
    not (was is none
      and now is some(request)
      and request.moves.any(it => not can_be_made(after, it.move)))
  })

  kept_possible = tx.keeps_rule("a new request's moves can be made", possible)
  proved require kept_possible

  named_once = after.requests.all_changes(before.requests, (_, was, now) => {
    not (was is none and now is some(request) and repeats_a_port(request.moves))
  })

  kept_named_once = tx.keeps_rule("a new request names no port twice", named_once)
  proved require kept_named_once
}

// Rules 2 and 3: approvals take effect in order, and not if the ports have changed.
pub fn check_approvals(before: State, after: State, edit tx: Tx) {
  in_turn = after.requests.all_changes(before.requests, (number, _, now) => {
    now?.status != :applied or before.first_pending() == number
  })

  kept_in_turn = tx.keeps_rule("only the first request in the queue is applied", in_turn)
  proved require kept_in_turn

  up_to_date = after.requests.all_changes(before.requests, (_, _, now) => {
    not (now is some(request)
      and request.status is :applied
      and before.ports_changed_since(request))
  })

  kept_up_to_date = tx.keeps_rule("a request whose ports have changed isn't applied", up_to_date)
  proved require kept_up_to_date

  really_outdated = after.requests.all_changes(before.requests, (_, _, now) => {
    not (now is some(request)
      and request.status is :outdated
      and not before.ports_changed_since(request))
  })

  kept_really_outdated =
    tx.keeps_rule("a request is outdated only if its ports have changed", really_outdated)
  proved require kept_really_outdated
}

// Rules 4 and 6: cables stay sound, and change only as an approved request says.
pub fn check_cabling(before: State, after: State, edit tx: Tx) {
  by_approval = after.sockets.all_changes(before.sockets, (_, _, now) => {
    now?.changed_by is some(number)
      and before.requests.get(number)?.status == :pending
      and after.requests.get(number)?.status == :applied
  })

  kept_by_approval = tx.keeps_rule("the cabling changes only as a request is applied", by_approval)
  proved require kept_by_approval

  ends_agree = after.sockets.all_changes(before.sockets, (port, _, _) => {
    ends_meet(after, port) and ends_meet(after, before.socket(port).far_end else port)
  })

  tx.guard_rule(
    "a cable joins two different ports that exist, and no other shares them",
    ends_agree,
  )

  as_requested = after.sockets.all_changes(before.sockets, (port, was, now) => {
    now?.changed_by is some(number)
      and before.requests.get(number) is some(request)
      and asks_for(request, port, was?.far_end, now?.far_end)
  })

  tx.guard_rule("a port changes only as the applied request says", as_requested)

  if not tx.skips_proof {
    proved require if is_sound(before) { ends_agree }
    proved require if is_sound(before) { as_requested }
  }
}

// Rules 7 and 8: all of a request's moves are made, and it cuts off just the ports that it lists.
pub fn check_applied_requests(before: State, after: State, edit tx: Tx) {
  carried_out = after.requests.all_changes(before.requests, (_, _, now) => {
    not (now is some(request)
      and request.status is :applied
      and request.moves.any(it => not is_made(after, it.move)))
  })

  tx.guard_rule("a request that's applied is carried out", carried_out)

  as_listed = after.requests.all_changes(before.requests, (_, _, now) => {
    not (now is some(request)
      and request.status is :applied
      and not cuts_off_just(before, after, request.left_with_no_cable()))
  })

  tx.guard_rule("a request cuts off just the ports that it lists", as_listed)

  if not tx.skips_proof {
    proved require if is_sound(before) { carried_out }
    proved require if is_sound(before) { as_listed }
  }
}

fn loses_used_port(state: State, id: Str, was: Grid, now: Grid) -> Bool {
  claim if result {
    any port: Port {
      port.panel == id
        and now.port_count() < port.number <= was.port_count()
        and is_used(state, port)
    }
  }

  for number in now.port_count() + 1..=was.port_count() {
    port = Port { panel: id, number }
    if state.socket(port).far_end is not none or state.claim_on(port) is not none { return true }
  }

  false
}

fn is_closing(was: PatchRequest, now: PatchRequest) -> Bool {
  was.is_pending()
    and not now.is_pending()
    and now.decided is not none
    and now == PatchRequest { ..was, status: now.status, decided: now.decided }
}

fn can_be_made(state: State, move: Move) -> Bool {
  move.from != move.to
    and state.has_port(move.from)
    and state.has_port(move.to)
    and (move.action is :join or state.socket(move.from).far_end == move.to)
}

fn repeats_a_port(moves: [FiledMove]) -> Bool {
  any at, later in moves {
    moves[..at].any(it => it.move.names(later.move.from) or it.move.names(later.move.to))
  }
}

fn ends_meet(state: State, port: Port) -> Bool {
  far_end = state.socket(port).far_end else return true
  far_end != port and state.has_port(port) and state.socket(far_end).far_end == port
}

// Whether a request calls for changing this port's far end from `was` to `now`.
fn asks_for(request: PatchRequest, port: Port, was: Port?, now: Port?) -> Bool {
  if request.move_of(port) is some(move) {
    return now == joined_to(move, if port == move.from { move.to } else { move.from })
  }

  was is some(far_end) and request.move_of(far_end) is not none and now is none
}

fn is_made(state: State, move: Move) -> Bool {
  state.socket(move.from).far_end == joined_to(move, move.to)
    and state.socket(move.to).far_end == joined_to(move, move.from)
}

fn cuts_off_just(before: State, after: State, listed: [Port]) -> Bool {
  claim if every port: Port {
    listed.has(port)
      == (socket_at(before, port).far_end is not none and socket_at(after, port).far_end is none)
  } {
    result
  }

  listed.all(port => is_cut_off(before, after, port))
    and after.sockets.all_changes(before.sockets, (port, _, _) => {
      not is_cut_off(before, after, port) or listed.has(port)
    })
}

fn is_cut_off(before: State, after: State, port: Port) -> Bool {
  before.socket(port).far_end is not none and after.socket(port).far_end is none
}

// Where a move leaves one of its two ports leading, given the other.
fn joined_to(move: Move, other: Port) -> Port? {
  match move.action {
    :join => other
    :pull => none
  }
}
