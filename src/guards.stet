// The rules that each change has to pass before it's saved. They read only the rows that changed.
import server/saved_state { Tx }
import ./patch { PatchRequest, Port }
import ./state { State, lead_role }

pub fn check_change(before: State, after: State, edit tx: Tx) {
  // A new table won't compile until it's listed here.
  State { closets, panels, sockets, requests } = after
  is_lead = tx.role >= lead_role

  // Cables rely on this, since their ports have to go on existing.
  only_added = closets.all_changes(before.closets, (_, was, _) => was is none and is_lead)
    and panels.all_changes(before.panels, (_, was, _) => was is none and is_lead)
  tx.guard_rule("closets and panels are only ever added, and by a lead", only_added)

  in_closet = panels.all_new_values(before.panels, panel => panel.closet, id => closets.has(id))
  tx.guard_rule("a panel is in a closet that exists", in_closet)

  only_decided = requests.all_changes(before.requests, (_, was, now) => match (was, now) {
    (_, none) => false
    (none, some(filed)) => filed.is_pending()
    (some(filed), some(decided)) => is_lead and is_decision(filed, decided)
  })

  tx.guard_rule("a request changes only once, when a lead decides it", only_decided)

  in_turn = requests.all_changes(before.requests, (number, _, now) => {
    now?.status != :applied or before.first_pending() == number
  })

  tx.guard_rule("only the first request in the queue is applied", in_turn)

  up_to_date = requests.all_changes(before.requests, (_, _, now) => {
    not (now is some(request)
      and request.status is :applied
      and before.ports_changed_since(request))
  })

  tx.guard_rule("a request whose ports have changed isn't applied", up_to_date)

  by_approval = sockets.all_changes(before.sockets, (_, _, now) => {
    now?.changed_by is some(number)
      and before.requests.get(number)?.status == :pending
      and requests.get(number)?.status == :applied
  })

  tx.guard_rule("the cabling changes only as a request is applied", by_approval)

  ends_agree = sockets.all_changes(before.sockets, (port, _, _) => {
    is_sound(after, port) and is_sound(after, before.socket(port).far_end else port)
  })

  tx.guard_rule(
    "a cable joins two different ports that exist, and no other shares them",
    ends_agree,
  )
}

fn is_decision(was: PatchRequest, now: PatchRequest) -> Bool {
  was.is_pending() and now == PatchRequest { ..was, status: now.status, decided: now.decided }
}

fn is_sound(state: State, port: Port) -> Bool {
  far_end = state.socket(port).far_end else return true
  far_end != port and state.has_port(port) and state.socket(far_end).far_end == port
}
