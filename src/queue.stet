// The queue of requests, and the page on which a lead decides each one or its filer withdraws it.
import error
import markup
import server/http { Request, Response, SignedIn, Staff }
import server/verbs { Verbs }
import ./accounts
import ./desk { CannotClose }
import ./layout
import ./live
import ./patch { FiledMove, PatchRequest, Port, Socket, Stamp, Status }
import ./state { State, database, lead_role }
import ./wording {
  by_and_when, move_summary, port_link, request_link, request_summary, status_label,
}

pub fn add_routes(edit router: http.Router<Text>) {
  router.read("GET /queue", show_queue)
  router.read("GET /history", show_history)
  router.read("GET /requests/:number", show)
  router.write("POST /requests/:number/approve", approve)
  router.write("POST /requests/:number/reject", reject)
  router.write("POST /requests/:number/withdraw", withdraw)
}

const page_size = 100

data Cursor is http.Query { from: Text = "" }

// The queue has no buttons, so that a list that moves can't put another request under a click.
fn show_queue(_: SignedIn<Text>, request: Request, cursor: Cursor) -> Response {
  database.read(request, state => {
    pending = state.requests.all_with_key(it => it.status, "pending")
    page = pending.page<Html>(cursor.from, page_size, (number, filed) => row(state, number, filed))
    more: Html = if page.next is some(next) {
      "<a href='/queue?from={next}'>Later requests</a>"
    } else {
      ""
    }

    // A later page can run out while earlier ones still have requests.
    if_empty: Html = if state.first_pending() is none {
      "No requests are waiting."
    } else {
      "There are no later requests, but some are waiting earlier in the <a href='/queue'>queue</a>."
    }

    layout.respond("Queue", live.region(listing(page.items, more, if_empty)))
  })
}

fn show_history(_: SignedIn<Text>, request: Request, cursor: Cursor) -> Response {
  database.read(request, state => {
    all = state.requests.all().reversed()
    page = all.page<Html>(cursor.from, page_size, (number, filed) => row(state, number, filed))
    more: Html = if page.next is some(next) {
      "<a href='/history?from={next}'>Earlier requests</a>"
    } else {
      ""
    }

    layout.respond("History", listing(page.items, more, "No requests have been filed."))
  })
}

fn listing(rows: [Html], more: Html, if_empty: Html) -> Html {
  if rows.is_empty() { return "<p>{if_empty}</p>" }
  """
    <table class="listing">
      <tr><th>Request</th><th>Move</th><th>Ticket</th><th>Filed by</th><th>Status</th></tr>
      {rows}
    </table>
    <p>{more}</p>
    """
}

fn row(state: State, number: Int, filed: PatchRequest) -> Html {
  is_doomed = filed.is_pending() and state.ports_changed_since(filed)
  status = if is_doomed {
    "Pending, but its ports have changed"
  } else {
    status_label(filed.status)
  }

  """
    <tr>
      <td>{request_link(number)}</td>
      <td>{request_summary(state, filed)}</td>
      <td>{filed.ticket}</td>
      <td>{by_and_when(filed.filed)}</td>
      <td>{status}</td>
    </tr>
    """
}

fn show(caller: SignedIn<Text>, request: Request, number: Int) -> Response {
  viewer = accounts.name_of(database.members(), caller.id)
  database.read(request, state => {
    filed = error.found(state.requests.get(number))
    is_lead = caller.role >= lead_role
    ending = match filed.decided {
      some(decided) => outcome(state, filed.status, decided)
      none => choices(state, number, filed, is_lead)
    }

    may_withdraw = filed.is_pending() and filed.filed.by == viewer
    withdrawal: Html = if may_withdraw { withdraw_form(number, filed) } else { "" }
    layout.respond(
      "Request {number}",
      "{details(state, filed)}{cut_off(state, filed)}{ending}{withdrawal}",
    )
  })
}

// A single move is the page's headline, and several get a table.
fn details(state: State, filed: PatchRequest) -> Html {
  var when_filed: Html = "", moves: Html = ""
  if filed.moves.size == 1 {
    (from, to) = ends_as_filed(state, filed.moves[0], filed.is_pending())
    when_filed = "<dt>When filed</dt><dd>{from}</dd><dd>{to}</dd>"
  } else {
    moves = move_table(state, filed)
  }

  """
    <p><b>{request_summary(state, filed)}</b></p>
    <dl>
      <dt>Status</dt><dd>{status_label(filed.status)}</dd>
      <dt>Ticket</dt><dd>{filed.ticket}</dd>
      <dt>Reason</dt><dd>{filed.reason}</dd>
      <dt>Filed by</dt><dd>{by_and_when(filed.filed)}</dd>
      {when_filed}
    </dl>
    {moves}
    """
}

fn move_table(state: State, filed: PatchRequest) -> Html {
  var rows = List<Html>()
  for one in filed.moves {
    (from, to) = ends_as_filed(state, one, filed.is_pending())
    rows.push("<tr><td>{move_summary(state, one.move)}</td><td>{from}</td><td>{to}</td></tr>")
  }

  """
    <table class="listing">
      <tr><th>Move</th><th>Its port when filed</th><th>Its far port when filed</th></tr>
      {rows}
    </table>
    """
}

fn ends_as_filed(state: State, one: FiledMove, is_pending: Bool) -> (Html, Html) {
  (
    as_filed(state, one.move.from, one.from_was, is_pending),
    as_filed(state, one.move.to, one.to_was, is_pending),
  )
}

fn as_filed(state: State, port: Port, was: Socket, is_pending: Bool) -> Html {
  has_changed = is_pending and state.socket(port) != was
  mark: Html = if has_changed { " <mark>It has changed since.</mark>" } else { "" }
  far_end = was.far_end else return "{port_link(state, port)} had no cable.{mark}"
  "{port_link(state, port)} was cabled to {port_link(state, far_end)}.{mark}"
}

fn cut_off(state: State, filed: PatchRequest) -> Html {
  var items = List<Html>()
  for port in filed.left_with_no_cable().sorted() {
    items.push("<li>{port_link(state, port)}</li>")
  }

  if items.is_empty() { "" } else { "<h2>Left with no cable</h2><ul>{items}</ul>" }
}

fn outcome(state: State, status: Status, decided: Stamp) -> Html {
  next: Html = if state.first_pending() is some(first) {
    "Next in the queue is {request_link(first)}."
  } else {
    "The queue is empty."
  }

  verb = if status is :withdrawn { "Withdrawn" } else { "Decided" }
  "<p>{verb} by {by_and_when(decided)}.</p><p>{next}</p>"
}

// Says what approving a pending request would do, and gives a lead the buttons.
fn choices(state: State, number: Int, filed: PatchRequest, is_lead: Bool) -> Html {
  var note: Html =
    "<p>It's first in the queue. Approving it pulls any cable that's listed above.</p>"
  var must_wait = false
  if state.ports_changed_since(filed) {
    note =
      layout.warning("Its ports have changed since it was filed, so approving it will reject it.")
  } else if state.first_pending() is some(first) and first != number {
    note = "<p>It can be approved once the requests before it are decided, starting with {request_link(first)}.</p>"
    must_wait = true
  }

  if not is_lead { return note }
  """
    {note}
    <form method="post" action="/requests/{number}/approve">
      {shown_field(filed)}
      <button disabled={must_wait}>Approve</button>
      <button formaction="/requests/{number}/reject">Reject</button>
    </form>
    """
}

fn withdraw_form(number: Int, filed: PatchRequest) -> Html {
  """
    <form method="post" action="/requests/{number}/withdraw">
      {shown_field(filed)}
      <button>Withdraw</button>
    </form>
    """
}

fn shown_field(filed: PatchRequest) -> Html {
  "<input type='hidden' name='shown' value='{filed.fingerprint()}'>"
}

// What a button sends. `shown` is the fingerprint of the request that its page showed.
data Press { shown: Text? }
Press is http.Form { null_is_none = false }

// A call with no fields acts on whichever request has the number, even if its body isn't a form.
fn shown_by(form: http.Later<Press>) -> Text? {
  form.read().shown catch error.Error { status: 415, .. } { none }
}

fn check_page(state: State, number: Int, shown: Text?) {
  if shown is some(seen) and error.found(state.requests.get(number)).fingerprint() != seen {
    fail error.conflict(
      "That page is out of date: request {number} is now another request. Nothing was changed."
    )
  }
}

fn approve(lead: Staff<Text>, request: Request, number: Int, form: http.Later<Press>) -> Response {
  shown = shown_by(form)
  database.write(request, lead, (state, tx) => {
    check_page(state, number, shown)
    desk.approve(edit state, number, accounts.stamp(tx)) catch refusal { fail explain(refusal) }
    http.redirect("/requests/{number}")
  })
}

fn reject(lead: Staff<Text>, request: Request, number: Int, form: http.Later<Press>) -> Response {
  shown = shown_by(form)
  database.write(request, lead, (state, tx) => {
    check_page(state, number, shown)
    desk.reject(edit state, number, accounts.stamp(tx)) catch refusal { fail explain(refusal) }
    http.redirect("/requests/{number}")
  })
}

fn withdraw(
  caller: SignedIn<Text>,
  request: Request,
  number: Int,
  form: http.Later<Press>,
) -> Response {
  shown = shown_by(form)
  database.write(request, caller, (state, tx) => {
    check_page(state, number, shown)
    desk.withdraw(edit state, number, accounts.stamp(tx)) catch refusal { fail explain(refusal) }
    http.redirect("/requests/{number}")
  })
}

fn explain(refusal: CannotClose) -> error.Error {
  match refusal {
    :no_such_request => error.not_found()
    :already_decided => error.conflict("That request has already been decided.")
    :withdrawn => error.conflict("That request was withdrawn.")
    :not_the_filer => error.new(403, "Only the person who filed a request can withdraw it.")
    :out_of_turn(first) => error.conflict("Request {first} was filed earlier, so decide it first.")
  }
}
