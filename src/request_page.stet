// A request's page, which says what it asks for and where it stands.
import error
import markup
import server/http { Request, Response, SignedIn }
import server/verbs { Verbs }
import ./accounts
import ./buttons
import ./layout
import ./patch { FiledMove, PatchRequest, Port, Socket, Stamp, Status }
import ./state { State, database, lead_role }
import ./wording {
  by_and_when, move_summary, port_link, request_link, request_summary, status_label,
}

pub fn add_routes(edit router: http.Router<Text>) { router.read("GET /requests/:number", show) }

fn show(caller: SignedIn<Text>, request: Request, number: Int) -> Response {
  viewer = accounts.name_of(database.members(), caller.id)
  is_lead = caller.role >= lead_role
  database.read(request, state => {
    found = error.found(state.requests.get(number))
    layout.respond("Request {number}", content(state, number, found, viewer, is_lead))
  })
}

fn content(state: State, number: Int, request: PatchRequest, viewer: Str, is_lead: Bool) -> Html {
  ending = match request.decided {
    some(decided) => outcome(state, request.status, decided)
    none => choices(state, number, request, is_lead)
  }

  may_withdraw = request.is_pending() and request.filed.by == viewer
  withdrawal: Html = if may_withdraw { buttons.withdraw_form(number, request) } else { "" }
  "{details(state, request)}{cut_off(state, request)}{ending}{withdrawal}"
}

// A single move is the page's headline, and several get a table.
fn details(state: State, request: PatchRequest) -> Html {
  var when_filed: Html = "", moves: Html = ""
  if request.moves.size == 1 {
    (from, to) = ends_as_filed(state, request.moves[0], request.is_pending())
    when_filed = "<dt>When filed</dt><dd>{from}</dd><dd>{to}</dd>"
  } else {
    moves = move_table(state, request)
  }

  """
    <p><b>{request_summary(state, request)}</b></p>
    <dl>
      <dt>Status</dt><dd>{status_label(request.status)}</dd>
      <dt>Ticket</dt><dd>{request.ticket}</dd>
      <dt>Reason</dt><dd>{request.reason}</dd>
      <dt>Filed by</dt><dd>{by_and_when(request.filed)}</dd>
      {when_filed}
    </dl>
    {moves}
    """
}

fn move_table(state: State, request: PatchRequest) -> Html {
  var rows = List<Html>()
  for recorded in request.moves {
    (from, to) = ends_as_filed(state, recorded, request.is_pending())
    rows.push("<tr><td>{move_summary(state, recorded.move)}</td><td>{from}</td><td>{to}</td></tr>")
  }

  """
    <table class="listing">
      <tr><th>Move</th><th>Its port when filed</th><th>Its far port when filed</th></tr>
      {rows}
    </table>
    """
}

fn ends_as_filed(state: State, recorded: FiledMove, is_pending: Bool) -> (Html, Html) {
  (
    as_filed(state, recorded.move.from, recorded.from_was, is_pending),
    as_filed(state, recorded.move.to, recorded.to_was, is_pending),
  )
}

fn as_filed(state: State, port: Port, was: Socket, is_pending: Bool) -> Html {
  has_changed = is_pending and state.socket(port) != was
  mark: Html = if has_changed { " <mark>It has changed since.</mark>" } else { "" }
  far_end = was.far_end else return "{port_link(state, port)} had no cable.{mark}"
  "{port_link(state, port)} was cabled to {port_link(state, far_end)}.{mark}"
}

fn cut_off(state: State, request: PatchRequest) -> Html {
  var items = List<Html>()
  for port in request.left_with_no_cable().sorted() {
    items.push("<li>{port_link(state, port)}</li>")
  }

  if items.is_empty() { "" } else { "<h2>Left with no cable</h2><ul>{items}</ul>" }
}

fn outcome(state: State, status: Status, decided: Stamp) -> Html {
  next: Html = if state.first_pending() is some(first) {
    "Next in the queue is {request_link(first)}."
  } else {
    "The queue is empty."
  }

  verb = if status is :withdrawn { "Withdrawn" } else { "Decided" }
  "<p>{verb} by {by_and_when(decided)}.</p><p>{next}</p>"
}

// Says what approving a pending request would do, and gives a lead the buttons.
fn choices(state: State, number: Int, request: PatchRequest, is_lead: Bool) -> Html {
  var note: Html =
    "<p>It's first in the queue. Approving it pulls any cable that's listed above.</p>"
  var must_wait = false
  if state.ports_changed_since(request) {
    note =
      layout.warning("Its ports have changed since it was filed, so approving it will reject it.")
  } else if state.first_pending() is some(first) and first != number {
    note = "<p>It can be approved once the requests before it are decided, starting with {request_link(first)}.</p>"
    must_wait = true
  }

  if not is_lead { return note }
  "{note}\n{buttons.decision_form(number, request, must_wait)}"
}
