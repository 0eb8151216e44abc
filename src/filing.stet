// A port's page, from which a technician files a request.
import error
import markup
import server/http { Request, Response, SignedIn }
import server/verbs { Verbs }
import ./accounts
import ./desk { CannotFile }
import ./layout
import ./looks
import ./patch { Action, Move, Port, Reason, Ticket }
import ./state { State, database }
import ./wording { port_link, port_name, request_link }

pub fn add_routes(edit router: http.Router<Text>) {
  router.read("GET /panels/:id/ports/:number", show)
  router.write("POST /panels/:id/ports/:number", file)
}

pub type NewReason = Reason where looks.shows_something(it), "can't be blank"
pub type NewTicket = Ticket where looks.shows_something(it), "can't be blank"

// Returns a sentence for each of these that isn't allowed.
pub fn text_faults(ticket: Str, reason: Str) -> List<Html> {
  var faults = List<Html>()
  if NewTicket.of(ticket) is none {
    faults.push("The ticket has to have 1 to 80 characters, and can't be blank.")
  }

  if NewReason.of(reason) is none {
    faults.push("The reason has to have 1 to 2,000 characters, and can't be blank.")
  }

  faults
}

// The reason and the ticket are plain texts, so that a bad one doesn't lose what was typed.
data Filing is http.Form {
  action: Action,
  to_panel: Text,
  to_port: Int,
  reason: Text,
  ticket: Text,
}

fn Filing.to(self) -> Port { Port { panel: @to_panel, number: @to_port } }

fn show(_: SignedIn<Text>, request: Request, id: Str, number: Int) -> Response {
  database.read(request, state => port_page(state, existing_port(state, id, number), 200, "", none))
}

fn file(caller: SignedIn<Text>, request: Request, id: Str, number: Int, form: Filing) -> Response {
  (some(reason), some(ticket)) = (NewReason.of(form.reason), NewTicket.of(form.ticket)) else {
    why = text_faults(form.ticket, form.reason).map<Html>(fault => " {fault}")
    return database.read(request, state => {
      from = existing_port(state, id, number)
      port_page(state, from, 400, layout.warning("Not filed.{why}"), form)
    })
  }

  database.write(request, caller, (state, tx) => {
    from = existing_port(state, id, number)
    move = Move { action: form.action, from, to: form.to() }
    filed = desk.file(edit state, [move], reason, ticket, accounts.stamp(tx)) catch refusal {
      status: u16 = if refusal.is_conflict() { 409 } else { 400 }
      why = explain(state, refusal)
      return port_page(state, from, status, layout.warning("Not filed. {why}"), form)
    }

    http.redirect("/requests/{filed}")
  })
}

fn existing_port(state: State, panel_id: Str, number: Int) -> Port {
  port = Port { panel: panel_id, number }
  if not state.has_port(port) { fail error.not_found() }
  port
}

fn explain(state: State, refusal: CannotFile) -> Text {
  match refusal {
    :no_such_port(port) => "That panel has no port {port.number}."
    :same_port => "A cable joins two different ports."
    :named_twice(port) => "{port_name(state, port)} is named twice."
    :claimed(port, by) => "{port_name(state, port)} is claimed by request {by}."
    :already_joined => "Those ports are already joined."
    :no_such_cable => "No cable joins those ports now."
  }
}

// `refused` is a form that was just refused, which is shown again so that it needn't be retyped.
// It fills in only a form that would ask for the same move.
fn port_page(state: State, port: Port, status: u16, notice: Html, refused: Filing?) -> Response {
  position = state.panel_of(port).grid.position_of(port.number)
  far_end = state.socket(port).far_end
  cable: Html = if far_end is some(far) {
    "Cabled to {port_link(state, far)}."
  } else {
    "It has no cable."
  }

  var forms = List<Html>()
  if state.claim_on(port) is some(number) {
    forms.push("<p>It's claimed by {request_link(number)}, until that's decided.</p>")
  } else {
    forms.push(join_form(state, port, if refused?.action == :join { refused } else { none }))
    if far_end is some(far) {
      is_same_pull = refused is some(form) and form.action is :pull and form.to() == far
      forms.push(pull_form(port, far, if is_same_pull { refused } else { none }))
    }
  }

  content: Html = """
    {notice}
    <p>Row {position.row}, column {position.column} of <a href="/panels/{port.panel}">its panel</a>. {cable}</p>
    {forms}
    """
  layout.respond(port_name(state, port), content, status)
}

fn join_form(state: State, port: Port, refused: Filing?) -> Html {
  to_port = if refused is some(form) { "{form.to_port}" } else { "" }
  """
    <h2>Join it to another port</h2>
    <p>Any cable that's in either port will be pulled first.</p>
    <form method="post" action="/panels/{port.panel}/ports/{port.number}">
      <input type="hidden" name="action" value="join">
      <label>Panel
        <select name="to_panel" required>
          <option value="">Choose a panel</option>
          {panel_choices(state, state.panel_of(port).closet, refused?.to_panel else "")}
        </select>
      </label>
      <label>Port <input name="to_port" type="number" min="1" value="{to_port}" required></label>
      {reason_fields(refused?.ticket else "", refused?.reason else "")}
      <button>Request join</button>
    </form>
    """
}

// Lists every panel by closet, with the home closet's first.
fn panel_choices(state: State, home_closet: Str, chosen: Str) -> List<Html> {
  var groups = List<Html>()
  for row in state.closets.all_by(it => it.name) {
    var options = List<Html>()
    for (id, panel) in state.panels_in(row.key()) {
      options.push("<option value='{id}' selected={id == chosen}>{panel.name}</option>")
    }

    at = if row.key() == home_closet { 0 } else { groups.size }
    groups.insert(at, "<optgroup label='{row.value().name}'>{options}</optgroup>")
  }

  groups
}

fn pull_form(port: Port, far_end: Port, refused: Filing?) -> Html {
  """
    <h2>Pull its cable</h2>
    <form method="post" action="/panels/{port.panel}/ports/{port.number}">
      <input type="hidden" name="action" value="pull">
      <input type="hidden" name="to_panel" value="{far_end.panel}">
      <input type="hidden" name="to_port" value="{far_end.number}">
      {reason_fields(refused?.ticket else "", refused?.reason else "")}
      <button>Request pull</button>
    </form>
    """
}

pub fn reason_fields(ticket: Str, reason: Str) -> Html {
  """
    <label>Ticket <input name="ticket" maxlength="80" value="{ticket}" required></label>
    <label>Reason <input name="reason" maxlength="2000" size="40" value="{reason}" required></label>
    """
}
