// A port's page, from which a technician files a request.
import error
import markup
import server/http { Request, Response, SignedIn }
import server/verbs { Verbs }
import ./accounts
import ./desk
import ./filing_form
import ./layout
import ./patch { Action, Move, Port }
import ./state { State, database }
import ./wording { port_link, port_name, request_link }

pub fn add_routes(edit router: http.Router<Text>) {
  router.read("GET /panels/:id/ports/:number", show)
  router.write("POST /panels/:id/ports/:number", file)
}

// The reason and the ticket are plain texts, so that a bad one doesn't lose what was typed.
data Filing is http.Form {
  action: Action,
  to_panel: Text,
  to_port: Int,
  reason: Text,
  ticket: Text,
}

fn Filing.to(self) -> Port { Port { panel: @to_panel, number: @to_port } }

fn show(_: SignedIn<Text>, request: Request, id: Str, number: Int) -> Response {
  database.read(request, state => port_page(state, existing_port(state, id, number), 200, "", none))
}

fn file(caller: SignedIn<Text>, request: Request, id: Str, number: Int, form: Filing) -> Response {
  texts = filing_form.check_texts(form.ticket, form.reason)
  (some(reason), some(ticket)) = (texts.reason, texts.ticket) else {
    why = texts.faults().map<Html>(fault => " {fault}")
    return database.read(request, state => {
      from = existing_port(state, id, number)
      port_page(state, from, 400, layout.warning("Not filed.{why}"), form)
    })
  }

  database.write(request, caller, (state, tx) => {
    from = existing_port(state, id, number)
    move = Move { action: form.action, from, to: form.to() }
    stamp = accounts.stamp(tx)
    request_number = desk.file(edit state, [move], reason, ticket, stamp) catch refusal {
      status: u16 = if refusal.is_conflict() { 409 } else { 400 }
      why = filing_form.explain_on_port_page(state, move, refusal)
      return port_page(state, from, status, layout.warning("Not filed. {why}"), form)
    }

    http.redirect("/requests/{request_number}")
  })
}

fn existing_port(state: State, panel_id: Str, number: Int) -> Port {
  port = Port { panel: panel_id, number }
  if not state.has_port(port) { fail error.not_found() }
  port
}

// `refused` is a form that was just refused, which is shown again so that it needn't be retyped.
// It fills in only a form that would ask for the same move.
fn port_page(state: State, port: Port, status: u16, notice: Html, refused: Filing?) -> Response {
  position = state.panel_of(port).grid.position_of(port.number)
  far_end = state.socket(port).far_end
  cable: Html = if far_end is some(far) {
    "Cabled to {port_link(state, far)}."
  } else {
    "It has no cable."
  }

  var forms = List<Html>()
  if state.claim_on(port) is some(number) {
    forms.push("<p>It's claimed by {request_link(number)}, until that's decided.</p>")
  } else {
    forms.push(join_form(state, port, if refused?.action == :join { refused } else { none }))
    if far_end is some(far) {
      is_same_pull = refused is some(form) and form.action is :pull and form.to() == far
      forms.push(pull_form(port, far, if is_same_pull { refused } else { none }))
    }
  }

  content: Html = """
    {notice}
    <p>Row {position.row}, column {position.column} of <a href="/panels/{port.panel}">its panel</a>. {cable}</p>
    {forms}
    """
  layout.respond(port_name(state, port), content, status)
}

fn join_form(state: State, port: Port, refused: Filing?) -> Html {
  to_port = if refused is some(form) { "{form.to_port}" } else { "" }
  """
    <h2>Join it to another port</h2>
    <p>Any cable that's in either port will be pulled first.</p>
    <form method="post" action="/panels/{port.panel}/ports/{port.number}">
      <input type="hidden" name="action" value="join">
      <label>Panel
        <select name="to_panel" required>
          <option value="">Choose a panel</option>
          {panel_choices(state, state.panel_of(port).closet, refused?.to_panel else "")}
        </select>
      </label>
      <label>Port <input name="to_port" type="number" min="1" value="{to_port}" required></label>
      {filing_form.text_fields(refused?.ticket else "", refused?.reason else "")}
      <button>Request join</button>
    </form>
    """
}

// Lists every panel by closet, with the home closet's first.
fn panel_choices(state: State, home_closet: Str, chosen: Str) -> List<Html> {
  var groups = List<Html>()
  for row in state.closets.all_by(it => it.name) {
    var options = List<Html>()
    for (id, panel) in state.panels_in(row.key()) {
      options.push("<option value='{id}' selected={id == chosen}>{panel.name}</option>")
    }

    at = if row.key() == home_closet { 0 } else { groups.size }
    groups.insert(at, "<optgroup label='{row.value().name}'>{options}</optgroup>")
  }

  groups
}

fn pull_form(port: Port, far_end: Port, refused: Filing?) -> Html {
  """
    <h2>Pull its cable</h2>
    <form method="post" action="/panels/{port.panel}/ports/{port.number}">
      <input type="hidden" name="action" value="pull">
      <input type="hidden" name="to_panel" value="{far_end.panel}">
      <input type="hidden" name="to_port" value="{far_end.number}">
      {filing_form.text_fields(refused?.ticket else "", refused?.reason else "")}
      <button>Request pull</button>
    </form>
    """
}
