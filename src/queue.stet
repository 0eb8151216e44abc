// The pages of the requests that have been filed.
import error
import markup
import server/http { Request, Response, SignedIn }
import server/verbs { Verbs }
import ./layout
import ./patch { PatchRequest, Port, Socket }
import ./state { State, database }
import ./wording { by_and_when, move_summary, port_link, status_label }

pub fn add_routes(edit router: http.Router<Text>) { router.read("GET /requests/:number", show) }

fn show(_: SignedIn<Text>, request: Request, number: Int) -> Response {
  database.read(request, state => {
    layout.respond("Request {number}", details(state, error.found(state.requests.get(number))))
  })
}

fn details(state: State, filed: PatchRequest) -> Html {
  """
    <p><b>{move_summary(state, filed.move)}</b></p>
    <dl>
      <dt>Status</dt><dd>{status_label(filed.status)}</dd>
      <dt>Ticket</dt><dd>{filed.ticket}</dd>
      <dt>Reason</dt><dd>{filed.reason}</dd>
      <dt>Filed by</dt><dd>{by_and_when(filed.filed)}</dd>
      <dt>When filed</dt>
      <dd>{as_filed(state, filed.move.from, filed.from_was)}</dd>
      <dd>{as_filed(state, filed.move.to, filed.to_was)}</dd>
    </dl>
    """
}

fn as_filed(state: State, port: Port, was: Socket) -> Html {
  far_end = was.far_end else return "{port_link(state, port)} had no cable."
  "{port_link(state, port)} was cabled to {port_link(state, far_end)}."
}
