// The two listings of requests: Queue has the pending ones, and History has them all.
import markup
import server/http { Request, Response, SignedIn }
import server/store
import server/verbs { Verbs }
import ./layout
import ./live
import ./patch { PatchRequest }
import ./state { State, database }
import ./wording { by_and_when, request_link, request_summary, status_label }

pub fn add_routes(edit router: http.Router<Text>) {
  router.read("GET /queue", show_queue)
  router.read("GET /history", show_history)
}

const page_size = 100

data Cursor is http.Query { from: Text = "" }

// The queue has no buttons, so that a list that moves can't put another request under a click.
fn show_queue(_: SignedIn<Text>, request: Request, cursor: Cursor) -> Response {
  database.read(request, state => {
    // A later page can run out while earlier ones still have requests.
    if_empty: Html = if state.first_pending() is none {
      "No requests are waiting."
    } else {
      "There are no later requests, but some are waiting earlier in the <a href='/queue'>queue</a>."
    }

    pending = state.requests.all_with_key(it => it.status, "pending")
    content = listing(state, pending, cursor, if_empty, next => {
      "<a href='/queue?from={next}'>Later requests</a>"
    })

    layout.respond("Queue", live.region(content))
  })
}

fn show_history(_: SignedIn<Text>, request: Request, cursor: Cursor) -> Response {
  database.read(request, state => {
    newest_first = state.requests.all().reversed()
    content = listing(state, newest_first, cursor, "No requests have been filed.", next => {
      "<a href='/history?from={next}'>Earlier requests</a>"
    })

    layout.respond("History", content)
  })
}

// Shows the page of these requests that begins at the cursor, and links to the next if there is
// one.
fn listing<Order: store.Order<Int, PatchRequest, store.InMemory>>(
  state: State,
  take requests: store.Iter<Int, PatchRequest, store.InMemory, Order>,
  cursor: Cursor,
  if_empty: Html,
  link_to: fn(Str) -> Html,
) -> Html {
  page =
    requests.page<Html>(cursor.from, page_size, (number, request) => row(state, number, request))
  if page.items.is_empty() { return "<p>{if_empty}</p>" }

  more: Html = if page.next is some(next) { link_to(next) } else { "" }
  """
    <table class="listing">
      <tr><th>Request</th><th>Move</th><th>Ticket</th><th>Filed by</th><th>Status</th></tr>
      {page.items}
    </table>
    <p>{more}</p>
    """
}

fn row(state: State, number: Int, request: PatchRequest) -> Html {
  is_doomed = request.is_pending() and state.ports_changed_since(request)
  status = if is_doomed {
    "Pending, but its ports have changed"
  } else {
    status_label(request.status)
  }

  """
    <tr>
      <td>{request_link(number)}</td>
      <td>{request_summary(state, request)}</td>
      <td>{request.ticket}</td>
      <td>{by_and_when(request.filed)}</td>
      <td>{status}</td>
    </tr>
    """
}
