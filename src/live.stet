// Keeps open pages up to date. The server says only that something changed, and live.js then
// fetches the page again.
import markup
import server/http { Anyone, Request, SignedIn }
import server/updates
import server/verbs { Verbs }
import ./state { State, database }

const script: Literal = embed "live.js"

pub fn add_routes(edit router: http.Router<Text>) {
  router.read("GET /live.js", (_: Anyone) => http.asset("text/javascript; charset=utf-8", script))
  router.stream("GET /changes", watch)
}

// Marks the part of a page that's kept up to date. A page can have only one.
pub fn region(content: Html) -> Html {
  """
    <p id="offline" class="warning" role="alert" hidden>This page has lost touch with the desk, and may be out of date.</p>
    <div id="live">{content}</div>
    <script src="/live.js"></script>
    """
}

fn watch(caller: SignedIn<Text>, edit out: http.Stream, request: Request) {
  updates.notify_on_change(request, caller.id, edit out, () => {
    // The library would end a shut-out caller's stream too, but only at its next periodic check.
    member = try database.members().get(caller.id)
    if member.disabled { none } else { revision(database.state()) }
  })
}

// This rises by one as a request is filed, and by one more as it's decided or withdrawn. It also
// rises as a panel is resized.
fn revision(state: State) -> Int {
  total = state.requests.size()
  closed = total - state.requests.count_by(it => it.status, "pending")
  total + closed + state.resizes
}
