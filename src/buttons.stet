// The buttons on a request's page, with which a lead decides it or its filer withdraws it.
import error
import markup
import server/http { Request, Response, SignedIn, Staff }
import server/saved_state
import server/verbs { Verbs }
import ./accounts
import ./desk { CannotClose }
import ./patch { PatchRequest, Stamp }
import ./state { State, database }

pub fn add_routes(edit router: http.Router<Text>) {
  router.write("POST /requests/:number/approve", approve)
  router.write("POST /requests/:number/reject", reject)
  router.write("POST /requests/:number/withdraw", withdraw)
}

pub fn decision_form(number: Int, request: PatchRequest, must_wait: Bool) -> Html {
  """
    <form method="post" action="/requests/{number}/approve">
      {shown_field(request)}
      <button disabled={must_wait}>Approve</button>
      <button formaction="/requests/{number}/reject">Reject</button>
    </form>
    """
}

pub fn withdraw_form(number: Int, request: PatchRequest) -> Html {
  """
    <form method="post" action="/requests/{number}/withdraw">
      {shown_field(request)}
      <button>Withdraw</button>
    </form>
    """
}

fn shown_field(request: PatchRequest) -> Html {
  "<input type='hidden' name='shown' value='{request.fingerprint()}'>"
}

// What a button sends. `shown` is the fingerprint of the request that its page showed.
data Press { shown: Text? }
Press is http.Form { null_is_none = false }

fn approve(lead: Staff<Text>, request: Request, number: Int, form: http.Later<Press>) -> Response {
  close(lead, request, number, form, (state, stamp) => desk.approve(edit state, number, stamp))
}

fn reject(lead: Staff<Text>, request: Request, number: Int, form: http.Later<Press>) -> Response {
  close(lead, request, number, form, (state, stamp) => desk.reject(edit state, number, stamp))
}

fn withdraw(
  by: SignedIn<Text>,
  request: Request,
  number: Int,
  form: http.Later<Press>,
) -> Response {
  close(by, request, number, form, (state, stamp) => desk.withdraw(edit state, number, stamp))
}

// Every button goes through this, so none can act on a request that its page didn't show.
inline fn close(
  caller: any saved_state.Author,
  request: Request,
  number: Int,
  form: http.Later<Press>,
  act: fn(edit State, Stamp) fails CannotClose,
) -> Response {
  shown = shown_by(form)
  database.write(request, caller, (state, tx) => {
    check_page(state, number, shown)
    act(edit state, accounts.stamp(tx)) catch refusal { fail explain(refusal) }
    http.redirect("/requests/{number}")
  })
}

// A call with no fields acts on whichever request has the number, even if its body isn't a form.
fn shown_by(form: http.Later<Press>) -> Text? {
  form.read().shown catch error.Error { status: 415, .. } { none }
}

fn check_page(state: State, number: Int, shown: Text?) {
  if shown is some(seen) and error.found(state.requests.get(number)).fingerprint() != seen {
    fail error.conflict(
      "That page is out of date: request {number} is now another request. Nothing was changed."
    )
  }
}

fn explain(refusal: CannotClose) -> error.Error {
  match refusal {
    :no_such_request => error.not_found()
    :already_decided => error.conflict("That request has already been decided.")
    :withdrawn => error.conflict("That request was withdrawn.")
    :not_the_filer => error.new(403, "Only the person who filed a request can withdraw it.")
    :out_of_turn(first) => error.conflict("Request {first} was filed earlier, so decide it first.")
  }
}
