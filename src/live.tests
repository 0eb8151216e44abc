// What an open page is told. test/live.py tests the script that listens.
import server/scenarios { anonymous }
import ./office { new_office }
import ./scenes { access_address, created, log_in, post_button, with_server }

with scenarios

test "an open page is told of each request that's filed or decided, and of nothing else" {
  with_server(() => {
    office = new_office()
    for path in [office.pp1[..], "/queue"] {
      page = office.lee.get(path)
      expect page.contains(`<div id="live">`) and page.contains(`<script src="/live.js">`)
    }

    script = office.lee.get("/live.js")
    expect script.contains(`new EventSource("/changes")`)
    expect anonymous().get("/changes").status() == 401

    changes = log_in("lee").stream("/changes")
    [greeting] = changes.read_for(2s) else panic("a stream opens with one event")
    expect script.contains("addEventListener(\"{greeting.header("event")}\", refresh)")
    for (number, verb) in [(1, "approve"), (2, "reject")] {
      _ = created(office.ask(office.lee, "join", number, number))
      expect changes.read_for(2s).size == 1
      expect post_button(office.lee, verb, number).status() == 303
      expect changes.read_for(2s).size == 1
    }

    expect office.ask(office.lee, "join", 1, 1).status() == 409
    expect changes.read_for(2s).is_empty()
  })
}

test "someone who is shut out hears no more on a page that they had open" {
  with_server(() => {
    office = new_office()
    changes = office.tam.stream("/changes")
    expect changes.read_for(2s).size == 1

    _ = created(office.lee.post(access_address(office.lee, "tam"), "access=shut", :form))
    _ = created(office.ask(office.lee, "join", 1, 1))
    expect changes.wait_for_close(1m) is not none
    expect changes.read_for(2s).is_empty()
  })
}

test "an open page's stream ends shortly after signing out" {
  with_server(() => {
    lee = log_in("lee")
    changes = lee.stream("/changes")
    expect changes.read_for(2s).size == 1
    _ = created(lee.post("/logout", "", :form))
    expect changes.wait_for_close(1m) is not none
  })
}
