// Sending a form twice, or pressing a button twice.
import tasks
import server/scenarios { wait }
import ./office { new_office }
import ./reading { cables_in, is_conflict }
import ./scenes { add_person, created, new_desk, post_button, post_move, with_server }

with scenarios

test "a join that's sent twice leads to its request both times" {
  with_server(() => {
    office = new_office()
    for _ in 1..=2 {
      expect created(office.ask(office.tam, "join", 1, 5, new_desk)) == "/requests/1"
    }

    expect office.tam.get("/history").body.count(">request ") == 1

    claimed = "Not filed. IDF-2 / PP-1 / port 1 is claimed by request 1."
    expect is_conflict(office.ask(office.uma, "join", 1, 5, new_desk), claimed)
    expect is_conflict(
      office.ask(office.tam, "join", 1, 5, "ticket=INC0012346&reason=new+desk"),
      claimed,
    )
  })
}

test "an approval or a pull that's sent twice leads to its request both times" {
  with_server(() => {
    office = new_office()
    _ = created(office.ask(office.tam, "join", 1, 5, new_desk))
    for _ in 1..=2 {
      expect created(post_button(office.lee, "approve", 1)) == "/requests/1"
    }

    expect cables_in(office.lee, "IDF-2") == ["PP-1 1 to SW1 5 by 1 INC0012345"]
    lou = add_person(office.lee, "lou", is_lead: true)
    expect post_button(office.lee, "reject", 1).status() == 409
    expect post_button(lou, "approve", 1).status() == 409

    expect is_conflict(
      office.ask(office.tam, "join", 1, 5, new_desk),
      "Those ports are already joined.",
    )
    for _ in 1..=2 {
      expect created(office.ask(office.tam, "pull", 1, 5, new_desk)) == "/requests/2"
    }
  })
}

test "an approval that rejected a request for its changed ports can be sent twice" {
  with_server(() => {
    office = new_office()
    office.begin_swap()
    for _ in 1..=2 {
      expect created(post_button(office.lee, "approve", 4)) == "/requests/4"
    }

    expect office.lee.get("/requests/4").contains("Rejected, because its ports changed")
    expect post_button(office.lee, "reject", 4).status() == 409
    expect cables_in(office.lee, "IDF-2") == ["PP-1 1 to SW1 2 by 3 T-7"]
  })
}

test "a form is taken for a repeat only if the same person sends it with nothing changed" {
  with_server(() => {
    office = new_office()
    (action, other_action) = each(("join", "pull"), ("pull", "join"))
    if action == "pull" { office.approve(office.ask(office.tam, "join", 1, 5)) }

    address = created(office.ask(office.tam, action, 1, 5, new_desk))
    (page, history) = (office.tam.get(address).body, office.tam.get("/history").body)
    wait(5m)
    for near_miss in [
      office.ask(office.uma, action, 1, 5, new_desk),
      office.ask(office.lee, action, 1, 5, new_desk),
      office.ask(office.tam, other_action, 1, 5, new_desk),
      office.ask(office.tam, action, 2, 5, new_desk),
      office.ask(office.tam, action, 1, 6, new_desk),
      post_move(office.tam, action, (office.pp1, 1), (office.pp1, 5), new_desk),
      post_move(office.tam, action, (office.sw1, 5), (office.pp1, 1), new_desk),
      office.ask(office.tam, action, 1, 5, "ticket=inc0012345&reason=new+desk"),
      office.ask(office.tam, action, 1, 5, "ticket=INC0012345&reason=new+desks"),
    ] {
      expect is_conflict(near_miss, "is claimed by request")
    }

    expect created(office.ask(office.tam, action, 1, 5, new_desk)) == address
    expect office.tam.get(address).body == page and office.tam.get("/history").body == history
  })
}

test "when both halves of a double click arrive together, both lead to the one request" {
  with_server(() => {
    office = new_office()
    verb = each("approve", "reject", "withdraw")
    replies = simulate(only: [], () => {
      tasks.map_index(2, _ => office.ask(office.lee, "join", 1, 1))
        + tasks.map_index(2, _ => post_button(office.lee, verb, 1))
    })

    expect replies.all(it => created(it) == "/requests/1")
    expect office.lee.get("/requests/2").status() == 404
  })
}

test "a lead who closed their own request can press that button again, and no other" {
  with_server(() => {
    office = new_office()
    _ = created(office.ask(office.lee, "join", 1, 1))
    first = each("approve", "reject", "withdraw")
    page = office.lee.get(created(post_button(office.lee, first, 1))).body
    wait(5m)
    for verb in ["approve", "reject", "withdraw"] {
      expect post_button(office.lee, verb, 1).status() == if verb == first { 303 } else { 409 }
    }

    expect office.lee.get("/requests/1").body == page
  })
}
