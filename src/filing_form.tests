// What the two filing forms have in common.
import server/scenarios
import ./browser { parse }
import ./by_hand { go_to, lead_in_building, patch_in, sign_in }
import ./office { new_office }
import ./reading { filled_in_forms, refusal_in, requests_at, value_in }
import ./scenes { created, post_move, with_server }

with scenarios

// Returns texts for a field that has this limit, each with whether it's allowed.
fn texts_for(limit: Int) -> List<(Text, Bool)> {
  refused: List<Text> = ["", " ", "\u{a0}\u{200b}", "é".repeat(limit + 1)]
  refused.map(it => (copy it, false)) + [(`<"a'> &`, true), ("é".repeat(limit), true)]
}

// These are posted directly, since a browser's own checks would stop some of them.
test "whatever is wrong with a ticket or a reason, each form says so and keeps what was typed" {
  with_server(() => {
    var tab = lead_in_building()
    patch_in(edit tab, "North / Desks / 1", "North / Switch", "5")
    go_to(edit tab, "North / Switch")
    switch = "to_panel={tab.client.path.trim_prefix("/panels/")}"
    (button, place, move) = each(
      ("Request join", "North / Desks / 1", "action=join&{switch}&to_port=6"),
      ("Request pull", "North / Desks / 1", "action=pull&{switch}&to_port=5"),
      ("Request moves", "North / File several moves", "moves=join,Desks,1,Switch,6"),
    )

    go_to(edit tab, place)
    path = copy tab.client.path
    for (ticket, is_good_ticket) in texts_for(80) {
      for (reason, is_good_reason) in texts_for(2_000) {
        if is_good_ticket and is_good_reason { continue }

        tab.post(path, "{move}&ticket={ticket.percent_encode()}&reason={reason.percent_encode()}")
        expect tab.reply.status() == 400 and tab.says("Not filed.")
        expect tab.says("The ticket has to have 1 to 80 characters") != is_good_ticket
        expect tab.says("The reason has to have 1 to 2,000 characters") != is_good_reason
        expect filled_in_forms(tab).all(it => it.texts("button") == [button])
        expect tab.page.all("form").any(form => {
          value_in(form, "ticket") == ticket and value_in(form, "reason") == reason
        })
      }
    }

    tab.press(button, [("Ticket", "T-8"), ("Reason", "a move")])
    expect tab.heading() == "Request 2"
    expect tab.page.one("b").words().ends_with(if button == "Request pull" { "5" } else { "6" })
  })
}

test "the forms allow the longest texts and the largest panel" {
  with_server(() => {
    var tab = sign_in("lee", "lee password")
    (name, reason) = ("n".repeat(80), "r".repeat(2_000))
    tab.press("Add closet", [("Name", name)])
    for (panel, rows, columns) in [(name[..], "100", "1"), ("Wide", "1", "100")] {
      tab.press("Add panel", [("Name", panel), ("Rows", rows), ("Columns", columns)])
      tab.follow(name)
      expect tab.says("{panel}, {rows} row")
    }

    go_to(edit tab, "{name} / {name} / 100")
    wide = "{name} / Wide"
    tab.press("Request join", [
      ("Panel", wide),
      ("Port", "100"),
      ("Ticket", name),
      ("Reason", reason),
    ])
    expect tab.page.texts("dd")[..3] == ["Pending", name, reason]
  })
}

const about_ticket = "The ticket has to have 1 to 80 characters, and can't be blank."
const about_reason = "The reason has to have 1 to 2,000 characters, and can't be blank."

test "a faulty move gets the same status from both forms, and a list also names its ports" {
  with_server(() => {
    office = new_office()
    office.approve(office.ask(office.tam, "join", 1, 1))
    (action, port, far_panel, far_port, status, on_its_page, in_a_list) = each(
      (
        "join",
        1,
        "SW1",
        1,
        409,
        "Those ports are already joined.",
        "IDF-2 / PP-1 / port 1 and IDF-2 / SW1 / port 1 are already joined.",
      ),
      (
        "pull",
        2,
        "SW1",
        2,
        409,
        "No cable joins those ports now.",
        "No cable joins IDF-2 / PP-1 / port 2 and IDF-2 / SW1 / port 2.",
      ),
      ("join", 2, "SW1", 49, 400, "That panel has no port 49.", "SW1 has no port 49."),
      (
        "join",
        2,
        "PP-1",
        2,
        400,
        "A cable joins two different ports.",
        "A cable joins two different ports.",
      ),
    )

    far = if far_panel == "SW1" { office.sw1 } else { office.pp1 }
    single = post_move(office.tam, action, (office.pp1, port), (far, far_port))
    expect single.status() == status and refusal_in(single) == ["Not filed. {on_its_page}"]

    list = office.send(office.tam, "{action}, PP-1, {port}, {far_panel}, {far_port}")
    expect list.status() == status and refusal_in(list) == ["Not filed.", "Line 1: {in_a_list}"]
    expect requests_at(office.tam, "/history").size == 1
  })
}

test "a port's page judges the move only once the texts are allowed, and a list judges it anyway" {
  with_server(() => {
    office = new_office()
    _ = created(office.ask(office.tam, "join", 1, 1))
    blank = "ticket=+&reason=+"

    single = office.ask(office.lee, "join", 1, 2, blank)
    expect single.status() == 400
    expect refusal_in(single) == ["Not filed. {about_ticket} {about_reason}"]
    page = parse(single.body).one("main")
    expect page.words().contains("It's claimed by request 1") and page.all("form").is_empty()

    list = office.send(office.lee, "join, PP-1, 1, SW1, 2", blank)
    expect list.status() == 400
    expect refusal_in(list) == [
      "Not filed.",
      about_ticket,
      about_reason,
      "Line 1: IDF-2 / PP-1 / port 1 is claimed by request 1.",
    ]
    expect office.ask(office.lee, "join", 49, 2, blank).status() == 404
  })
}

test "each form is read up to its largest size, and gets 413 with one byte more" {
  with_server(() => {
    office = new_office()
    switch = office.sw1.trim_prefix("/panels/")
    (path, move, largest) = each(
      ("{office.pp1}/ports/1", "action=join&to_panel={switch}&to_port=1", 65_536),
      ("{office.idf}/moves", "moves=join,PP-1,1,SW1,1", 2_097_152),
    )

    fields = "{move}&ticket=T-7&reason="
    body = fields + "r".repeat(largest - fields.size)
    reply = office.tam.post(path, body, :form)
    expect reply.status() == 400 and reply.body.contains(about_reason)
    expect office.tam.post(path, body + "r", :form).status() == 413
    expect requests_at(office.tam, "/queue").is_empty()
  })
}
