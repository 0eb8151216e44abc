// What the two filing forms have in common.
import server/scenarios
import ./by_hand { go_to, lead_in_building, patch_in, sign_in }
import ./reading { filled_in_forms, value_in }
import ./scenes { with_server }

with scenarios

// Returns texts for a field that has this limit, each with whether it's allowed.
fn texts_for(limit: Int) -> List<(Text, Bool)> {
  refused: List<Text> = ["", " ", "\u{a0}\u{200b}", "é".repeat(limit + 1)]
  refused.map(it => (copy it, false)) + [(`<"a'> &`, true), ("é".repeat(limit), true)]
}

// These are posted directly, since a browser's own checks would stop some of them.
test "whatever is wrong with a ticket or a reason, each form says so and keeps what was typed" {
  with_server(() => {
    var tab = lead_in_building()
    patch_in(edit tab, "North / Desks / 1", "North / Switch", "5")
    go_to(edit tab, "North / Switch")
    switch = "to_panel={tab.client.path.trim_prefix("/panels/")}"
    (button, place, move) = each(
      ("Request join", "North / Desks / 1", "action=join&{switch}&to_port=6"),
      ("Request pull", "North / Desks / 1", "action=pull&{switch}&to_port=5"),
      ("Request moves", "North / File several moves", "moves=join,Desks,1,Switch,6"),
    )

    go_to(edit tab, place)
    path = copy tab.client.path
    for (ticket, is_good_ticket) in texts_for(80) {
      for (reason, is_good_reason) in texts_for(2_000) {
        if is_good_ticket and is_good_reason { continue }

        tab.post(path, "{move}&ticket={ticket.percent_encode()}&reason={reason.percent_encode()}")
        expect tab.reply.status() == 400 and tab.says("Not filed.")
        expect tab.says("The ticket has to have 1 to 80 characters") != is_good_ticket
        expect tab.says("The reason has to have 1 to 2,000 characters") != is_good_reason
        expect filled_in_forms(tab).all(it => it.texts("button") == [button])
        expect tab.page.all("form").any(form => {
          value_in(form, "ticket") == ticket and value_in(form, "reason") == reason
        })
      }
    }

    tab.press(button, [("Ticket", "T-8"), ("Reason", "a move")])
    expect tab.heading() == "Request 2"
    expect tab.page.one("b").words().ends_with(if button == "Request pull" { "5" } else { "6" })
  })
}

test "the forms allow the longest texts and the largest panel" {
  with_server(() => {
    var tab = sign_in("lee", "lee password")
    (name, reason) = ("n".repeat(80), "r".repeat(2_000))
    tab.press("Add closet", [("Name", name)])
    for (panel, rows, columns) in [(name[..], "100", "1"), ("Wide", "1", "100")] {
      tab.press("Add panel", [("Name", panel), ("Rows", rows), ("Columns", columns)])
      tab.follow(name)
      expect tab.says("{panel}, {rows} row")
    }

    go_to(edit tab, "{name} / {name} / 100")
    wide = "{name} / Wide"
    tab.press("Request join", [
      ("Panel", wide),
      ("Port", "100"),
      ("Ticket", name),
      ("Reason", reason),
    ])
    expect tab.page.texts("dd")[..3] == ["Pending", name, reason]
  })
}
