// A closet's sheet.
import server/scenarios
import ./by_hand { go_to, lead_in_building, patch_in }
import ./office { new_office }
import ./reading { sheet_in, sheet_of }
import ./scenes { add_closet, add_panel, created, log_in, post_button, post_move, with_server }

with scenarios

test "a closet's link downloads its sheet, and each cell is under its own heading" {
  with_server(() => {
    var tab = lead_in_building()
    patch_in(edit tab, "North / Desks / 3", "North / Switch", "1")
    go_to(edit tab, "North / Desks / 3")
    tab.press("Request join", [
      ("Panel", "South / Switch"),
      ("Port", "8"),
      ("Ticket", "007"),
      ("Reason", "a move"),
    ])
    tab.press("Approve")
    go_to(edit tab, "North")
    tab.follow("Download its cabling (CSV)")
    expect tab.reply.header("content-disposition").contains("North cabling.csv")

    [headings, cells] = sheet_in(tab.reply) else { panic("the closet has one cable") }

    expect List.filled_by(cells.size, i => "{headings[i]}={cells[i]}") == [
      "Closet=North", "Panel=Desks", "Port=3", "Row=1", "Column=3",
      "Far closet=South", "Far panel=Switch", "Far port=8", "Far row=2", "Far column=4",
      "Request=2", "Ticket='007",
    ]
  })
}

test "a closet's sheet lists each of its cables once, and none that's pending or pulled" {
  with_server(() => {
    office = new_office()
    south = add_closet(office.lee, `=South, "B/2"`)
    switch = add_panel(office.lee, south, "Switch", columns: 3)
    expect sheet_of(office.lee, office.idf).is_empty()

    office.approve(office.ask(office.lee, "join", 26, 3))
    office.approve(post_move(office.lee, "join", (office.pp1, 1), (switch, 4)))
    for action in ["join", "pull"] { office.approve(office.ask(office.lee, action, 2, 2)) }
    _ = created(office.ask(office.lee, "join", 6, 6))

    // The ' keeps a spreadsheet from running the name as a formula.
    expect sheet_of(office.lee, office.idf) == [
      `'IDF-2|'PP-1|1|1|1|'=South, "B/2"|Switch|4|2|1|2|'T-7`,
      "'IDF-2|'PP-1|26|2|2|'IDF-2|'SW1|3|1|3|1|'T-7",
    ]
    expect sheet_of(office.lee, south) == [`'=South, "B/2"|Switch|4|2|1|'IDF-2|'PP-1|1|1|1|2|'T-7`]
  })
}

test "a name or a ticket that a spreadsheet would take for a date or a time is marked as text" {
  with_server(() => {
    lee = log_in("lee")
    closet = add_closet(lee, "2 P")
    panel = add_panel(lee, closet, "MAR12", rows: 1, columns: 2)
    _ = created(post_move(lee, "join", (panel, 1), (panel, 2), "ticket=DEC-2041&reason=new"))
    expect post_button(lee, "approve", 1).status() == 303
    expect sheet_of(lee, closet) == ["'2 P|'MAR12|1|1|1|'2 P|'MAR12|2|1|2|1|'DEC-2041"]
  })
}

test "the sheet leaves a ticket unmarked only if a spreadsheet would show it unchanged" {
  with_server(() => {
    office = new_office()
    tickets = ["12345", "12345678901", "none", "123456789012", "007", "true"]
    for index, ticket in tickets {
      office.approve(
        office.ask(office.lee, "join", index + 1, index + 1, "ticket={ticket}&reason=new")
      )
    }

    expect sheet_of(office.lee, office.idf).map(row => copy row.cut_last('|').1 else "")
      == ["12345", "12345678901", "none", "'123456789012", "'007", "'true"]
  })
}
