// Names and texts that are blank, or that look like another.
import server/scenarios
import ./office { new_office }
import ./scenes { add_closet, created, with_server }

with scenarios

test "a name or a ticket can't be invisible, and a name can't pass for another" {
  with_server(() => {
    office = new_office()
    _ = add_closet(office.lee, "Rack A")
    (zero_width_space, no_break_space) = ("%E2%80%8B", "%C2%A0")
    replies = [
      office.lee.post("/closets", "name={zero_width_space}", :form),
      office.ask(office.lee, "join", 1, 1, "ticket={zero_width_space}&reason=a"),
      office.lee.post("/closets", "name=Rack++A", :form),
      office.lee.post("/closets", "name=Rack{no_break_space}A", :form),
    ]
    expect replies.map(it => it.status()) == [400, 400, 409, 409]
  })
}

// Text that a page shows as a gap, and text that it doesn't show at all.
const gaps: List<Text> = ["  ", "\t", "\r\n", "\u{a0}", "\u{2009}", "\u{3000}", "\u{2800}"]

const unseen: List<Text> = [
  "\u{0}",
  "\u{1b}",
  "\u{ad}",
  "\u{200b}",
  "\u{200d}",
  "\u{200e}",
  "\u{202a}",
  "\u{2060}",
  "\u{3164}",
  "\u{fe0f}",
  "\u{feff}",
  "\u{e0041}",
]

test "every name, ticket and reason has to show something" {
  with_server(() => {
    office = new_office()
    join = "action=join&to_panel={office.sw1.trim_prefix("/panels/")}&to_port"
    for index, (path, form) in [
      ("/closets", "name="),
      ("{office.idf}/panels", "rows=1&columns=1&name="),
      ("{office.pp1}/ports/1", "{join}=1&reason=a&ticket="),
      ("{office.pp1}/ports/2", "{join}=2&ticket=a&reason="),
    ] {
      for blank in gaps + unseen + [(gaps + unseen).join("")] {
        expect office.lee.post(path, form + blank.percent_encode(), :form).status() == 400
      }

      // Persian words and emoji need their invisible joiners, so those are kept.
      typed = "نیم\u{200c}طبقه 👩\u{200d}🔧 {index}"
      address = created(office.lee.post(path, form + typed.percent_encode(), :form))
      expect office.lee.get(address).contains(typed)
    }
  })
}

test "no two closets, panels in a closet or people have names that look the same" {
  with_server(() => {
    office = new_office()
    (path, form) = each(
      ("/closets", "name="),
      ("{office.idf}/panels", "rows=1&columns=1&name="),
      ("/people", "password=long+enough+words&name="),
    )

    // The first of these is untidy itself, and the rest differ from it in ways that show.
    for name in ["Old  Café", "OldCafé", "Old Cafe", "Old Café 2"] {
      _ = created(office.lee.post(path, form + name.percent_encode(), :form))
    }

    twins = gaps.map(it => "Old{it}Café")
      + unseen.map(it => "O{it}ld {it} Cafe{it}\u{301}")
      + (gaps + unseen).map(it => "{it}OLD CAFÉ{it}")
    for twin in twins {
      expect office.lee.post(path, form + twin.percent_encode(), :form).status() == 409
    }
  })
}
