// These tests run the real main on a simulated machine.
import server/scenarios { CommandResult, run_command, write_file }

const office = """
  \{
    "kinds": [
      \{"name": "passport", "shapes": ["@ #### ####"], "check": "icao", "words": ["passport"],
       "approved": ["share/cases"]},
      \{"name": "national ID", "shapes": ["###-###-###"], "check": "luhn", "words": ["ID"],
       "approved": ["share/cases", "share/staff"]}
    ],
    "harmless_words": ["invoice"]
  }
  """

fn in_office(scene: fn()) {
  scenarios.run(main, autostart: false, files: [("office.json", office)], scene)
}

test "the rules are read" with scenarios {
  in_office(() => {
    expect run_command("--rules office.json") == CommandResult {}
  })
}

test "a mistake in the rules is refused" with scenarios {
  in_office(() => {
    (right, wrong, message) = each(
      ("\"approved\"", "\"aproved\"", "aproved"),
      ("icao", "iaco", "check"),
      ("###-###-###", "###--###", "kinds[1].shapes[0]"),
    )

    write_file("office.json", office.replace(right, wrong))
    result = run_command("--rules office.json")
    expect result.exit_code == 2 and result.stdout == ""
    expect result.stderr.contains(message)
  })
}
