// Matches that cover only the people whom they list.
import server/scenarios { CommandResult, run_command }
import ../keys { clear, down, enter, home, new_pledge }
import ../main { arguments, on_the_night, paper, shows_words, start, statements_into }
import ../samples { gala, list_text, staff_lines, staff_match, staff_party }

test "a match that lists people pays on their gifts alone, within its other limits" with scenarios {
  limits = `, "min_gift": 200, "cause": "Youth", "per_gift": 300`
  (offer, totals, bill) = each(
    (staff_match(), "$950 $1,375", "$600"),
    (staff_match() + limits, "$750 $1,275", "$300"),
    (staff_match(`"Cy Diaz", "cy  diaz"`), "$1,050 $975", "$300"),
    (staff_match(`"Cy Diaz", "Ann Chen", "Di Fox"`), "$1,250 $1,075", "$600"),
  )
  on_the_night(staff_party(bank_offer: offer), () => {
    program = start()
    expect shows_words(program, totals)
    program.type_text("o")
    expect shows_words(program, "Bank pays {bill}") and shows_words(program, "Dental pays $575")
  })
}

test "a listed person draws the match whatever their accents and apostrophes" with scenarios {
  offer = staff_match(`"Sean O'Neil", "José Ruiz", "İpek Demir", "Işık Yılmaz"`)
  names = ["Sean O’Neil", "Jose Ruiz", "ipek demir", "IŞIK YILMAZ", "Sean ONeil", "Sean Neil"]
  list = list_text([]) + names.map(name => "19:00,{name},100,Roof\n").join("")
  on_the_night(gala(offers: [offer]).with_list(list), () => {
    expect statements_into("out").stdout == "sponsor-1.txt: Bank pays $500\n"
    expect paper("out/donors.csv").contains("\nSean O’Neil,2 6,200.00,200.00,0.00\n")

    program = start()
    expect shows_words(program, "$1,100 $0") and shows_words(program, "from 5 donors")
    program.type_text((new_pledge("Anon.", "100", "Roof") + enter).repeat(2))
    expect shows_words(program, "$1,300 $0") and shows_words(program, "from 7 donors")
    expect paper("pledges.csv").starts_with(list) and paper("pledges.csv").count(",Anon.,") == 2
  })
}

test "a gift that's corrected to a listed person's draws the match in its turn" with scenarios {
  on_the_night(staff_party(), () => {
    program = start()
    expect shows_words(program, "$950 $1,375")
    program.type_text("p{home}{down}{enter}{clear}Bo Reyes{enter}b")
    expect shows_words(program, "$1,250 $1,075")
    program.type_text("o")
    expect shows_words(program, "Bank pays $600")
  })
}

test "the board and the offers page say whose gifts a match covers" with scenarios {
  on_the_night(staff_party(), () => {
    program = start()
    expect shows_words(program, "Doubles gifts by Ann Chen") and shows_words(program, "Bo Reyes")
    program.type_text("o")
    expect shows_words(program, "Doubles gifts by Ann Chen or Bo Reyes")
  })
}

test "the next gift is from someone who isn't listed" with scenarios {
  on_the_night(staff_party(staff_lines[..4]), () => {
    program = start()
    expect shows_words(program, "$950 $525") and shows_words(program, "$250 left")
    expect shows_words(program, "$100 → $150 $100 → $150")
  })
}

test "it doesn't start if donors is empty, names nobody or is on a bonus" with scenarios {
  on_a_bonus = `"bonus": 400, "donors": ["Ann Chen", "Bo Reyes"], `
  (offer, reason) = each(
    (staff_match(""), "donors needs at least one name"),
    (staff_match(`"Ann Chen", " "`), `donors can't have " ", which is blank or anonymous`),
    (staff_match(`"anon"`), `donors can't have "anon", which is blank or anonymous`),
    (on_a_bonus + `"at_donor": 2`, "a bonus can't have donors"),
    (on_a_bonus + `"at_total": 500`, "a bonus can't have donors"),
  )
  on_the_night(staff_party(bank_offer: offer), () => {
    expect run_command(arguments()) == CommandResult {
      exit_code: 1,
      stderr: "thermometer: appeal.json: Bank, offer 1: {reason}\n",
    }
  })
}
