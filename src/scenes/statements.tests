// Writing the papers with --statements.
import file_details
import io
import server/scenarios { CommandResult, main_host, read_file, remove_file, write_file }
import ../keys { backspace, enter, home, tab }
import ../main { arguments, names_in, on_the_night, paper, start, statements_into, top_names }
import ../samples { auction, auction_lines, gala, list_text }

fn papers_in(folder: Str) -> List<Text> { names_in(folder).map(name => paper("{folder}/{name}")) }

test "--statements writes four papers without a terminal, and says what's paid" with scenarios {
  on_the_night(auction(), () => {
    expect statements_into("out") == CommandResult {
      stdout: "sponsor-1.txt: Bank pays $1,000\nsponsor-2.txt: Dental pays $100\n",
    }

    expect top_names() == ["appeal.json", "out", "pledges.csv"]
    expect names_in("out") == ["causes.csv", "donors.csv", "sponsor-1.txt", "sponsor-2.txt"]
    bank = paper("out/sponsor-1.txt")
    expect bank.contains("Bank pays $1,000 of at most $1,000\n  $649.99 to Roof\n")
    expect not (bank.contains("Ann") or bank.contains("Fay") or bank.contains("Dental"))
    expect paper("out/sponsor-2.txt").contains("Dental pays $100\n  $100 to Youth\n")
    expect paper("out/causes.csv").contains("\nRoof,5000.00,900.00,649.99,1549.99\n")
    expect paper("out/donors.csv").contains("\nAnn Chen,2 3,600.01,500.00,100.01\n")
    expect read_file("pledges.csv") == list_text(auction_lines)
  })
}

test "a list with only its headings gives statements for $0" with scenarios {
  on_the_night(auction([]), () => {
    expect statements_into("out")
      == CommandResult { stdout: "sponsor-1.txt: Bank pays $0\nsponsor-2.txt: Dental pays $0\n" }
    expect paper("out/sponsor-1.txt").contains("0 of 3 donors")
    expect paper("out/sponsor-2.txt").contains("Dental pays $0\n")
  })
}

test "Anonymous donor is one person, and each gift from ... is another" with scenarios {
  lines: [Str] = [
    "19:00,Anonymous donor,100,Roof",
    "19:01,anonymous donor,100,Roof",
    "19:02,...,100,Roof",
    "19:03,...,100,Roof",
  ]
  on_the_night(gala(lines), () => {
    expect statements_into("out").stdout == "sponsor-1.txt: Bank pays $400\n"
    expect paper("out/donors.csv").lines()[1..] == [
      "Anonymous donor,2 3,200.00,200.00,0.00",
      "Anonymous,4,100.00,100.00,0.00",
      "Anonymous,5,100.00,100.00,0.00",
    ]
  })
}

test "no papers are written while a pledge is to fix or dated later" with scenarios {
  on_the_night(auction(auction_lines + ["19:55,Cy,ten,Roof", "23:30,Di,50,Roof"]), () => {
    refused = statements_into("out")
    expect refused.exit_code == 1 and refused.stdout == ""
    expect refused.stderr.lines() == [
      `row 8 is to fix: "ten" isn't an amount like 1,250.50`,
      "row 9 is dated later: 2027-03-06 23:30",
      "thermometer: nothing was written, since a missing gift can change what later ones drew",
    ]

    expect statements_into("out", "23:30").exit_code == 1
    write_file("pledges.csv", paper("pledges.csv").replace("ten", "10") + "23:59,Ed,0,Roof\n")
    expect statements_into("out").exit_code == 1
    expect top_names() == ["appeal.json", "pledges.csv"]

    expect statements_into("out", "23:30").exit_code == 0
    expect paper("out/causes.csv").contains("\nRoof,5000.00,960.00,649.99,1609.99\n")
  })
}

test "a file that's missing or can't be read is refused, and nothing is created" with scenarios {
  (name, other) = each(("appeal.json", "pledges.csv"), ("pledges.csv", "appeal.json"))
  on_the_night(auction(), () => {
    write_file(name, "oops")
    refused = statements_into("out")
    expect refused.exit_code == 1 and refused.stderr.starts_with("thermometer: {name}: ")

    remove_file(name)
    expect statements_into("out")
      == CommandResult { exit_code: 1, stderr: "thermometer: {name}: no such file or folder\n" }
    expect top_names() == [other]
  })
}

test "after a correction, the papers need a new folder" with scenarios {
  on_the_night(auction(), () => {
    expect statements_into("out").exit_code == 0
    sent = papers_in("out")

    program = start()
    program.type_text("p{home}{enter}{tab}{tab}{backspace.repeat(4)}Youth{enter}q")
    expect program.wait_for_exit(3s) == 0

    expect statements_into("out") == CommandResult {
      exit_code: 1,
      stderr: "thermometer: can't write the papers: out: it already exists\n",
    }

    expect papers_in("out") == sent
    expect statements_into("new").exit_code == 0
    expect paper("new/sponsor-1.txt").contains("\n  $349.99 to Roof\n  $650.01 to Youth\n")
    expect paper("new/sponsor-2.txt").lines().filter(line => line.contains("Row"))
      == ["  Row 2, 2027-03-06 19:00, Youth, gift of $500: paid $100 (offer's cap)"]
  })
}

test "an empty folder, a file or a link is in the way too" with scenarios {
  name = each("empty", "pledges.csv", "link")
  on_the_night(auction(), () => {
    main_host().run_function(() => {
      io.make_folders("empty")
      file_details.make_symlink("nowhere", "link")
    })

    refused = statements_into(name)
    expect refused.exit_code == 1 and refused.stderr.ends_with("{name}: it already exists\n")
    expect top_names() == ["appeal.json", "empty", "link", "pledges.csv"]
    expect names_in("empty").is_empty() and read_file("pledges.csv") == list_text(auction_lines)
  })
}

test "of two runs into one folder, one writes all the papers and one is refused" with scenarios {
  on_the_night(auction(), () => {
    write_file("other.csv", list_text(["19:00,Cy,5,Youth"]))
    scenarios.check_concurrent(
      "{arguments()} --statements out",
      "{arguments().replace("pledges.csv", "other.csv")} --statements out",
      busy: ["busy"],
    )
  })
}

test "the papers appear whole or not at all, after a kill, a power cut or a disk fault"
    with scenarios {
  on_the_night(auction(), () => scenarios.check_all_or_nothing("{arguments()} --statements out"))
}

test "a disk that fills up leaves nothing behind, and is reported" with scenarios {
  on_the_night(auction(), () => {
    expect statements_into("whole").exit_code == 0
    needed = papers_in("whole").sum(text => text.size)
    room = each(0, needed / 2, needed - 1)
    main_host().edit_disk((edit disk) => { disk.free_bytes = room })

    failed = statements_into("out")
    expect failed.exit_code == 1 and failed.stdout == ""
    expect failed.stderr.ends_with("the disk is full\n")
    expect top_names() == ["appeal.json", "pledges.csv", "whole"]
  })
}
