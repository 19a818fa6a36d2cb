// Input that's refused, with exit code 2 and no report.
import server/scenarios { run_command }
import ./tool { refusal, run_on, with_tool }

test "bad input is refused, with no report" with scenarios {
  with_tool(() => {
    expect run_command("gone Acme") == refusal(`"gone": no such file or folder`)
    expect run_command("acme.csv Acne") == refusal(`no row has "Acne" as its company`)
    expect run_on(["Ann,Acme,0.3"]) == refusal(`line 2: the share "0.3" needs a percent sign`)
    expect run_on(["Ann,Acme,5%"], "--threshold={each("0", "100.1", "-5", "half", "%")}")
      == refusal("--threshold needs a percentage above 0 and at most 100, such as 12.5")

    scenarios.write_file("latin.csv", [0xe9])
    expect run_command("latin.csv Acme") == refusal("the file isn't UTF-8: save it as CSV UTF-8")
  })
}

test "an \"up to\" band that runs backwards is refused" with scenarios {
  with_tool(() => {
    expect run_on(["Ann,Acme,25% up to 50%", "Bob,Acme,50% up to 25%"])
      == refusal(`line 3: the share "50% up to 25%" has no figure between its limits`)
  })
}

test "a split between two partners is refused" with scenarios {
  problem = `may be a split between partners: write a percentage, or "of" as in 50 of 50`
  with_tool(() => {
    expect run_on(["Ann,Acme,50/50", "Bob,Acme,unknown"])
      == refusal("line 2: the share \"50/50\" {problem}")
    expect run_on(["Ann,Acme,1/3", "Bob,Acme,between 20 / 80 and a half"])
      == refusal("line 3: the share \"between 20 / 80 and a half\" {problem}")
  })
}

test "ditto marks are refused at the first of them" with scenarios {
  problem =
    "a quoted cell doesn't end on this line: look for a stray quote, or take out the line break"
  with_tool(() => {
    expect run_on(["Ann,Acme,10%", `Cy,",30%`, `Bob,",60%`]) == refusal("line 3: {problem}")

    rows: List<Text> = ["Ann,T,10%,register", "", `Cy,T,30%,"`, `Bob,T,60%,"`, ""]
    expect run_on(rows, company: "T", header: "owner,company,share,source")
      == refusal("line 4: {problem}")
  })
}

test "a repeated row is refused, whatever the case of its names" with scenarios {
  with_tool(() => {
    expect run_on(["Ann Lee,Acme,15%", "Bob,Acme,70%", "ANN LEE,acme,15%"])
      == refusal("line 4: ANN LEE's share of acme is already declared on line 2")
  })
}
