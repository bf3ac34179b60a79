// These tests run the real main on a simulated machine, and are about its input, its commands and
// its output. The tests of each rule of the game are filed under that rule's subject.
import server/scenarios { run_command }
import ./helpers { Scrap, was_said }

// All that the game prints for these lines of input, without its line breaks.
fn output_for(lines: [Text]) -> Text {
  var output = ""
  scenarios.run(main, autostart: false, () => {
    result = run_command("", input: lines.map(line => line + "\n").join(""))
    expect result.exit_code == 0 and result.stderr == ""
    output = result.stdout.words().list().join(" ")
  })

  output
}

test "three answers make the papers, and the papers make the next questions" with scenarios {
  output =
    output_for(["I never gave up", "I don't hate Gerald", "I did not take the bus", "nobody"])
  (_, some(monday)) = output.cut_text("MONDAY: THE PAPERS") else panic("no papers")
  expect monday.contains(`"I never gave up"`)
  expect monday.contains(`"I [...] hate Gerald"`)
  expect monday.contains(`"I did [...] take the bus"`)
  expect monday.contains(`You said "I never gave up". Nobody suffers like that for nothing.`)
}

test "the end of the input ends the game quietly" with scenarios {
  expect output_for([]).ends_with("Tell us what it was like.")
}

test "the week has four interviews" with scenarios {
  output = output_for(List.filled(30, ""))
  expect output.count(" OF 4 ") == 4 and output.count("THE PAPERS") == 4
}

test "a command is never taken as an answer" with scenarios {
  output = output_for(["/compare", "It hurt", "help", "/oops", "/transcript", "quit", "No", "No"])
  expect output.contains("That isn't in print yet.")
  expect output.contains("I don't know what oops means.")
  expect output.contains("You: It hurt Rex Barker, The Daily Clash:")
  expect output.count("Rex Barker, The Daily Clash:") == 4
  expect not output.contains("THE PAPERS")
}

test "any article can be compared, even after the week is over" with scenarios {
  week: List<Text> = ["I never cheated"] + List.filled(20, "")
  (_, some(archive)) =
    output_for(week + ["/compare 1 snoop"]).cut_text("SAID AND PRINTED") else panic("no comparison")
  expect archive.contains(`You said: [I] never [cheated] Printed: "I [...] cheated"`)
  expect not archive.contains("BEACON")
}

test "all that a whole game prints in quotation marks was said" (answers: [List<Scrap>; 6])
    with scenarios {
  set_time_limit(120s)
  typed = answers.map(scraps => scraps.map(scrap => scrap.text).join(""))
  lines = typed[..3] + ["gerald"] + typed[3..] + ["/compare", "/transcript", "nobody"]
  spoken = typed.map(line => line.replace("\"", "'").replace("[", "(").replace("]", ")"))
  output = output_for(lines)
  expect output.count("\"") % 2 == 0
  for at, part in output.split_text("\"") {
    if at % 2 == 1 { expect spoken.any(answer => was_said(part, answer)) }
  }

  for answer in spoken { expect output.contains("You: {answer.trim()}") }
}

test "the help says what each paper is listening for" with scenarios {
  expect output_for(["/help"])
    .contains("The Snoop would love to hear that you rode part of the way;")
}

test "the archive goes by the last interview and the last paper that a command names"
    with scenarios {
  verb = each("/compare", "/papers", "/transcript")
  week: List<Text> = ["It hurt", "Yes", "Yes", "nobody", "No", "No", "No"]
  expect output_for(week + ["{verb} 2 snoop 1 clash"]) == output_for(week + ["{verb} 1 clash"])
}

test "the archive has only what has been said or printed so far" with scenarios {
  output =
    output_for(["/compare", "/transcript", "It hurt.", "/transcript", "/papers 1", "quit", "No."])
  expect output.contains("like. That isn't in print yet. === SUNDAY")
  expect output.contains("like. That isn't on the record yet. === SUNDAY")
  expect output.ends_with(
    "You: It hurt. Rex Barker, The Daily Clash: "
      + "Gerald the Giraffe beat you by a neck. Do you want a rematch? "
      + "That isn't in print yet. Rex Barker, The Daily Clash: "
      + "Gerald the Giraffe beat you by a neck. Do you want a rematch?"
  )
}
