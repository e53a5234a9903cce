import ./helpers { hillside, simulation_of }

fn ranked_names(text: Str) -> List<Text> {
  compare(simulation_of(text), tries: 0).map(outcome => outcome.timetable.name)
}

test "taking turns beats opening every valve on a hillside" {
  expect ranked_names(hillside) == ["equal turns", "all open"]
}

test "a zone that needs much more gets a longer turn" {
  expect ranked_names(hillside.replace("people=200", "people=900"))[0] == "turns by need"
}

test "all of the operator's timetables are kept, and ours only if they differ" {
  hours = "low=06:00-08:00 high=08:00-10:00"
  expect ranked_names("{hillside}\ntimetable b {hours}\ntimetable a {hours}")
    == ["b", "a", "all open"]
}

test "a zone's turn is for the need of all its blocks" {
  camp = camps.parse("{hillside}\nblock pond from=fork zone=low elevation=0 people=200")
  expect standard_timetables(camp)[2].open
    == [[true, true, true, false], [false, false, false, true]]
}
