import ./helpers { simulation_of }
import ./sample_camps { valley_and_ridge }

fn ranked_names(text: Str) -> List<Text> {
  compare(simulation_of(text), tries: 0).map(outcome => outcome.timetable.name)
}

test "taking turns beats opening every valve where one zone is far above the other" {
  expect ranked_names(valley_and_ridge) == ["equal turns", "all open"]
}

test "a zone that needs much more gets a longer turn" {
  expect ranked_names(valley_and_ridge.replace("people=200", "people=900"))[0] == "turns by need"
}

test "all of the operator's timetables are kept, and ours only if they differ" {
  hours = "low=06:00-08:00 high=08:00-10:00"
  expect ranked_names("{valley_and_ridge}\ntimetable b {hours}\ntimetable a {hours}")
    == ["b", "a", "all open"]
}

test "a zone's turn is for the need of all its blocks" {
  camp = camps.parse("{valley_and_ridge}\nblock pond from=fork zone=low elevation=0 people=200")
  expect standard_timetables(camp)[2].open
    == [[true, true, true, false], [false, false, false, true]]
}

const hillside: [u8] = embed "../examples/hillside.camp"

test "the search loses no report, though some of its timetables only just meet the need" {
  set_time_limit(120s)
  text = hillside.utf8_lossy().replace("head=672", "head=672 max_flow=1.69")
  run = simulation_of("{text}\ntankers loads=20 size=8000 at=15:00 rest=zone")
  listed = compare(run, tries: 0)
  expect (listed.size, listed[0].timetable.name, listed[0].plan.loads_sent) == (3, "current", 6)
  expect listed.all(outcome => outcome.tanks.all(tank => tank.used == tank.needed))
  expect compare(run, tries: 1000).filter(outcome => outcome.timetable.name != "best found")
    == listed
}
