const small = """
  pumping 06:00-10:00 slot=120
  source tower head=30
  default length=100 diameter=50 households=10 people=60 tank=500 need=35
  junction fork from=tower elevation=2
  block A from=fork zone=low elevation=1
  block B from=A zone=high elevation=20 height=2.5 tank=0.5 inlet=6 smoothness=100
  """

fn mistake_in(text: Str) -> (Size?, Text) {
  _ = parse(text) catch mistake { return (mistake.line, mistake.message) }
  (none, "no mistake")
}

// The message for one more line at the end of the small camp.
fn complaint(line: Str) -> Text {
  (number, message) = mistake_in("{small}\n{line}")
  expect number == 7
  message
}

test "a camp is read, with defaults for what a line leaves out" {
  camp = parse(small)
  expect camp.zones == ["low", "high"]
  expect camp.slots.starts == [360, 480]
  expect camp.blocks == [
    Block {
      name: "A",
      zone: 0,
      people: 60,
      capacity: 5_000_000,
      daily_need: 2_100_000,
      has_road: true,
    },
    Block { name: "B", zone: 1, people: 60, capacity: 5000, daily_need: 2_100_000, has_road: true },
  ]

  var expected = Network(0.0, F64.infinity())
  expected.add_pipe(none, -28.0, network.pipe_friction(100.0, 50.0, 140.0))
  expected.add_pipe(0, -29.0, network.pipe_friction(100.0, 50.0, 140.0))
  expected.add_pipe(1, -10.0, network.pipe_friction(100.0, 50.0, 100.0))
  expected.add_outlet(1, -29.0, network.inlet_friction(100.0 / 60.0))
  expected.add_outlet(2, -7.5, network.inlet_friction(1.0))
  expect camp.network == expected
}

test "the operator can say when water is used" {
  camp = parse("{small}\nusage 3,1{",0".repeat(22)}")
  expect camp.usage.wanted(100, 0, 60) == 75
  expect complaint(each("usage 1,2,3", "usage x"))
    == "usage must be 24 whole numbers from 0 to 1000, not all 0"
}

test "names are used once, and pipes can't form a loop" {
  name = each("A", "fork", "tower")
  expect complaint("block {name} from=B zone=z elevation=1")
    == "the name \"{name}\" is already used"
  expect complaint("junction J from=J elevation=1")
    == "\"J\" isn't the source, or an earlier junction or block"
}

test "a mistake is reported with its line" {
  expect complaint("blok C") == "\"blok\" isn't a kind of line"
  expect complaint("source well head=3") == "there can be only one \"source\" line"
  expect complaint("block C from=A elevation=1") == "zone= is missing"
  expect complaint("junction J tank=1") == "\"junction\" has no field called \"tank\""
  expect complaint("default tank") == "expected name=value, not \"tank\""
  expect mistake_in(small.replace("people=60", "people=0"))
    == (3, "people must be a whole number from 1 to 100000, not \"0\"")
  expect mistake_in(small.replace("10:00", "09:00"))
    == (1, "06:00-09:00 isn't made of whole 120-minute slots")
}

test "a camp needs a source, pumping hours and a block" {
  keyword = each("source", "pumping", "block")
  expect mistake_in(small.replace(keyword, "#")) == (none, "there's no \"{keyword}\" line")
}

test "a timetable gives the hours of each zone's valve" {
  camp = parse("timetable now high=06:00-08:00,08:00-10:00 low=08:00-10:00\n{small}")
  expect camp.timetables == [Timetable("now", [[false, true], [true, true]])]
}

test "a timetable gives every zone whole slots while the pump runs" {
  start = "timetable now low=06:00-08:00"
  expect complaint(start) == "zone \"high\" gets no slot"
  expect complaint("{start} high=07:00-09:00") == "07:00-09:00 isn't made of whole 120-minute slots"
  expect complaint("{start} high=08:00-12:00") == "the pump doesn't run for all of 08:00-12:00"
  expect complaint("{start} high=06:00-10:00,08:00-10:00") == "08:00-10:00 overlaps other hours"
  expect complaint("{start} high=noon") == "expected hours such as 06:00-14:00, not \"noon\""
  expect complaint("{start} hill=08:00-10:00") == "no block is in a zone called \"hill\""
}

test "two timetables can't have one name" {
  twice = "\ntimetable now low=06:00-08:00 high=08:00-10:00".repeat(2)
  expect mistake_in("{small}{twice}") == (8, "there's already a timetable called \"now\"")
}

test "a # in a name doesn't hide the rest of its line" {
  expect complaint("block C from=A elevation=1 zone=D#2 height=40")
    == "# begins a comment, so it needs a space before it and can't be part of a name"
}

test "a comment doesn't hide the lines after a lone carriage return" {
  expect complaint("# new blocks\rblock C from=A elevation=1 zone=low")
    == "lines must end with LF or CR LF"
}

test "a name that looks the same is the same block, zone or timetable" {
  unseen = each("\u{200f}", "\u{200b}", "\u{a0}")
  expect complaint("block A{unseen} from=B zone=low elevation=1")
    == "the name \"A\" is already used"
  expect parse("{small}\nblock C from=B zone=low{unseen} elevation=1").zones == ["low", "high"]

  hours = "low=06:00-08:00 high=08:00-10:00"
  expect mistake_in("{small}\ntimetable now {hours}\ntimetable now{unseen} {hours}")
    == (8, "there's already a timetable called \"now\"")
}

test "a camp may have one line for tankers, anywhere" {
  expect parse(small).tankers is none
  expect parse("tankers loads=0 size=1 at=00:00\n{small}").tankers
    == Tankers { loads: 0, load_size: 1000, at: 0 }
  expect parse("{small}\ntankers at=23:59 size=100000 loads=10000").tankers
    == Tankers { loads: 10_000, load_size: 100_000_000, at: 1439 }
  expect mistake_in(small + "\ntankers loads=2 size=9 at=15:00".repeat(2))
    == (8, "there can be only one \"tankers\" line")
}

test "tankers need three fields, and refuse unknown ones" {
  line = "tankers loads=2 size=9 at=15:00"
  (name, value) = each(("loads", "2"), ("size", "9"), ("at", "15:00"))
  expect complaint(line.replace("{name}={value}", "")) == "{name}= is missing"
  expect complaint("{line} road=no") == "\"tankers\" has no field called \"road\""
  expect complaint(line.replace("tankers", "tankers red")) == "expected name=value, not \"red\""
}

test "the tankers' loads, size and time have to be in range" {
  (loads, size, at) = each(("-1", "0", "24:00"), ("10001", "100001", "12:60"), ("1.5", "1.5", "15"))
  expect complaint("tankers loads={loads} size=9 at=15:00")
    == "loads must be a whole number from 0 to 10000, not \"{loads}\""
  expect complaint("tankers loads=2 size={size} at=15:00")
    == "size must be a whole number from 1 to 100000, not \"{size}\""
  expect complaint("tankers loads=2 size=9 at={at}")
    == "at must be a time from 00:00 to 23:59, not \"{at}\""
}

test "the rest of a load is returned unless the line says zone" {
  line = "tankers loads=2 size=9 at=15:00"
  expect parse("{small}\n{line} {each("", "rest=return")}").tankers?.rest == Rest.returned
  expect parse("{small}\n{line} rest=zone").tankers?.rest == Rest.sent_on

  wrong = each("camp", "Zone", "low", "returned")
  expect complaint("{line} rest={wrong}") == "rest must be zone or return, not \"{wrong}\""
}

test "a block has a road unless its line or a default says no" {
  camp = parse("""
    {small} road=no
    default from=A zone=low elevation=1 road=no
    junction J
    block C
    block D road=yes
    """)

  expect camp.blocks.map(block => block.has_road) == [true, false, false, true]
  expect complaint(each("default road=No", "block C from=A zone=low elevation=1 road=No"))
    == "road must be yes or no, not \"No\""
  expect complaint("junction J road=no") == "\"junction\" has no field called \"road\""
}
