// How the tests in this folder write a plan and its logs, and run the real main on them.
import json
import server/scenarios { CommandResult }
import ../main { run_on_files }
import ../temperature { Degrees }

// A run from 08:00 to 09:00, in which every range is 2 to 8 °C and no time outside it is allowed.
// A field that's `none` is left out of the plan. A number that's given as text is written just as
// it's spelled, so it can also be "null" or something that the plan refuses.
pub data Trial {
  logs: List<Text>,
  probes: List<Probe> = [Probe {}],
  start: Text = "2027-01-04T08:00:00Z",
  end: Text = "2027-01-04T09:00:00Z",
  constant: Text = "10000",
  mkt: Range = (2, 8),
  storage: Range = (2, 8),
  max_warm_seconds: Int = 0,
  max_cold_seconds: Int = 0,
  missing: Range = (2, 8),
  max_missing_seconds: Text? = none,
  max_gap_seconds: Int? = none,
}

pub data Probe {
  name: Text = "top",
  accuracy: Degrees = 0.25,
  resolution: Degrees = 0.5,
  rounding: Text = "nearest",
  interval: Int = 1200,
  change_limit: (Degrees, Degrees)? = none,  // The rise and the fall.
  correction: Text? = none,
  readable: Range?? = none,  // `some(none)` is written as null.
}

// The low end and the high end.
pub type Range = (Degrees, Degrees)

// Returns a log of the run's day. `probes` is like "top,door", and each row is like "08:20 5,4" or
// "08:20:10 5,4".
pub fn log(probes: Str, rows: [Str]) -> Text {
  var text = "time,{probes}\n"
  for row in rows {
    seconds = if row.count(":") == 1 { ":00" } else { "" }
    text.add("2027-01-04T{row.replace(" ", "{seconds}Z,")}\n")
  }

  text
}

// The files are named plan, log0, log1 and so on.
pub fn Trial.run(self) -> CommandResult {
  var files: List<(Text, Text)> = [("plan", @plan_json())]
  for index, text in @logs { files.push(("log{index}", text)) }
  run_on_files(files)
}

pub fn Trial.expect_report(self, exit_code: u8, report: Str) {
  expect @run() == CommandResult { exit_code, stdout: "{report}\n" }
}

fn Trial.plan_json(self) -> Text {
  missing = object([
    ("celsius", range_json(@missing)),
    ("max_seconds", @max_missing_seconds),
    ("max_gap_seconds", @max_gap_seconds.map(seconds => "{seconds}")),
  ])

  object([
    ("start", json.quote(@start)),
    ("end", json.quote(@end)),
    ("mkt_constant_kelvin", @constant),
    ("mkt_celsius", range_json(@mkt)),
    ("storage_celsius", range_json(@storage)),
    ("max_warm_seconds", "{@max_warm_seconds}"),
    ("max_cold_seconds", "{@max_cold_seconds}"),
    ("missing", missing),
    ("probes", "[{@probes.map(probe => probe.plan_json()).join(", ")}]"),
  ])
}

fn Probe.plan_json(self) -> Text {
  change_limit =
    @change_limit.map(((rise, fall)) => object([("rise", "{rise}"), ("fall", "{fall}")]))
  object([
    ("name", json.quote(@name)),
    ("accuracy_celsius", "{@accuracy}"),
    ("resolution_celsius", "{@resolution}"),
    ("rounding", json.quote(@rounding)),
    ("interval_seconds", "{@interval}"),
    ("max_celsius_per_minute", change_limit),
    ("correction_celsius", @correction),
    ("readable_celsius", @readable.map(given => given.map(range => range_json(range)) else "null")),
  ])
}

fn range_json(range: Range) -> Text { object([("low", "{range.0}"), ("high", "{range.1}")]) }

// Each member is a name and its value in JSON.
fn object(members: [(Str, Text?)]) -> Text {
  given = members.filter_map(((name, value)) => "{json.quote(name)}: {try value}")
  "\{ {given.join(", ")} }"
}
