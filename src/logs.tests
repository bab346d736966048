import ./overlaps
import ./pool

const example_plan: [u8] = embed "../examples/plan.json"

// Returns what these logs hold for the probe "top". The run starts at 08:00:00Z.
pub fn top_readings(texts: [Str]) -> List<(Int, Degrees)> {
  parsed = plan.parse(example_plan)
  logs = texts.map(text => parse(parsed, "log", text))
  readings = pool.readings(logs, parsed, "top")
  overlaps.check(logs, "top")
  readings.map(reading => (Int(reading.at), Degrees(reading.shown)))
}

pub fn refusal(texts: [Str]) -> Text {
  _ = top_readings(texts) catch Invalid(invalid) { return invalid.message }
  "accepted"
}

test "an empty cell is no reading" {
  log = "door,time,top\n1,2027-01-04T07:59:00Z,4.5\n2,2027-01-04T08:01:00Z,\n"
  expect top_readings([log]) == [(-60, 4.5)]
}

test "a spreadsheet's marks, spaces and empty rows are accepted" {
  log = "\u{feff}time, top\r\n2027-01-04 08:00:00Z, 4.5 \r\n,\r\n\r\n"
  expect top_readings([log]) == [(0, 4.5)]
}

test "a log that's cut anywhere is refused, or has only true readings" (
  first: Stated,
  last: Stated,
) {
  (quote, ending) = (each("", `"`), each("\n", "\r\n"))
  is_time_last = each(false, true)
  rows: List<List<Text>> = [
    ["time", "top"],
    ["2027-01-04T13:30:00+05:30", first.text()],
    ["2027-01-04T04:31:00-0330", last.text()],
  ]

  var log = ""
  for row in rows {
    cells = if is_time_last { row.reversed() } else { row }
    log.add(cells.map(cell => "{quote}{cell}{quote}").join(",") + ending)
  }

  whole: List<(Int, Degrees)> = [(0, first), (60, last)]
  expect top_readings([log]) == whole
  for size in 0..log.size {
    kept = top_readings([log.first_bytes(size)]) catch Invalid(_) { continue }
    expect kept == whole.first_items(kept.size)
  }
}

test "columns must match the plan" {
  expect refusal([each("", "when,top\n")]) == `the first line must name a column "time"`
  expect refusal(["time,top,Door\n"]) == `the column "Door" isn't a probe in the plan`
  expect refusal([each("time,top,top\n", "time,top, top\n")])
    == "two columns have the same name, on line 1"
  expect refusal(["time,top\n2027-01-04T08:00:00Z,4,5\n"])
    == "a row has a different number of cells than the header, on line 2"
}

// What may begin or end a name: the white space that a heading loses, some that it keeps, and
// others.
const edges: [Char] = [' ', '\t', '\n', '\r', '\u{c}', '\u{b}', '\u{a0}', '\u{feff}', '"', 'x']

test "a plan accepts just the names that a log's heading can have" (middle: Text) {
  name = "{each(edges)}a{middle}z{each(edges)}"
  parsed = plan.parse(example_plan.replace(`"top"`, json.quote(name))) catch e {
    expect e.path == "probes[0].name" and name != name.trim()
    return
  }

  heading = name.replace(`"`, `""`)
  expect parse(parsed, "log", "time,\"{heading}\"\n").by_probe.keys() == [name]
}

test "a cell that isn't a temperature is refused" {
  cell = each("ERR", "NaN", "-999", "1000.000001", "4.1234567", "4 C")
  expect refusal(["time,top\n\n2027-01-04T08:00:00Z,{cell}\n"])
    == "line 3, column \"top\": \"{cell}\" must be empty, or a temperature from -200 to 1000"
      + " with at most 6 decimal places"
}

test "a cell that isn't an exact time is refused" {
  cell = each("", "2027-01-04T08:00:00", "2027-01-04T08:00:00.5Z", "2027-02-30T08:00:00Z")
  expect refusal(["time,top\n{cell},5\n"])
    == "line 2, column \"time\": \"{cell}\" must be a time to the second with its offset,"
      + " such as 2027-01-04T08:00:00Z"
}
