// Gathers each probe's readings from CSV logs, which have a column of times and one for each probe.
import csv
import json
import time
import ./plan { Instant, Plan, time_column }
import ./temperature { Degrees, Stated }
import ./timeline { Reading }

pub data Invalid { message: Text }

// The readings so far, by probe. A probe has an entry once some log has had a column for it.
pub type Logs { by_probe: Map<Text, List<Reading>> }

pub fn Logs.new() -> Logs { Logs { by_probe: Map() } }

pub fn Logs.add(edit self, plan: Plan, text: Str) fails Invalid {
  @add_rows(plan, text) catch csv.ParseError(e) { fail Invalid { message: "{e}" } }
}

fn Logs.add_rows(edit self, plan: Plan, text: Str) {
  var rows = csv.named_reader(text, ',')
  rows.rename_columns(name => name.trim())
  time_index = rows.names.find_where(name => name == time_column)
    else fail Invalid { message: "the first line must name a column {json.quote(time_column)}" }
  for name in rows.names {
    if name == time_column { continue }

    // Skipping such a column could leave a failing probe out of a run that passes.
    if not plan.probes.any(probe => probe.name == name) {
      fail Invalid { message: "the column {json.quote(name)} isn't a probe in the plan" }
    }

    _ = @by_probe.get_or_insert(name, [])
  }

  while rows.next() {
    if rows.row.all(cell => cell.is_blank()) { continue }  // Spreadsheets leave these at the end.

    instant = parse_instant(rows.row[time_index].trim()) else fail bad_cell(
      rows,
      time_index,
      "a time to the second with its offset, such as 2027-01-04T08:00:00Z",
    )
    for index, cell in rows.row {
      if index == time_index or cell.is_blank() { continue }

      shown = parse_celsius(cell.trim()) else fail bad_cell(
        rows,
        index,
        "empty, or a temperature from -200 to 1000 with at most 6 decimal places",
      )
      @by_probe[rows.names[index]].push(Reading { at: plan.elapsed(instant), shown })
    }
  }
}

fn parse_instant(text: Str) -> Instant? {
  Instant.of(time.Timestamp.parse(text) catch _ { return none })
}

fn parse_celsius(text: Str) -> Stated? { Stated.of(try Degrees.read(text)) }

fn bad_cell(rows: csv.Reader, index: Size, expected: Str) -> Invalid {
  column = json.quote(rows.names[index])
  Invalid {
    message: "line {rows.line}, column {column}: {json.quote(rows.row[index])} must be {expected}",
  }
}

// Returns a probe's readings in order of time. Downloads often overlap, so a reading that's
// repeated exactly counts once.
pub fn Logs.readings(self, plan: Plan, name: Str) -> List<Reading> fails Invalid {
  claim if succeeds {
    every i in 1..result.size { result[i - 1].at < result[i].at }
  }

  claim if succeeds {
    @by_probe.get(name) is some(logged)
      and (every reading in logged { result.has(reading) })
      and (every reading in result { logged.has(reading) })
  }

  logged = @by_probe.get(name)
    else fail Invalid { message: "no log has a column for the probe {json.quote(name)}" }
  var ordered = List<Reading>()
  for reading in logged.sorted_by(each => each.at) {
    if ordered.last() is some(last) and last.at == reading.at {
      if last.shown != reading.shown { fail conflict(plan, name, last, reading) }
    } else {
      ordered.push(reading)
    }
  }

  ordered
}

fn conflict(plan: Plan, name: Str, first: Reading, second: Reading) -> Invalid {
  instant = time.Timestamp.of(plan.start.moment() + Duration.from_seconds(first.at))
  shown = [first, second].map(reading => reading.shown.text().without_trailing_zeros())
  Invalid {
    message: "the probe {json.quote(name)} reads both {shown[0]} and {shown[1]} at {instant}",
  }
}
