// Parses one CSV log, which has a column of times and one for each probe that it covers.
part proofs/logs

import csv
import json
import time
import ./log_format
import ./plan { Instant, Invalid, Plan, time_column }
import ./screening
import ./temperature { Degrees, Stated }
import ./timeline { Elapsed, Reading }

// One log's readings, by probe. A probe has an entry if the log has a column for it.
pub type ParsedLog { pub readonly file_name: Text, pub readonly by_probe: Map<Text, List<Reading>> }

pub spec fn ParsedLog.has(self, name: Str, reading: Reading) -> Bool {
  @by_probe.get(name) is some(logged) and logged.has(reading)
}

pub spec fn any_has(logs: [ParsedLog], name: Str, reading: Reading) -> Bool {
  any log in logs { log.has(name, reading) }
}

// Whether each filled cell of the text is a reading of its column's probe at its row's time, and
// there's no other reading.
pub spec fn ParsedLog.is_from(self, text: Str, plan: Plan) -> Bool {
  every name: Text {
    every reading: Reading {
      @has(name, reading) == log_format.gives(text, plan, name, reading)
    }
  }
}

pub spec fn any_is_from(logs: [ParsedLog], text: Str, plan: Plan) -> Bool {
  any log in logs { log.is_from(text, plan) }
}

pub fn parse(plan: Plan, file_name: Str, text: Str) -> ParsedLog fails Invalid {
  claim succeeds == log_format.is_understood(text, plan)
  claim if succeeds { result.is_from(text, plan) }

  log = parse_table(plan, file_name, text) catch csv.ParseError(e) {
    fail Invalid { message: "{e}" }
  }

  // What's left of a cut cell can still be valid, as 4 is of 41.5, or the offset +05 of +05:30.
  if not text.ends_with("\n") {
    fail Invalid {
      message: "the last line has no line break, so it may be cut short. If it's whole, add one.",
    }
  }

  log
}

fn parse_table(plan: Plan, file_name: Str, text: Str) -> ParsedLog {
  claim succeeds == log_format.is_table_understood(text, plan)
  claim if succeeds { result.is_from(text, plan) }

  spec table = log_format.rows_of(text)
  spec body = csv.without_bom(text, true)
  var rows = csv.named_reader(text, ',')
  spec no_limit = rows.max_cells
  proof csv.table_splits_at_first_record(rows.names, body, ',')
  prove csv.is_table(body, ',', no_limit) == csv.is_table(rows.remaining(), ',', no_limit)
  rows.rename_columns(name => name.trim())
  time_index = rows.names.find_where(name => name == time_column)
    else fail Invalid { message: "the first line must name a column {json.quote(time_column)}" }
  prove table.size > 0 and table[1..] == csv.table_of(rows.remaining(), ',')
  prove are_names_of(rows.names, table[0])
  prove is_only_time_column(rows.names, time_index)
  var log = empty_log(plan, file_name, rows.names)

  prove log_format.is_header_understood(table[0], plan)
  spec var done = 1
  while rows.next() {
    invariant 1 <= done <= table.size, table[done..] == csv.table_of(rows.remaining(), ',')
    invariant are_names_of(rows.names, table[0]), is_only_time_column(rows.names, time_index)
    invariant log.has_columns(plan, rows.names)
    invariant rows.separator_byte() == ',', rows.has_usable_header(), rows.max_cells == no_limit
    invariant csv.is_table(body, ',', no_limit) == csv.is_table(rows.remaining(), ',', no_limit)
    invariant every index in 0..done { table[index].size == table[0].size }
    invariant every index in 1..done { log_format.is_row_understood(table[0], table[index], plan) }
    invariant every name: Text {
      every reading: Reading {
        log.has(name, reading) == any index in 1..done {
          log_format.row_gives(table[0], table[index], plan, name, reading)
        }
      }
    }

    log.add_row(plan, rows, time_index, proof_only(table[0]), proof_only(table[done]))
    spec done += 1
  }

  log
}

// Returns a log that has these columns, and no readings yet.
fn empty_log(plan: Plan, file_name: Str, names: [Text]) -> ParsedLog {
  claim succeeds == every name in names {
    name == time_column or plan.probes.any(probe => probe.name == name)
  }

  claim if succeeds {
    result.has_columns(plan, names) and every name: Text {
      every reading: Reading { not result.has(name, reading) }
    }
  }

  var log = ParsedLog { file_name, by_probe: Map() }
  for name in names {
    if name == time_column { continue }

    // Skipping such a column could leave a failing probe out of a run that passes.
    if not plan.probes.any(probe => probe.name == name) {
      fail Invalid { message: "the column {json.quote(name)} isn't a probe in the plan" }
    }

    log.by_probe[name] = []
  }

  log
}

// `header` and `row` are the cells as they are in the log's text.
fn ParsedLog.add_row(
  edit self,
  plan: Plan,
  rows: csv.Reader,
  time_index: Size,
  header: ProofOnly<List<List<u8>>>,
  row: ProofOnly<List<List<u8>>>,
) {
  proved require are_names_of(rows.names, header), is_only_time_column(rows.names, time_index)
  proved require @has_columns(plan, rows.names)
  proved require rows.row.size == rows.names.size,
    row.size == rows.row.size,
    every column, cell in rows.row { cell.bytes == row[column] }
  claim @has_columns(plan, rows.names)
  claim succeeds == log_format.is_row_understood(header, row, plan)
  claim if succeeds {
    every name: Text {
      every reading: Reading {
        @has(name, reading)
          == ((old self).has(name, reading)
            or log_format.row_gives(header, row, plan, name, reading))
      }
    }
  }

  if rows.row.all(cell => cell.is_blank()) { return }  // Spreadsheets leave these at the end.

  instant = parse_instant(rows.row[time_index].trim()) else fail bad_cell(
    rows,
    time_index,
    "a time to the second with its offset, such as 2027-01-04T08:00:00Z",
  )
  prove every second: Int {
    log_format.row_is_at(header, row, second) == (second == instant.to_parts().0)
  }

  for index, cell in rows.row {
    invariant @has_columns(plan, rows.names)
    invariant every column in 0..index { log_format.is_cell_understood(header, row, column, plan) }
    invariant every name: Text {
      every reading: Reading {
        @has(name, reading)
          == ((old self).has(name, reading)
            or (reading.at == plan.elapsed(instant) and any column in 0..index {
              log_format.cell_shows(header, row, column, name, reading)
            }))
      }
    }

    if index == time_index or cell.is_blank() { continue }

    at = plan.elapsed(instant)
    added = Reading { at, shown: parse_celsius(plan, rows, index, at) }
    prove log_format.cell_shows(header, row, index, rows.names[index], added)
    @by_probe[rows.names[index]].push(added)
  }
}

fn parse_instant(text: Str) -> Instant? {
  Instant.of(time.Timestamp.parse(text) catch _ { return none })
}

fn parse_celsius(plan: Plan, rows: csv.Reader, index: Size, at: Elapsed) -> Stated {
  require index < rows.names.size, index < rows.row.size

  expected = "empty, or a temperature from -200 to 1000 with at most 6 decimal places"
  number = Degrees.read(rows.row[index].trim()) else fail bad_cell(rows, index, expected)
  if Stated.of(number) is some(shown) { return shown }

  // A code such as -999 can't be kept for screening. It's outside every readable range, so a probe
  // that has one refuses it in the same words as any other code.
  name = rows.names[index]
  range = plan.readable_range(name) else fail bad_cell(rows, index, expected)
  fail screening.unreadable(plan, name, range, at, number)
}

fn bad_cell(rows: csv.Reader, index: Size, expected: Str) -> Invalid {
  require index < rows.names.size, index < rows.row.size

  column = json.quote(rows.names[index])
  Invalid {
    message: "line {rows.line}, column {column}: {json.quote(rows.row[index])} must be {expected}",
  }
}
