// What a log's text says, for the claims in logs.stet. None of this is built, and it shares no code
// with the reader there. CSV, timestamps and decimal numbers mean what Stet's libraries define.
import csv
import time
import ./plan { Plan, time_column }
import ./temperature { Degrees }
import ./timeline { Reading }

// The log's rows of cells, starting with its header.
pub spec fn rows_of(text: [u8]) -> [List<List<u8>>] {
  csv.table_of(csv.without_bom(text, true), ',')
}

pub spec fn is_empty_cell(cell: [u8]) -> Bool {
  every character in utf8_chars(cell) { is_blank_char(character) }
}

pub spec fn degrees_in(cell: [u8]) -> Degrees? {
  // The library only reads what a Text can hold.
  if is_utf8(cell) and cell.size <= 1 << 48 { Degrees.read(cell.trim()) } else { none }
}

// A cell's time in seconds since 1970, if it's a whole second.
pub spec fn second_in(cell: [u8]) -> Int? {
  (seconds, nanoseconds, _) = time.parsed_timestamp(cell.trim()) else return none
  if nanoseconds == 0 and time.is_valid_timestamp(cell.trim()) { seconds } else { none }
}

pub spec fn is_named(header: [List<u8>], column: Int, name: [u8]) -> Bool {
  0 <= column < header.size and header[column].trim() == name
}

// Whether this cell is filled, is in the probe's column, and has the reading's temperature.
pub spec fn cell_shows(
  header: [List<u8>],
  row: [List<u8>],
  column: Int,
  name: [u8],
  reading: Reading,
) -> Bool {
  is_named(header, column, name)
    and name != time_column
    and column < row.size
    and not is_empty_cell(row[column])
    and degrees_in(row[column]) is some(degrees)
    and degrees == reading.shown
}

pub spec fn row_is_at(header: [List<u8>], row: [List<u8>], second: Int) -> Bool {
  any column, cell in row {
    is_named(header, column, time_column) and second_in(cell) == second
  }
}

pub spec fn row_gives(
  header: [List<u8>],
  row: [List<u8>],
  plan: Plan,
  name: [u8],
  reading: Reading,
) -> Bool {
  row_is_at(header, row, plan.start.to_parts().0 + reading.at)
    and any column in 0..row.size { cell_shows(header, row, column, name, reading) }
}

// Whether the log has this reading for the probe with this name.
pub spec fn gives(text: [u8], plan: Plan, name: [u8], reading: Reading) -> Bool {
  rows = rows_of(text)
  any index in 1..rows.size { row_gives(rows[0], rows[index], plan, name, reading) }
}

// Whether each log has a reading of this probe that's earlier than the other's last.
pub spec fn overlap(first: [u8], second: [u8], plan: Plan, name: [u8]) -> Bool {
  begins_before_end_of(first, second, plan, name)
    and begins_before_end_of(second, first, plan, name)
}

spec fn begins_before_end_of(text: [u8], other: [u8], plan: Plan, name: [u8]) -> Bool {
  any earlier: Reading {
    gives(text, plan, name, earlier)
      and any later: Reading { gives(other, plan, name, later) and earlier.at < later.at }
  }
}

pub spec fn share_a_reading(first: [u8], second: [u8], plan: Plan, name: [u8]) -> Bool {
  any reading: Reading {
    gives(first, plan, name, reading) and gives(second, plan, name, reading)
  }
}

// Whether the row is blank, or has a time and nothing else but readings of the plan's probes.
pub spec fn is_row_understood(header: [List<u8>], row: [List<u8>], plan: Plan) -> Bool {
  (every cell in row { is_empty_cell(cell) })
    or every column in 0..row.size { is_cell_understood(header, row, column, plan) }
}

pub spec fn is_cell_understood(
  header: [List<u8>],
  row: [List<u8>],
  column: Int,
  plan: Plan,
) -> Bool {
  0 <= column < row.size
    and if is_named(header, column, time_column) {
      second_in(row[column]) is not none
    } else {
      is_empty_cell(row[column]) or is_reading(header, row, column, plan)
    }
}

pub spec fn is_reading(header: [List<u8>], row: [List<u8>], column: Int, plan: Plan) -> Bool {
  any reading: Reading {
    row_is_at(header, row, plan.start.to_parts().0 + reading.at)
      and any probe in plan.probes { cell_shows(header, row, column, probe.name, reading) }
  }
}

// Whether one column is the time, and each of the others is a different probe of the plan.
pub spec fn is_header_understood(header: [List<u8>], plan: Plan) -> Bool {
  (any column in 0..header.size { is_named(header, column, time_column) })
    and every column, name in header {
      (name.trim() == time_column or any probe in plan.probes { name.trim() == probe.name })
        and every earlier in 0..column { not is_named(header, earlier, name.trim()) }
    }
}

pub spec fn is_table_understood(text: [u8], plan: Plan) -> Bool {
  rows = rows_of(text)
  csv.is_table_with_header(csv.without_bom(text, true), ',')
    and rows.size > 0
    and is_header_understood(rows[0], plan)
    and every index in 1..rows.size { is_row_understood(rows[0], rows[index], plan) }
}

pub spec fn is_understood(text: [u8], plan: Plan) -> Bool {
  is_table_understood(text, plan) and text.ends_with("\n")
}
