// What the reader knows of a log's columns.
part of logs

spec fn are_names_of(names: [Text], header: [List<u8>]) -> Bool {
  names.size == header.size and every column, name in names { name.bytes == header[column].trim() }
}

spec fn is_only_time_column(names: [Text], time_index: Int) -> Bool {
  0 <= time_index < names.size
    and every column, name in names { (name == time_column) == (column == time_index) }
}

spec fn ParsedLog.has_columns(self, plan: Plan, names: [Text]) -> Bool {
  every name in names {
    name == time_column or (@by_probe.has(name) and plan.probes.any(probe => probe.name == name))
  }
}
