// Writes a run's outcome for people to read. Bounds are printed in full, exactly as they're judged.
import printf
import unicode
import ./change { ChangeLimit }
import ./excursions { SecondsRange }
import ./gaps { Allowance, Doubt }
import ./plan { Plan, PlannedProbe }
import ./probe { Correction }
import ./run { Outcome }
import ./temperature { Band, short_text }
import ./verdict { Assessment, Criteria, Verdict }

table word(verdict: Verdict) -> Str {
  :passed => "PASS"
  :retest => "RETEST"
  :failed => "FAIL"
}

table explain(doubt: Doubt) -> Str {
  :no_readings                 => "No reading covers any of the run."
  :too_much_missing            => "More time is missing than the plan allows."
  :gap_too_long                => "A gap is longer than the plan allows."
  :missing_limits_contradicted =>
    "A reading is outside the limits for missing readings, so a gap may be too."
}

pub fn write(plan: Plan, outcome: Outcome) -> Text {
  proved require outcome.assessments.size == plan.probes.size

  // There's one section for each probe, in order, with its own name and its own assessment.
  claim any parts: List<Text> {
    are_sections(parts, plan, outcome)
      and result == heading(plan) + parts.join("\n") + "\nRun: {word(outcome.verdict)}\n"
  }

  var sections = List<Text>()
  for index, found in outcome.assessments {
    sections.push(probe_section(plan, plan.probes[index], found))
  }

  heading(plan) + sections.join("\n") + "\nRun: {word(outcome.verdict)}\n"
}

spec fn are_sections(sections: [Text], plan: Plan, outcome: Outcome) -> Bool {
  sections.size == plan.probes.size
    and sections.size == outcome.assessments.size
    and every index, section in sections {
      section == probe_section(plan, plan.probes[index], outcome.assessments[index])
    }
}

fn heading(plan: Plan) -> Text {
  constant = short_text(plan.mkt_constant_kelvin)
  "Run from {plan.start} to {plan.end}, {plan.run_length()} s, MKT constant {constant} K\n\n"
}

fn probe_section(plan: Plan, probe: PlannedProbe, found: Assessment) -> Text {
  claim result.starts_with(
    "Probe {printf.replace_control_chars(probe.name)}: {word(found.verdict(plan.criteria()))}\n"
  )

  criteria = plan.criteria()
  counts = found.excursions
  var checks: List<List<Text>> = [
    [
      "Mean kinetic temperature",
      "{found.mkt.low} to {found.mkt.high} °C",
      "allowed {limits_text(criteria.mkt)}",
      word(found.mkt_verdict(criteria)),
    ],
    [
      "Too warm",
      seconds_text(counts.warm),
      "allowed {criteria.max_warm_seconds} s",
      word(found.warm_verdict(criteria)),
    ],
    [
      "Too cold",
      seconds_text(counts.cold),
      "allowed {criteria.max_cold_seconds} s",
      word(found.cold_verdict(criteria)),
    ],
    [
      "Missing",
      "{found.gaps.seconds} s, longest gap {found.gaps.longest} s",
      allowance_text(criteria.allowance),
      word(found.gaps_verdict(criteria)),
    ],
  ]

  if probe.max_celsius_per_minute is some(limit) { checks.push(change_row(plan, limit, found)) }

  var text = "Probe {printf.replace_control_chars(probe.name)}: {word(found.verdict(criteria))}\n"
  for line in unicode.format_table(checks, []).lines() { text.add("  {line}\n") }
  text.add("  Seconds against {limits_text(criteria.storage)}: ")
  text.add("{counts.inside} inside, {counts.outside} outside, {counts.uncertain} uncertain\n")
  if probe.correction() != 0 {
    text.add("  Readings corrected by {signed_text(probe.correction())} °C\n")
  }

  for doubt in found.gaps.doubts(criteria.allowance) { text.add("  {explain(doubt)}\n") }
  text
}

fn change_row(plan: Plan, limit: ChangeLimit, found: Assessment) -> List<Text> {
  [
    "Change per minute",
    if found.too_fast_at is some(at) { "too fast at {plan.time_at(at)}" } else { "none too fast" },
    "allowed rise {short_text(limit.rise)}, fall {short_text(limit.fall)} °C",
    word(found.change_verdict()),
  ]
}

fn signed_text(correction: Correction) -> Text {
  sign = if correction < 0 { "-" } else { "+" }
  "{sign}{short_text(correction.abs())}"
}

fn seconds_text(seconds: SecondsRange) -> Text { "{seconds.least} to {seconds.most} s" }

fn limits_text(limits: Band) -> Text { "{short_text(limits.low)} to {short_text(limits.high)} °C" }

fn allowance_text(allowance: Allowance) -> Text {
  total = "allowed {allowance.max_seconds} s"
  if allowance.max_gap_seconds is some(limit) { "{total}, gap {limit} s" } else { total }
}
