// Judges a whole run, which passes only if all of its probes do.
import ./timeline { Evidence }
import ./verdict { Assessment, Criteria, Verdict, assess, worst }

// There's an assessment for each probe, in the order of their evidence.
pub data Outcome { assessments: List<Assessment>, verdict: Verdict }

pub fn judge(probes: [Evidence], criteria: Criteria) -> Outcome {
  require probes.size > 0
  claim never panics
  claim terminates
  claim result.assessments.size == probes.size
  claim every index, found in result.assessments { found.follows_from(probes[index], criteria) }
  claim (result.verdict == :passed)
    == result.assessments.all(found => found.verdict(criteria) == :passed)
  claim (result.verdict == :failed)
    == result.assessments.any(found => found.verdict(criteria) == :failed)

  var assessments = List<Assessment>()
  for evidence in probes { assessments.push(assess(evidence, criteria)) }
  verdict = worst(assessments.map(found => found.verdict(criteria)))
  Outcome { assessments, verdict }
}
