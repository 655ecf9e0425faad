// Chooses which runs lose their permission when the battery can't carry them all.
import ./forecast { Outlook, Run, is_safe }

// Both lists go from the most important run to the least.
pub data Verdict { kept: List<Run>, withdrawn: List<Run> }

// Rule 3 in NOTES.md. Among equals, the run that starts last goes first, since less of its work
// is wasted.
pub fn shed(outlook: Outlook, runs: [Run]) -> Verdict {
  claim is_permutation(result.kept + result.withdrawn, runs)
  claim result.kept.is_empty() or is_safe(outlook, result.kept)
  claim every kept in result.kept {
    every withdrawn in result.withdrawn { kept.priority <= withdrawn.priority }
  }

  // Nothing is withdrawn without need.
  claim if is_safe(outlook, runs) { result.withdrawn.is_empty() }
  claim if result.withdrawn.size > 0 { not is_safe(outlook, result.kept + [result.withdrawn[0]]) }
  claim every run in result.withdrawn { result.withdrawn[0].priority <= run.priority }

  ranked = runs.sorted_by(run => (run.priority, run.start))
  proof if is_safe(outlook, runs) { forecast.less_load_is_safe(outlook, ranked, runs) }

  var count: Size = ranked.size
  while count > 0 and outlook.shortage(ranked[..count]) is not none { count -= 1 }

  Verdict { kept: copy ranked[..count], withdrawn: copy ranked[count..] }
}
