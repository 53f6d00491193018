// Decides where a run counts as a clean measurement.
import ./area { Area }
import ./records { Finding, Run }
import ./stretch { Stretch, is_covered }

// The run looked for this kind of fault on every meter of the stretch, and found none there.
pub spec fn measured_clean(run: Run, kind: Str, place: Stretch) -> Bool {
  run.measures.any(measured => measured == kind)
    and (every meter in place.from..=place.to { is_covered(meter, run.covered) })
    and not run.findings.any(finding => finding.kind == kind and place.has(finding.at))
}

// A run, with its stretches joined up and its findings in order of position.
pub type Survey { pub readonly run: read Run, covered: Area, findings: List<Finding> }
  claim every meter: Int { @covered.has(meter) == is_covered(meter, @run.covered) }
  claim is_permutation(@findings, @run.findings) and @findings.is_sorted_by(finding => finding.at)

pub fn Survey.new(run: Run) -> Survey {
  claim result.run == run

  Survey {
    run,
    covered: Area.of(run.covered),
    findings: run.findings.sorted_by(finding => finding.at),
  }
}

pub fn Survey.is_clean(self, kind: Str, place: Stretch) -> Bool {
  claim result == measured_clean(@run, kind, place)

  @run.measures.any(measured => measured == kind)
    and @covered.covers(place)
    and not @has_finding(kind, place)
}

fn Survey.has_finding(self, kind: Str, place: Stretch) -> Bool {
  claim result == @findings.any(finding => finding.kind == kind and place.has(finding.at))

  first = @findings.partition_point(finding => finding.at < place.from)
  end = @findings.partition_point(finding => finding.at <= place.to)
  @findings[first..end].any(finding => finding.kind == kind)
}
