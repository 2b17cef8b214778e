// The list of interferers that the receiver goes by: the built-in ones, and those reported since.
import ./interference { Interferer, built_in }
import ./report { Report }

pub const max_reports = 100

pub type Survey { pub readonly interferers: List<Interferer> }
  // They're in order of low edge, and then of name.
  claim every later in 0..@interferers.size {
    every earlier in 0..later { is_in_order(@interferers[earlier], @interferers[later]) }
  }

  // No two share a name.
  claim every later in 0..@interferers.size {
    every earlier in 0..later { @interferers[earlier].name != @interferers[later].name }
  }

  // No built-in one is ever lost.
  claim every known in built_in { @interferers.has(known) }

spec fn is_in_order(first: Interferer, second: Interferer) -> Bool {
  first.band.low < second.band.low
    or (first.band.low == second.band.low and first.name <= second.name)
}

// The name of each is its error code.
pub table ReportRefusal | explanation: Text {
  name_taken            | "another interferer has that name"
  too_many              | "{max_reports} reports stand already"
  not_reported          | "no report has that name"
}

pub fn Survey.new() -> Survey {
  claim result.interferers == built_in

  Survey { interferers: built_in }
}

pub fn Survey.report_count(self) -> Int { @interferers.count(listed => listed.origin is :reported) }

pub fn Survey.add(edit self, report: Report) {
  claim succeeds == (old self).can_add(report.name)
  claim if succeeds { @is_with(old self, report) } else { self == old self }

  if @interferers.any(listed => listed.name == report.name) { fail ReportRefusal.name_taken }
  if @report_count() >= max_reports { fail ReportRefusal.too_many }
  @interferers.push(report)
  @interferers.sort_by(listed => (listed.band.low, listed.name[..]))
}

pub fn Survey.remove(edit self, name: Str) {
  claim succeeds == (old self).has_report(name)
  claim if succeeds { @is_without(old self, name) } else { self == old self }

  if not @interferers.any(listed => listed.name == name and listed.origin is :reported) {
    fail ReportRefusal.not_reported
  }

  @interferers.retain(listed => listed.name != name)
}

pub spec fn Survey.can_add(self, name: Str) -> Bool {
  @interferers.count(listed => listed.origin is :reported) < 100
    and every listed in @interferers { listed.name != name }
}

pub spec fn Survey.has_report(self, name: Str) -> Bool {
  any listed in @interferers { listed.name == name and listed.origin is :reported }
}

pub spec fn Survey.is_with(self, before: Survey, report: Interferer) -> Bool {
  is_permutation(@interferers, before.interferers + [report])
}

pub spec fn Survey.is_without(self, before: Survey, name: Str) -> Bool {
  @interferers == before.interferers.filter(listed => listed.name != name)
}
