// What a handset reports, and what's kept of that.
import json { Json }
import time { Date }
import ./names { PlanName }
import ./offers { Holding }
import ./plans { Version }
import ./sales { DailyCount }

pub type ReportNumber = Int where it >= 0

// Terms, price, commission and translation. They go by position, since a report has to cross the
// same thin signal as its reply.
pub type HeldVersions = (Version?, Version?, Version?, Version?)

// Twice a district's quota, so that an agent who moves has room for both catalogs.
pub type HeldPlans = Map<PlanName, HeldVersions> where it.size <= 2_000, "has too many plans"

// `holds` is everything that the handset has stored, so it's also the acknowledgment.
pub data Report is Json {
  number: ReportNumber,
  max_bytes: Size,
  holds: HeldPlans,
  sales: Map<Date, Map<PlanName, DailyCount>> = Map(),
}

// An agent's latest report.
pub data Handset {
  report_number: ReportNumber,
  reported_at: Moment,
  max_bytes: Size,
  holds: Map<Text, Holding>,
}

pub spec fn Handset.matches(self, report: Report) -> Bool {
  @report_number == report.number
    and @max_bytes == report.max_bytes
    and every name, _ in @holds {
      any reported, _ in report.holds { reported == name }
    }
    and every name, versions in report.holds {
      @holds.get(name) is some(held)
        and (held.terms, held.price, held.commission, held.translation) == versions
    }
}

pub fn Handset.of(report: Report, now: Moment) -> Handset {
  claim result.matches(report) and result.reported_at == now

  var holds = Map<Text, Holding>()
  for name, (terms, price, commission, translation) in report.holds {
    holds[name] = Holding { terms, price, commission, translation }
  }

  Handset { report_number: report.number, reported_at: now, max_bytes: report.max_bytes, holds }
}
