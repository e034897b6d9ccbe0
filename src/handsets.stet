// What a handset reports, and what's kept of that.
import error
import json { Json }
import server/store
import ./names { PlanName }
import ./offers { Holding }
import ./plans { Version }
import ./sales_figures { SalesFigures }

pub type ReportNumber = Int where it >= 0

// Terms, price, commission and translation. They go by position, since a report has to cross the
// same thin signal as its reply.
pub type HeldVersions = (Version?, Version?, Version?, Version?)

// Twice a district's quota, so that an agent who moves has room for both catalogs.
pub const max_plans_held = 2_000

// A plan that's none is no longer held.
pub type ListedPlans = Map<PlanName, HeldVersions?>
  where it.size <= max_plans_held, "has too many plans"

// Everything that a handset has stored, by plan.
pub type Holdings = Map<Text, Holding>

// A full report's `holds` is everything that the handset has stored, so it's also the
// acknowledgment. A short report's is only what differs from report `since`. One with `more` is a
// piece, which the next report can name, but which acknowledges nothing.
pub data Report {
  number: ReportNumber,
  since: ReportNumber?,
  more: Bool = false,
  warnings: Bool = false,  // Older handsets don't know that line, so each report has to ask.
  max_bytes: Size,
  holds: ListedPlans?,
  sales: SalesFigures = SalesFigures(),
}

pub Report is Json { null_is_none = false }

pub spec fn Report.is_well_formed(self) -> Bool {
  (not @more or every _, totals in @sales.by_day { totals.size == 0 })
    and if @since is some(since) {
      since < @number
    } else {
      @holds is some(listed) and every _, versions in listed { versions is not none }
    }
}

// Fails with 400 unless the fields agree with each other.
pub fn Report.check(self) {
  claim succeeds == @is_well_formed()

  if @more and @sales.by_day.any((_, totals) => not totals.is_empty()) {
    fail bad_field("sales", "can't be sent with a piece")
  }

  if @since is some(since) {
    if since >= @number { fail bad_field("since", "must be below number") }
  } else {
    listed = @holds else fail bad_field("holds", "is needed")
    for name, versions in listed {
      if versions is none { fail bad_field("holds.{name}", "is null") }
    }
  }
}

fn bad_field(field: Str, reason: error.Sentence) -> error.Error {
  error.with_field(error.bad_request(reason), field)
}

// Whether `holds` is `base` with this report's changes. A full report's base is empty.
pub spec fn Report.stands_for(self, holds: Holdings, base: Holdings) -> Bool {
  every name: Text {
    match @holds?.get(name) {
      none => holds.get(name) == base.get(name)
      some(none) => not holds.has(name)
      some(some(versions)) => holds.get(name) is some(held)
        and (held.terms, held.price, held.commission, held.translation) == versions
    }
  }
}

pub fn Report.applied_to(self, base: Holdings) -> Holdings {
  claim @stands_for(result, base)
  claim result.size <= base.size + (@holds?.size else 0)

  listed = @holds else return base
  var holds = copy base
  for name, versions in listed {
    if versions is some((terms, price, commission, translation)) {
      holds[name] = Holding { terms, price, commission, translation }
    } else {
      holds.swap_remove(name)
    }
  }

  holds
}

// An agent's latest report that wasn't a piece. One that an earlier build saved has both sets
// empty.
pub data Handset {
  report_number: ReportNumber,
  reported_at: Moment,
  max_bytes: Size,
  holds: Holdings,
  not_yet_selling: Set<Text> = Set(),  // the plans in `holds` that weren't already being sold
  due_withdrawal: Set<Text> = Set(),   // as the report was saved
  has_old_token: Bool = false,         // Never true of one that acknowledged.stet hands out.
}

pub Handset is store.Row { not_yet_selling as "newly_held" }

// The plans in the next report that this one didn't leave its handset selling.
pub fn Handset.not_yet_selling_in(self, next: Holdings) -> List<Text> {
  next.keys().filter(name => {
    not (@holds.get(name) is some(held) and held.is_complete()) or @due_withdrawal.has(name)
  })
}
