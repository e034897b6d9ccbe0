// Which of an agent's reports are late, and which two their next short report may name. Those are
// the last that was accepted, and the one that it named.
part of state

pub data Base { number: ReportNumber, holds: Holdings }

// What an agent's last accepted report stood for.
pub type LastHoldings =
  | acknowledged  // It's in their Handset, so it isn't saved twice.
  | piece(Holdings)
  | unclear  // Differing holdings were accepted under its number, or may have been.

// `named` is the report that the last one named.
pub data Trail { last_number: ReportNumber, last: LastHoldings, named: Base? }

// The number of the last report that was accepted under an agent's token. One that an earlier build
// saved left no trail.
pub fn State.last_report(self, agent_id: Str) -> Int? {
  claim (result is none)
    == (@trails.row(agent_id) is none and @handset_of_present_token(agent_id) is none)

  acknowledged = @read_handset(agent_id, it => it.report_number)
  accepted = @trails.read(agent_id, it => it.last_number) else return acknowledged
  max(accepted, acknowledged else 0)
}

// What one of an agent's reports stood for, if their next may name it.
pub fn State.holdings_of(self, agent_id: Str, number: Int) -> Holdings? {
  try @trails.read(agent_id, trail => {
    if number != trail.last_number {
      return if trail.named is some(base) and base.number == number { base.holds } else { none }
    }

    match trail.last {
      :acknowledged => @read_handset(agent_id, it => copy it.holds)
      :piece(holds) => holds
      :unclear => none
    }
  })
}

// Makes this the agent's last accepted report, and returns all the holdings that it stands for.
// Unless it's a piece, the caller has to save those with `acknowledge`.
pub fn State.accept(edit self, agent_id: Str, report: Report) -> Holdings {
  latest = @last_report(agent_id)
  if latest is some(number) and report.number < number {
    fail error.conflict("Report {number} has already arrived.", code: "late_report")
  }

  named: Base? = if report.since is some(number) { @base_for(agent_id, number) } else { none }
  holds = report.applied_to(named?.holds else Map())
  if holds.size > handsets.max_plans_held {
    fail error.bad_request("A handset can hold 2,000 plans.")
  }

  is_unclear = latest == report.number and @holdings_of(agent_id, report.number) != holds
  last: LastHoldings = if is_unclear {
    :unclear
  } else if report.more {
    :piece(holds)
  } else {
    :acknowledged
  }

  @trails.put(agent_id, Trail { last_number: report.number, last, named })
  holds
}

fn State.base_for(self, agent_id: Str, number: ReportNumber) -> Base {
  holds = @holdings_of(agent_id, number)
    else fail error.conflict("Report {number} can't be named.", code: "full_report_needed")
  Base { number, holds }
}

// The rest is README.md's rule, for the claims of `reports.save`.

// The holdings that a report's list is applied to, unless it names a report that it may not.
pub spec fn State.base_of(self, agent_id: Str, report: Report) -> Holdings? {
  if report.since is some(since) { @holdings_of(agent_id, since) } else { some(Map()) }
}

// A report is refused only if it's late, names what it may not, or stands for too much.
pub spec fn State.can_accept(self, agent_id: Str, report: Report) -> Bool {
  report.number >= (@last_report(agent_id) else 0)
    and @base_of(agent_id, report) is some(base)
    and (report.since is none or report.applied_to(base).size <= 2_000)
}

// The next report may name this one, unless its number has had other holdings, or the one that this
// one named, in case the reply is lost. It may name no other.
pub spec fn State.has_accepted(self, before: State, agent_id: Str, report: Report) -> Bool {
  base = before.base_of(agent_id, report) else return false
  holds = report.applied_to(base)
  is_clear = before.last_report(agent_id) != report.number
    or before.holdings_of(agent_id, report.number) == holds

  @last_report(agent_id) == report.number
    and @holdings_of(agent_id, report.number) == (if is_clear { some(holds) } else { none })
    and every number: Int {
      number == report.number
        or @holdings_of(agent_id, number) == if report.since == number { some(base) } else { none }
    }
}

// A number that's been used never comes to stand for other holdings.
pub spec fn State.keeps_used_numbers(self, before: State, agent_id: Str) -> Bool {
  every number: Int {
    if before.last_report(agent_id) is some(used)
        and number <= used
        and @holdings_of(agent_id, number) is some(holds) {
      before.holdings_of(agent_id, number) == holds
    }
  }
}
