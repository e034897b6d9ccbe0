// The two reports that an agent's short report may name, and what each of them stood for.
import ./handsets { Handset, Holdings, ReportNumber }

pub data Base { number: ReportNumber, holds: Holdings }

// What an agent's last accepted report stood for.
pub type LastHoldings =
  | acknowledged  // It's in their Handset, so it isn't saved twice.
  | piece(Holdings)
  | unclear  // Differing holdings were accepted under its number, or may have been.

// `named` is the report that the last one named.
pub data Trail { last_number: ReportNumber, last: LastHoldings, named: Base? }

// Returns none unless that report may be named.
pub fn Trail.holdings_of(self, number: Int, handset: Handset?) -> Holdings? {
  if number != @last_number {
    return if @named is some(base) and base.number == number { base.holds } else { none }
  }

  match @last {
    :acknowledged => handset?.holds
    :piece(holds) => holds
    :unclear => none
  }
}
