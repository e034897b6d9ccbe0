// How urgent a part of a plan is, for a handset that may have missed several editions of it.
import json { Json }

pub type Urgency = routine | high | critical
pub Urgency is Json

pub fn Urgency.or_higher(self, other: Urgency) -> Urgency {
  if Int(other) > Int(self) { other } else { self }
}

// When a manager published something, and how urgent they said it was.
pub data Notice { urgency: Urgency, at: Moment }

// `urgency` is the current edition's, and the times cover the earlier editions too.
pub data Timeline {
  first_at: Moment,
  urgency: Urgency = :routine,
  high_at: Moment? = none,
  critical_at: Moment? = none,
}

// Whether nothing of `earlier` is forgotten, except for a newer notice of the same urgency.
pub spec fn Timeline.continues(self, earlier: Timeline, now: Moment) -> Bool {
  @first_at == earlier.first_at
    and (@high_at == earlier.high_at or @high_at == now)
    and (@critical_at == earlier.critical_at or @critical_at == now)
}

// Publishing the same edition again can raise its urgency, and can't lower it.
pub fn timeline_after(previous: Timeline?, notice: Notice, is_same_edition: Bool) -> Timeline {
  var timeline = previous else Timeline { first_at: notice.at }
  timeline.urgency = if is_same_edition {
    timeline.urgency.or_higher(notice.urgency)
  } else {
    notice.urgency
  }

  match notice.urgency {
    :routine => {}
    :high => timeline.high_at = notice.at
    :critical => timeline.critical_at = notice.at
  }

  timeline
}

// A routine change mustn't hide a critical one from a handset that has seen neither.
pub fn Timeline.urgency_since(self, behind_since: Moment) -> Urgency {
  claim (result is :critical)
    == (@urgency is :critical or (@critical_at is some(at) and at >= behind_since))
  claim (result is :routine)
    == (@urgency is :routine
      and not (@critical_at is some(at) and at >= behind_since)
      and not (@high_at is some(at) and at >= behind_since))

  if @critical_at is some(at) and at >= behind_since { return :critical }
  if @high_at is some(at) and at >= behind_since { @urgency.or_higher(:high) } else { @urgency }
}
