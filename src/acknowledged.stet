// Each agent's last acknowledged report. Once their token is replaced, nothing is sold by it, made
// late by it or built on it. But the old handset still has those plans, so a supervisor goes on
// seeing which are outdated. The table is private, so that a reader can't forget the difference.
part of state

// Calls `f` on the report, unless there's none under the agent's present token.
pub fn State.read_handset<R: Owned>(self, agent_id: Str, f: fn(Handset) -> R) -> R? {
  try @handsets.read(agent_id, it => if it.has_old_token { none } else { some(f(it)) })
}

// What an agent last acknowledged under any token, for their supervisor's page.
pub type Carried {
  pub readonly reported_at: Moment? = none,
  pub readonly holds: Holdings = Map(),  // only for finding what's outdated
  has_old_token: Bool = false,
}

const nothing_held: Holdings = Map()

pub fn Carried.holds_to_sell_by(self) -> read Holdings {
  if @has_old_token { nothing_held } else { @holds }
}

pub fn State.carried_by(self, agent_id: Str) -> Carried {
  handset = @handsets.get(agent_id) else return Carried {}
  Handset { reported_at, holds, has_old_token, .. } = take handset
  Carried { reported_at, holds, has_old_token }
}

pub fn State.acknowledge(edit self, agent_id: Str, take handset: Handset) {
  @handsets.put(agent_id, handset)
}

// Their report numbers start afresh.
pub fn State.note_new_token(edit self, agent_id: Str) {
  _ = @handsets.update(agent_id, handset => { handset.has_old_token = true })
  @trails.remove(agent_id)
}

pub fn State.note_dismissal(edit self, agent_id: Str) {
  @handsets.remove(agent_id)
  @trails.remove(agent_id)
}

// The rest is how other modules' claims read the table.

pub spec fn State.handset_of_any_token(self, agent_id: Str) -> Handset? { @handsets.row(agent_id) }

pub spec fn State.handset_of_present_token(self, agent_id: Str) -> Handset? {
  handset = try @handsets.row(agent_id)
  if handset.has_old_token { none } else { handset }
}

pub spec fn State.has_same_handsets(self, other: State) -> Bool {
  identical(@handsets, other.handsets)
}
