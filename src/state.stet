// The stored data, and the rules that every change to it has to follow.
import error
import server/saved_state { Tx }
import server/store
import ./access
import ./handsets { Handset, Holdings }
import ./listings { Listing }
import ./people { Person }
import ./plans { Part, Plan, Version }
import ./sales { Sales }
import ./trails { Trail }

const max_plans_in_district = 1_000
const max_languages_of_plan = 50

pub data PeopleIndexes { token_hash: store.Index<Text>, agent_district: store.Index<Text> }

pub PeopleIndexes is store.Indexes<Text, Person> {
  fn add_keys(edit self, _id: Text, person: Person) {
    @token_hash.add_unique(person.token_hash)
    if person.job is :agent(posting) { @agent_district.add(posting.district) }
  }
}

pub type State {
  pub people: store.Table<Text, Person, store.InMemory, PeopleIndexes> = store.Table(),
  pub readonly plans: store.Table<(Text, Text), Plan> = store.Table(),  // by district and name
  pub readonly parts: store.Table<(Text, Text, Version), Part> = store.Table(),  // of those plans
  pub readonly listings: store.Table<(Text, Text), Listing> = store.Table(),
  pub handsets: store.Table<Text, Handset> = store.Table(),  // by agent
  pub trails: store.Table<Text, Trail> = store.Table(),      // by agent
  pub sales: Sales = Sales(),
}

pub State is store.Tables

pub fn State.new() -> State { State {} }

pub const database = saved_state.Database<State>.new()

// Saves a plan, or with none withdraws it, and notes which parts came and went.
pub fn State.set_plan(edit self, district: Str, name: Str, take plan: Plan?, now: Moment) {
  claim identical(@plans.row((district, name)), plan)
  claim @plans.differs_only_at(old @plans, (district, name))
  claim @listings.differs_only_at(old @listings, (district, name))
  claim @listing(district, name)
    .follows((old self).listing(district, name), (old @plans).row((district, name)), plan)

  // Each of the plan's parts is recorded as current, and each that it no longer has as replaced
  // now. Nothing else is recorded.
  claim every version: Version {
    row = @parts.row((district, name, version))
    if plan is some(later) and later.uses(version) {
      row is some(part) and later.has_part(version, part) and part.replaced_at is none
    } else if (old @plans).row((district, name)) is some(earlier) and earlier.uses(version) {
      row is some(part)
        and earlier.has_part(version, part)
        and part.replaced_at == now
        and part.replaced_in == @listing(district, name).revision
    } else {
      row == (old @parts).row((district, name, version))
    }
  }

  claim every key: (Text, Text, Version) {
    (key.0 == district and key.1 == name) or @parts.row(key) == (old @parts).row(key)
  }

  claim if (old self).knows_its_parts() { @knows_its_parts() }

  previous = @plans.get((district, name))
  listing = @listing(district, name).next(previous, plan)
  @listings.put((district, name), listing)

  earlier = previous?.parts() else Map()
  later = plan?.parts() else Map()
  for version, part in earlier {
    invariant every each: Version {
      @parts.row((district, name, each))
        == if earlier.get(each) is some(gone) and not _rest.has(each) and not later.has(each) {
          some(Part { ..gone, replaced_at: now, replaced_in: listing.revision })
        } else {
          (old @parts).row((district, name, each))
        }
    }

    if not later.has(version) {
      @parts.put((district, name, version), Part {
        ..part,
        replaced_at: now,
        replaced_in: listing.revision,
      })
    }
  }

  spec marked = @parts

  // A part is compared whole, so that `State.rules` sees a new one that shares an old one's
  // version.
  for version, part in later {
    invariant every each: Version {
      @parts.row((district, name, each))
        == if later.has(each) and not _rest.has(each) {
          later.get(each)
        } else {
          marked.row((district, name, each))
        }
    }

    if @parts.get((district, name, version)) != part { @parts.put((district, name, version), part) }
  }

  match take plan {
    some(saved) => @plans.put((district, name), saved)
    none => @plans.remove((district, name))
  }
}

pub fn State.listing(self, district: Str, name: Str) -> Listing {
  @listings.get((district, name)) else Listing {}
}

pub fn State.offered_since(self, district: Str, name: Str, language: Str) -> Int {
  claim result == @listing(district, name).offered_since(language)

  // `get` would copy an entry for every language.
  @listings.read((district, name), it => it.offered_since(language))
    else Listing {}.offered_since(language)
}

pub fn State.part(self, district: Str, name: Str, version: Version?) -> Part? {
  @parts.get((district, name, try version))
}

// The number of the last report that was accepted under an agent's token. One that an earlier build
// saved left no trail.
pub fn State.last_report(self, agent: Str) -> Int? {
  acknowledged = @handsets.read(agent, it => if it.has_old_token {
    none
  } else {
    some(it.report_number)
  }) else none

  accepted = @trails.read(agent, it => it.last_number) else return acknowledged
  max(accepted, acknowledged else 0)
}

// What one of an agent's reports stood for, if their next may name it.
pub fn State.holdings_of(self, agent: Str, number: Int) -> Holdings? {
  try @trails.read(agent, trail => trail.holdings_of(number, @handsets.get(agent)))
}

// For a new token. Their last acknowledged report stays, since its handset still has those plans.
pub fn State.forget_numbers(edit self, agent: Str) {
  _ = @handsets.update(agent, handset => { handset.has_old_token = true })
  @trails.remove(agent)
}

pub fn State.forget_reports(edit self, agent: Str) {
  @handsets.remove(agent)
  @trails.remove(agent)
}

// Whether every part of every plan is recorded as what it is, and as current.
pub spec fn State.knows_its_parts(self) -> Bool {
  every key: (Text, Text, Version) {
    if @plans.row((key.0, key.1)) is some(plan) and plan.uses(key.2) {
      @parts.row(key) is some(part) and plan.has_part(key.2, part) and part.replaced_at is none
    }
  }
}

pub proof fn new_state_knows_its_parts() { claim State {}.knows_its_parts() }

pub State is saved_state.Stored {
  // A token may be revoked while a request that used it is still running.
  fn check_caller(self, user: saved_state.AppUser, _now: Moment) {
    hash = user.key_hash else return
    if @people.get(user.id)?.token_hash != hash { fail error.new(401, code: "token_revoked") }
  }

  fn rules(before: State, after: State, edit tx: Tx) {
    // A new table won't compile until it's listed here.
    State { people, plans, parts, listings: _, handsets, trails, sales } = after

    by_admin = people.all_changes(before.people, (_, _, _) => tx.role == access.admin_role)
    kept_by_admin = tx.keeps_rule("only the admin changes people", by_admin)
    proved require kept_by_admin

    by_manager = plans.all_changes(before.plans, ((district, _), _, _) => {
      access.may(before, tx.user_id, district, :publish)
    })

    kept_by_manager = tx.keeps_rule("only a district's managers change its plans", by_manager)
    proved require kept_by_manager

    same_meaning = parts.all_changes(before.parts, (_, earlier, later) => {
      recorded = earlier else return true
      later is some(part) and part.means_same_as(recorded)
    })

    none_shared = plans.all_changes(before.plans, (_, _, plan) => {
      plan?.has_version_for_each_part() else true
    })

    tx.guard_rule(
      "a version only ever has one meaning",
      same_meaning and none_shared,
      message: "A part has the same version as another. Change it slightly.",
    )

    if not tx.skips_proof {
      proved require if before.knows_its_parts() { after.knows_its_parts() }
    }

    own_report = handsets.all_changes(before.handsets, (agent, earlier, later) => match later {
      some(handset) if handset.has_old_token => tx.role == access.admin_role
        and earlier is some(last)
        and handset == Handset { ..last, has_old_token: true }
      some(handset) =>
        agent == tx.user_id and handset.report_number >= (before.last_report(agent) else 0)
      none => tx.role == access.admin_role
    })

    own_trail = trails.all_changes(before.trails, (agent, _, later) => match later {
      some(trail) => agent == tx.user_id and trail.last_number >= (before.last_report(agent) else 0)
      none => tx.role == access.admin_role
    })

    kept_own_report = tx.keeps_rule(
      "a report is replaced only by the same agent's later one",
      own_report and own_trail,
    )
    proved require kept_own_report

    still_shown = handsets.all_changes(before.handsets, (agent, earlier, later) => {
      last = earlier else return true
      kept = later else return not people.has(agent)
      agent == tx.user_id or (kept.holds == last.holds and kept.reported_at == last.reported_at)
    })

    kept_still_shown =
      tx.keeps_rule("what an agent acknowledged lasts until they report or leave", still_shown)
    proved require kept_still_shown

    forgotten = people.all_changes(before.people, (id, earlier, later) => {
      earlier is none
        or later?.token_hash == earlier?.token_hash
        or (not trails.has(id) and (handsets.read(id, it => it.has_old_token) else true))
    })

    kept_forgotten =
      tx.keeps_rule("a report can't be named or sold by once its token is gone", forgotten)
    proved require kept_forgotten

    posted_in: Text? = if people.get(tx.user_id)?.job is some(:agent(posting)) {
      posting.district
    } else {
      none
    }

    counted_once = sales.keeps_agents_totals(before.sales, tx.now, agent => people.has(agent))
      and sales.counts_only_rises(before.sales, tx.now, tx.user_id, posted_in)

    kept_counted_once = tx.keeps_rule("a sale never counts twice", counted_once)
    proved require kept_counted_once

    within_quota = plans.all_changes(before.plans, ((district, _), _, plan) => {
      plans.count_under(district) <= max_plans_in_district
        and (plan?.translations.size else 0) <= max_languages_of_plan
    })

    tx.guard_rule(
      "a catalog stays within its quotas",
      within_quota,
      message: "A district can have 1,000 plans, and a plan 50 translations.",
    )
  }
}
