// The stored data, and the rules that every change to it has to follow.
import error
import server/saved_state { Tx }
import server/store
import ./access
import ./handsets { Handset, Holdings, Report, ReportNumber }
import ./listings { Listing }
import ./people { Person }
import ./plans { Part, Plan, Version }
import ./sales { Sales }

part acknowledged, state_rules, trails

pub data PeopleIndexes { token_hash: store.Index<Text>, agent_district: store.Index<Text> }

pub PeopleIndexes is store.Indexes<Text, Person> {
  fn add_keys(edit self, _id: Text, person: Person) {
    @token_hash.add_unique(person.token_hash)
    if person.job is :agent(posting) { @agent_district.add(posting.district) }
  }
}

pub type State {
  pub people: store.Table<Text, Person, store.InMemory, PeopleIndexes> = store.Table(),
  pub readonly plans: store.Table<(Text, Text), Plan> = store.Table(),  // by district and name
  pub readonly parts: store.Table<(Text, Text, Version), Part> = store.Table(),  // of those plans
  pub readonly listings: store.Table<(Text, Text), Listing> = store.Table(),
  handsets: store.Table<Text, Handset> = store.Table(),  // by agent
  trails: store.Table<Text, Trail> = store.Table(),      // by agent
  pub sales: Sales = Sales(),
}

pub State is store.Tables

pub fn State.new() -> State { State {} }

pub const database = saved_state.Database<State>.new()

// Saves a plan, or with none withdraws it, and notes which parts came and went.
pub fn State.set_plan(edit self, district: Str, name: Str, take plan: Plan?, now: Moment) {
  claim identical(@plans.row((district, name)), plan)
  claim @plans.differs_only_at(old @plans, (district, name))
  claim @listings.differs_only_at(old @listings, (district, name))
  claim @listing(district, name)
    .follows((old self).listing(district, name), (old @plans).row((district, name)), plan)

  // Each of the plan's parts is recorded as current, and each that it no longer has as replaced
  // now. Nothing else is recorded.
  claim every version: Version {
    row = @parts.row((district, name, version))
    if plan is some(later) and later.uses(version) {
      row is some(part) and later.has_part(version, part) and part.replaced_at is none
    } else if (old @plans).row((district, name)) is some(earlier) and earlier.uses(version) {
      row is some(part)
        and earlier.has_part(version, part)
        and part.replaced_at == now
        and part.replaced_in == @listing(district, name).revision
    } else {
      row == (old @parts).row((district, name, version))
    }
  }

  claim every key: (Text, Text, Version) {
    (key.0 == district and key.1 == name) or @parts.row(key) == (old @parts).row(key)
  }

  claim if (old self).knows_its_parts() { @knows_its_parts() }

  previous = @plans.get((district, name))
  listing = @listing(district, name).next(previous, plan)
  @listings.put((district, name), listing)

  earlier = previous?.parts() else Map()
  later = plan?.parts() else Map()
  for version, part in earlier {
    invariant every each: Version {
      @parts.row((district, name, each))
        == if earlier.get(each) is some(gone) and not _rest.has(each) and not later.has(each) {
          some(Part { ..gone, replaced_at: now, replaced_in: listing.revision })
        } else {
          (old @parts).row((district, name, each))
        }
    }

    if not later.has(version) {
      @parts.put((district, name, version), Part {
        ..part,
        replaced_at: now,
        replaced_in: listing.revision,
      })
    }
  }

  spec marked = @parts

  // A part is compared whole, so that `State.rules` sees a new one that shares an old one's
  // version.
  for version, part in later {
    invariant every each: Version {
      @parts.row((district, name, each))
        == if later.has(each) and not _rest.has(each) {
          later.get(each)
        } else {
          marked.row((district, name, each))
        }
    }

    if @parts.get((district, name, version)) != part { @parts.put((district, name, version), part) }
  }

  match take plan {
    some(saved) => @plans.put((district, name), saved)
    none => @plans.remove((district, name))
  }
}

pub fn State.listing(self, district: Str, name: Str) -> Listing {
  @listings.get((district, name)) else Listing {}
}

pub fn State.offered_since(self, district: Str, name: Str, language: Str) -> Int {
  claim result == @listing(district, name).offered_since(language)

  // `get` would copy an entry for every language.
  @listings.read((district, name), it => it.offered_since(language))
    else Listing {}.offered_since(language)
}

pub fn State.part(self, district: Str, name: Str, version: Version?) -> Part? {
  @parts.get((district, name, try version))
}

// Whether every part of every plan is recorded as what it is, and as current.
pub spec fn State.knows_its_parts(self) -> Bool {
  every key: (Text, Text, Version) {
    if @plans.row((key.0, key.1)) is some(plan) and plan.uses(key.2) {
      @parts.row(key) is some(part) and plan.has_part(key.2, part) and part.replaced_at is none
    }
  }
}

pub proof fn new_state_knows_its_parts() { claim State {}.knows_its_parts() }

pub State is saved_state.Stored {
  // A token may be revoked while a request that used it is still running.
  fn check_caller(self, user: saved_state.AppUser, _now: Moment) {
    hash = user.key_hash else return
    if @people.get(user.id)?.token_hash != hash { fail error.new(401, code: "token_revoked") }
  }

  fn rules(before: State, after: State, edit tx: Tx) {
    // A new table won't compile until it's listed here.
    State { people: _, plans: _, parts: _, listings: _, handsets: _, trails: _, sales: _ } = after

    by_admin =
      tx.keeps_rule("only the admin changes people", only_admin_changes_people(before, after, tx))
    proved require by_admin

    by_manager = tx.keeps_rule(
      "only a district's managers change its plans",
      only_managers_change_plans(before, after, tx),
    )
    proved require by_manager

    tx.guard_rule(
      "a version only ever has one meaning",
      versions_keep_one_meaning(before, after),
      message: "A part has the same version as another. Change it slightly.",
    )

    if not tx.skips_proof {
      proved require if before.knows_its_parts() { after.knows_its_parts() }
    }

    own_report = tx.keeps_rule(
      "a report is replaced only by the same agent's later one",
      only_own_later_report_replaces(before, after, tx),
    )
    proved require own_report

    still_shown = tx.keeps_rule(
      "what an agent acknowledged lasts until they report or leave",
      acknowledged_holdings_last(before, after, tx),
    )
    proved require still_shown

    forgotten = tx.keeps_rule(
      "a report can't be named or sold by once its token is gone",
      reports_end_with_their_token(before, after),
    )
    proved require forgotten

    counted_once = tx.keeps_rule("a sale never counts twice", sales_count_once(before, after, tx))
    proved require counted_once

    tx.guard_rule(
      "a catalog stays within its quotas",
      catalogs_keep_quotas(before, after),
      message: "A district can have 1,000 plans, and a plan 50 translations.",
    )
  }
}
