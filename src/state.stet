// The stored data, and the rules that every change to it has to follow.
import error
import server/saved_state { Tx }
import server/store
import ./access
import ./handsets { Handset }
import ./people { Person }
import ./plans { Plan }

const max_plans_in_district = 1_000
const max_languages_of_plan = 50

pub data PeopleIndexes { token_hash: store.Index<Text> }

pub PeopleIndexes is store.Indexes<Text, Person> {
  fn add_keys(edit self, _id: Text, person: Person) { @token_hash.add_unique(person.token_hash) }
}

pub type State {
  pub people: store.Table<Text, Person, store.InMemory, PeopleIndexes> = store.Table(),
  pub plans: store.Table<(Text, Text), Plan> = store.Table(),  // by district and name
  pub handsets: store.Table<Text, Handset> = store.Table(),    // by agent
}

pub State is store.Tables

pub const database = saved_state.Database<State>.new()

pub State is saved_state.Stored {
  // A token may be revoked while a request that used it is still running.
  fn check_caller(self, user: saved_state.AppUser, _now: Moment) {
    hash = user.key_hash else return
    if @people.get(user.id)?.token_hash != hash { fail error.new(401, code: "token_revoked") }
  }

  fn rules(before: State, after: State, edit tx: Tx) {
    State { people, plans, handsets } = after  // A new table won't compile until it's listed here.

    by_admin = people.all_changes(before.people, (_, _, _) => tx.role == access.admin_role)
    tx.guard_rule("only the admin changes people", by_admin)

    by_manager = plans.all_changes(before.plans, ((district, _), _, _) => {
      access.may(before, tx.user_id, district, :publish)
    })

    tx.guard_rule("only a district's managers change its plans", by_manager)

    own_report = handsets.all_changes(before.handsets, (agent, earlier, later) => match later {
      some(handset) =>
        agent == tx.user_id and handset.report_number >= (earlier?.report_number else 0)
      none => tx.role == access.admin_role
    })

    tx.guard_rule("a report is replaced only by the same agent's later one", own_report)

    within_quota = plans.all_changes(before.plans, ((district, _), _, plan) => {
      plans.count_under(district) <= max_plans_in_district
        and (plan?.translations.size else 0) <= max_languages_of_plan
    })

    tx.guard_rule(
      "a catalog stays within its quotas",
      within_quota,
      message: "A district can have 1,000 plans, and a plan 50 translations.",
    )
  }
}
