// The route by which supervisors see what a district's agents can sell, and what's outdated.
import json { Json }
import server/http { Request, SignedIn }
import server/verbs { Verbs }
import ./access
import ./handsets { Holdings }
import ./names { District, PlanName }
import ./offers { Holding }
import ./paging { Page, PageRequest }
import ./people { Person, Posting }
import ./readiness { OutdatedPrice }
import ./state { database, State }

pub fn add_routes(edit router: http.Router<Text>) {
  // A filter may have to look at every plan on every handset in a district.
  router.with(
    http.Options { slow: :finish },
    group => group.read("GET /districts/:district/agents", list),
  )
}

data Filter is http.Query { can_sell: PlanName?, outdated: Bool? }

data AgentView {
  id: Text,
  name: Text,
  language: Text,
  reported_at: Moment?,
  can_sell: List<Text>,
  outdated_prices: List<OutdatedPrice>,
  outdated_terms: List<Text>,
}

AgentView is Json { writes_null = true }

fn list(
  caller: SignedIn<Text>,
  request: Request,
  district: District,
  filter: Filter,
  wanted: PageRequest,
) -> Page<AgentView> {
  claim if succeeds {
    any agents_page(_, viewer, asked, given, _) returned page {
      viewer == caller.id and asked == district and given == filter and identical(page, result)
    }
  }

  database.read(request, state => agents_page(state, caller.id, district, filter, wanted))
}

fn agents_page(
  state: State,
  viewer: Str,
  district: Str,
  filter: Filter,
  wanted: PageRequest,
) -> Page<AgentView> {
  claim succeeds == access.supervises(state, viewer, district)
  claim if succeeds {
    every shown in result.items {
      state.people.row(shown.id)?.job is some(:agent(posting))
        and posting.district == district
        and state.people.row(shown.id)?.name == shown.name
        and filter.admits(state, shown.id, posting)
        and shown.is_true(state, posting)
    }
  }

  access.permit(state, viewer, district, :see_agents)
  agents = state.people.all_with_key(it => it.agent_district, district)
  page = agents.page(wanted.from, wanted.limit, (id, person) => view(state, id, person, filter))
  prove every shown in page.items {
    any id: Text {
      state.people.rows_with(it => it.agent_district, district).get(id) is some(person)
        and view(state, id, person, filter) == shown
    }
  }

  prove every shown in page.items {
    state.people.row(shown.id)?.job is some(:agent(posting)) and posting.district == district
  }

  Page { items: page.items, next: page.next }
}

spec fn held_by(state: State, agent_id: Str, name: Str) -> Holding? {
  (try state.handset_of_any_token(agent_id)).holds.get(name)
}

spec fn sells(state: State, agent_id: Str, posting: Posting, name: Str) -> Bool {
  state.handset_of_present_token(agent_id) is some(handset)
    and handset.holds.get(name) is some(held)
    and readiness.can_sell(state, posting, name, held)
}

spec fn carries_outdated_price(state: State, agent_id: Str, posting: Posting, name: Str) -> Bool {
  held_by(state, agent_id, name) is some(held) and readiness.is_outdated(state, posting, name, held)
}

spec fn carries_outdated_terms(state: State, agent_id: Str, posting: Posting, name: Str) -> Bool {
  held_by(state, agent_id, name) is some(held)
    and readiness.has_outdated_terms(state, posting, name, held)
}

// Whether it lists all that the agent can sell and all their outdated prices and terms, and nothing
// else.
spec fn AgentView.is_true(self, state: State, posting: Posting) -> Bool {
  opaque
  @language == posting.language
    and @reported_at == state.handset_of_any_token(@id)?.reported_at
    and every name: Text { @can_sell.has(name) == sells(state, @id, posting, name) }
    and every name: Text {
      @outdated_terms.has(name) == carries_outdated_terms(state, @id, posting, name)
    }
    and every name: Text {
      if carries_outdated_price(state, @id, posting, name) {
        any price in @outdated_prices { price.plan == name }
      }
    }
    and every price in @outdated_prices {
      held_by(state, @id, price.plan) is some(held) and price.is_true_of(state, posting, held)
    }
}

spec fn Filter.admits(self, state: State, agent_id: Str, posting: Posting) -> Bool {
  (if @can_sell is some(name) { sells(state, agent_id, posting, name) } else { true })
    and (@outdated is none
      or @outdated == any name: Text {
        carries_outdated_price(state, agent_id, posting, name)
          or carries_outdated_terms(state, agent_id, posting, name)
      })
}

// Returns none if the filter leaves this agent out.
fn view(state: State, id: Str, person: Person, filter: Filter) -> AgentView? {
  claim person.job is :agent(posting) and (result is not none) == filter.admits(state, id, posting)
  claim if result is some(shown) and person.job is :agent(posting) {
    shown.id == id and shown.name == person.name and shown.is_true(state, posting)
  }

  :agent(posting) = person.job else panic("only agents are in that index")
  carried = state.carried_by(id)
  to_sell_by = carried.holds_to_sell_by()
  if filter.can_sell is some(name)
      and not readiness.can_sell(state, posting, name, try to_sell_by.get(name)) {
    return none
  }

  outdated_prices = outdated_prices_in(state, posting, carried.holds)
  outdated_terms = outdated_terms_in(state, posting, carried.holds)
  prove if outdated_prices.first() is some(price) {
    carries_outdated_price(state, id, posting, price.plan)
  }

  is_up_to_date = outdated_prices.is_empty() and outdated_terms.is_empty()
  if filter.outdated is some(wants_outdated) and wants_outdated == is_up_to_date { return none }

  AgentView {
    id,
    name: person.name,
    language: posting.language,
    reported_at: carried.reported_at,
    can_sell: sellable_plans(state, posting, to_sell_by),
    outdated_prices,
    outdated_terms,
  }
}

fn sellable_plans(state: State, posting: Posting, holds: Holdings) -> List<Text> {
  claim every name in result {
    holds.get(name) is some(held) and readiness.can_sell(state, posting, name, held)
  }

  claim every name, held in holds {
    result.has(name) or not readiness.can_sell(state, posting, name, held)
  }

  holds.keys().filter(name => readiness.can_sell(state, posting, name, holds[name])).sorted()
}

fn outdated_prices_in(state: State, posting: Posting, holds: Holdings) -> List<OutdatedPrice> {
  claim every price in result {
    holds.get(price.plan) is some(held) and price.is_true_of(state, posting, held)
  }

  claim every name, held in holds {
    if readiness.is_outdated(state, posting, name, held) {
      any price in result { price.plan == name }
    }
  }

  holds
    .filter_map((name, held) => readiness.outdated_price(state, posting, name, held))
    .sorted_by(price => price.plan[..])
}

fn outdated_terms_in(state: State, posting: Posting, holds: Holdings) -> List<Text> {
  claim every name in result {
    holds.get(name) is some(held) and readiness.has_outdated_terms(state, posting, name, held)
  }

  claim every name, held in holds {
    result.has(name) or not readiness.has_outdated_terms(state, posting, name, held)
  }

  holds
    .filter_map((name, held) => {
      if readiness.has_outdated_terms(state, posting, name, held) { copy name } else { none }
    })
    .sorted()
}

// Nothing calls this. It proves that whoever doesn't supervise a district gets the same answer
// whatever is stored, so that a refusal gives nothing away.
pub fn refusal_tells_nothing(
  state: State,
  other_state: State,
  viewer: Str,
  district: Str,
  filter: Filter,
  wanted: PageRequest,
) -> ProofOnly<Bool> fails nothing {
  claim result

  if access.may(state, viewer, district, :see_agents)
      or access.may(other_state, viewer, district, :see_agents) {
    return proof_only(true)
  }

  one = outcome(() => agents_page(state, viewer, district, filter, wanted))
  other = outcome(() => agents_page(other_state, viewer, district, filter, wanted))
  proof_only(identical(one, other))
}

type Outcome<T, E> = replied(T) | refused(E)

fn outcome<T, E>(f: fn() -> T fails E) -> Outcome<T, E> {
  :replied(f() catch failure { return :refused(failure) })
}
