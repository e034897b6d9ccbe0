// The route by which supervisors see what a district's agents can sell, and at what prices.
import json { Json }
import server/http { Request, SignedIn }
import server/verbs { Verbs }
import ./access
import ./names { District, PlanName }
import ./offers { Holding }
import ./paging { Page, PageRequest }
import ./people { Person }
import ./readiness { OutdatedPrice }
import ./state { database, State }

pub fn add_routes(edit router: http.Router<Text>) {
  // A filter may have to look at every plan on every handset in a district.
  router.with(
    http.Options { slow: :finish },
    group => group.read("GET /districts/:district/agents", list),
  )
}

data Filter is http.Query { can_sell: PlanName?, outdated: Bool? }

data AgentView {
  id: Text,
  name: Text,
  language: Text,
  reported_at: Moment?,
  can_sell: List<Text>,
  outdated_prices: List<OutdatedPrice>,
}

AgentView is Json { writes_null = true }

fn list(
  caller: SignedIn<Text>,
  request: Request,
  district: District,
  filter: Filter,
  wanted: PageRequest,
) -> Page<AgentView> {
  database.read(request, state => {
    access.permit(state, caller.id, district, :see_agents)
    agents = state.people.all_with_key(it => it.agent_district, district)
    page = agents.page(wanted.from, wanted.limit, (id, person) => view(state, id, person, filter))
    Page { items: page.items, next: page.next }
  })
}

// Returns none if the filter leaves this agent out.
fn view(state: State, id: Str, person: Person, filter: Filter) -> AgentView? {
  :agent(posting) = person.job else panic("only agents are in that index")
  handset = state.handsets.get(id)
  holds = handset?.holds else Map<Text, Holding>()
  if filter.can_sell is some(name)
      and not readiness.can_sell(state, posting, name, try holds.get(name)) {
    return none
  }

  outdated_prices =
    holds.filter_map((name, held) => readiness.outdated_price(state, posting, name, held))
  if filter.outdated is some(wants_outdated) and wants_outdated == outdated_prices.is_empty() {
    return none
  }

  sellable = holds.keys().filter(name => readiness.can_sell(state, posting, name, holds[name]))
  AgentView {
    id,
    name: person.name,
    language: posting.language,
    reported_at: handset?.reported_at,
    can_sell: sellable.sorted(),
    outdated_prices: outdated_prices.sorted_by(price => price.plan[..]),
  }
}
