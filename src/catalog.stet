// The routes by which managers publish a district's plans.
import error
import json { Json }
import server/http { Request, Response, SignedIn }
import server/saved_state { Tx }
import server/verbs { Verbs }
import ./access
import ./names { District, Language, PlanName }
import ./paging { Page, PageRequest }
import ./plans { Draft, Paise, Plan, Prose, Terms, Title, Version, Wording }
import ./state { database, State }
import ./urgency { Notice, Urgency }

pub fn add_routes(edit router: http.Router<Text>) {
  router.read("GET /districts/:district/plans", list)
  router.read("GET /districts/:district/plans/:plan", show)
  router.write("PUT /districts/:district/plans/:plan", publish)
  router.write("DELETE /districts/:district/plans/:plan", withdraw)
  router.write("PUT /districts/:district/plans/:plan/price", set_price)
  router.write("PUT /districts/:district/plans/:plan/commission", set_commission)
  router.write("PUT /districts/:district/plans/:plan/translations/:language", translate)
}

data PlanView is Json {
  plan: Text,
  terms_version: Version,
  terms: Terms,
  price_paise: Paise,
  commission_paise: Paise,
  translations: Map<Language, Wording>,
}

fn view(name: Str, plan: Plan) -> PlanView {
  var translations = Map<Language, Wording>()
  for language, translation in plan.translations { translations[language] = translation.value }
  PlanView {
    plan: name,
    terms_version: plan.terms.version,
    terms: plan.terms.value,
    price_paise: plan.price.value,
    commission_paise: plan.commission.value,
    translations,
  }
}

fn list(
  caller: SignedIn<Text>,
  request: Request,
  district: District,
  wanted: PageRequest,
) -> Page<PlanView> {
  database.read(request, state => {
    access.permit(state, caller.id, district, :see_catalog)
    rows = state.plans.all().under(district)
    page = rows.page(wanted.from, wanted.limit, ((_, name), plan) => view(name, plan))
    Page { items: page.items, next: page.next }
  })
}

fn show(caller: SignedIn<Text>, request: Request, district: District, plan: PlanName) -> PlanView {
  database.read(request, state => {
    access.permit(state, caller.id, district, :see_catalog)
    view(plan, error.found(state.plans.get((district, plan))))
  })
}

fn publish(
  caller: SignedIn<Text>,
  request: Request,
  district: District,
  plan: PlanName,
  draft: Draft,
) -> Response {
  database.write(request, caller, (state, tx) => {
    access.permit(state, tx.user_id, district, :publish)
    previous = state.plans.get((district, plan))
    status: u16 = if previous is none { 201 } else { 200 }
    published = plans.publish(previous, draft, tx.now)
    state.set_plan(district, plan, published, tx.now)
    http.json_of(status, view(plan, published))
  })
}

fn withdraw(
  caller: SignedIn<Text>,
  request: Request,
  district: District,
  plan: PlanName,
) -> Response {
  database.write(request, caller, (state, tx) => {
    access.permit(state, tx.user_id, district, :publish)
    _ = error.found(state.plans.get((district, plan)))
    state.set_plan(district, plan, none, tx.now)
    http.empty(204)
  })
}

// A part that's published alone names the terms that its author saw, since another manager may have
// replaced them in the meantime.
data AmountForm is Json { terms_version: Version, paise: Paise, urgency: Urgency = :routine }

data TranslationForm is Json {
  terms_version: Version,
  name: Title,
  description: Prose,
  urgency: Urgency = :routine,
}

fn amend(
  edit state: State,
  tx: Tx,
  district: Str,
  name: Str,
  terms: Version,
  change: fn(edit Plan),
) -> Response {
  access.permit(state, tx.user_id, district, :publish)
  var plan = error.found(state.plans.get((district, name)))
  if plan.terms.version != terms {
    fail error.conflict("The plan has other terms now.", code: "terms_changed")
  }

  change(edit plan)
  state.set_plan(district, name, plan, tx.now)
  http.json_of(200, view(name, plan))
}

fn set_price(
  caller: SignedIn<Text>,
  request: Request,
  district: District,
  plan: PlanName,
  form: AmountForm,
) -> Response {
  database.write(request, caller, (state, tx) => {
    notice = Notice { urgency: form.urgency, at: tx.now }
    amend(
      edit state,
      tx,
      district,
      plan,
      form.terms_version,
      it => it.set_price(form.paise, notice),
    )
  })
}

fn set_commission(
  caller: SignedIn<Text>,
  request: Request,
  district: District,
  plan: PlanName,
  form: AmountForm,
) -> Response {
  database.write(request, caller, (state, tx) => {
    notice = Notice { urgency: form.urgency, at: tx.now }
    amend(
      edit state,
      tx,
      district,
      plan,
      form.terms_version,
      it => it.set_commission(form.paise, notice),
    )
  })
}

fn translate(
  caller: SignedIn<Text>,
  request: Request,
  district: District,
  plan: PlanName,
  language: Language,
  form: TranslationForm,
) -> Response {
  wording = Wording { name: form.name, description: form.description }
  database.write(request, caller, (state, tx) => {
    notice = Notice { urgency: form.urgency, at: tx.now }
    amend(
      edit state,
      tx,
      district,
      plan,
      form.terms_version,
      it => it.translate(language, wording, notice),
    )
  })
}
