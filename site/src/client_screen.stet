// One client, as their coach sees them.
import calls
import icons { Icon }
import locale
import router
import widgets/dialog
import widgets/menus
import widgets/tabs
import ../../src/client { Profile }
import ../../src/client_plan { Plan }
import ../../src/clients
import ../../src/holdings
import ../../src/plans
import ../../src/qualifications
import ../../src/times_away
import ./client_forms { HandOver, ProfileEditor }
import ./holdings_card { HoldingsCard }
import ./layout { Shell }
import ./parts { BackLink }
import ./place_alerts { ClashAlert, UnusedBookingAlert }
import ./prospects { Prospects }
import ./route_panel { RoutePanel }
import ./times_away_card { TimesAwayCard }
import ./wording

view ClientScreen(id: Text) at "/clients/{id}" in Shell {
  live profile = await Server.clients.profile(id)
  live goal = await Server.plans.goal(id)
  live held = await Server.holdings.list(id)
  live away = await Server.times_away.list(id)
  live choices = await Server.qualifications.choices()

  // Their name would stay in the browser's history if it were the title.
  <title>"A client's route"</title>
  <header>
    <hgroup>
      <BackLink to="/clients" label="Your clients"/>
      <h1>{@profile.name}</h1>
      <p>{@profile.background}</p>
    </hgroup>
    <div class="row unprinted"><Buttons id={id} profile={@profile}/></div>
  </header>
  <div class="client" class.undecided={@goal is not :planned(_)}>
    <div class="stack">
      if @goal is :planned(plan) {
        <PlanTabs id={id} plan={plan}/>
      } else {
        if @goal is :removed(places, due_results, clashes) {
          <div class="alert warning">
            "The occupation that you chose is no longer in the catalogue."
          </div>
          for place in places {
            <UnusedBookingAlert id={id} booking={place} due_results={due_results}/>
          }
          for clash in clashes { <ClashAlert clash={clash}/> }
        }
        <hgroup>
          <h2>"Choose an occupation"</h2>
          <p>"Record what they already hold first, and these figures will allow for it."</p>
        </hgroup>
        <Prospects id={id}/>
      }
    </div>
    <aside class="stack">
      <HoldingsCard id={id} held={@held} choices={@choices}/>
      <TimesAwayCard id={id} away={@away}/>
      <About profile={@profile}/>
    </aside>
  </div>
}

table Tab | label: Str {
  route   | "Route"
  compare | "Compare occupations"
}

view PlanTabs(id: Str, plan: Plan) {
  var selected = Tab.route

  <tabs.Tabs
    id="plan"
    class="unprinted"
    aria-label="Plan"
    items={Tab.all}
    selected={@selected}
    on.select={@selected = value}
  >
    view label(tab) { {tab.label} }
  </tabs.Tabs>
  <tabs.Panel id="plan" class="stack">
    match @selected {
      :route => <RoutePanel id={id} plan={plan}/>
      :compare => <Prospects id={id} on.choose={@selected = :route}/>
    }
  </tabs.Panel>
}

view About(profile: Profile) {
  <section class="card stack unprinted" id="about">
    <h2>"Details"</h2>
    <dl class="facts">
      <dt>"Budget"</dt><dd>{wording.money(profile.budget)}</dd>
      if profile.spent > 0 {
        <dt>"Spent so far"</dt><dd>{wording.money(profile.spent)}</dd>
      }
      if profile.free_from is some(day) { <dt>"Free from"</dt><dd>{locale.date(day)}</dd> }
      if profile.takes_one_at_a_time { <dt>"Courses"</dt><dd>"One at a time"</dd> }
      if not profile.contact.is_blank() { <dt>"Contact"</dt><dd>{profile.contact}</dd> }
    </dl>
    if not profile.notes.is_blank() { <p class="notes">{profile.notes}</p> }
  </section>
}

view Buttons(id: Str, profile: Profile) {
  live decision = calls.deciding_on(profile)
  var is_editing = false
  var is_handing_over = false

  action remove() {
    skip if running

    detail = "Their details and their route go too, and this can't be undone."
    if await dialog.confirm(
      "Delete {profile.name}?",
      detail,
      accept: "Delete",
      is_destructive: true,
    ) {
      await Server.clients.remove(id, @decision.seen)
      router.replace("/clients")
    }
  }

  <button class="ghost" on.click={Window.print()}><Icon name={icons.printer}/>"Print"</button>
  <button on.click={@is_editing = true}><Icon name={icons.pencil}/>"Edit details"</button>
  <menus.Menu aria-label="More" class="ghost icon">
    view label() { <Icon name={icons.ellipsis}/> }
    <menus.MenuItem on.click={@is_handing_over = true}>"Hand over to another coach"</menus.MenuItem>
    <menus.MenuItem on.click={remove()}>"Delete this client"</menus.MenuItem>
  </menus.Menu>
  if @is_handing_over {
    <HandOver id={id} name={profile.name} on.close={@is_handing_over = false}/>
  }
  if @is_editing {
    <ProfileEditor id={id} profile={profile} on.close={@is_editing = false}/>
  }
}
