// A client's route to their chosen occupation.
import icons { Icon }
import locale
import ../../src/client_plan { Plan, Requirement }
import ../../src/itinerary { Itinerary }
import ./booking_controls { BookingControls }
import ./course_list { CourseList }
import ./parts { BudgetBadge, Figure }
import ./place_alerts { ClashAlert, DoubtfulPlaceAlert, UnusedBookingAlert }
import ./timeline { Timeline }
import ./wording

pub view RoutePanel(id: Str, plan: Plan) {
  for booking in plan.unused_bookings {
    <UnusedBookingAlert
      id={id}
      booking={booking}
      due_results={plan.due_results}
      may_not_be_quickest={plan.route.may_not_be_quickest}
    />
  }
  for leg in plan.route.legs if leg.is_in_doubt { <DoubtfulPlaceAlert id={id} leg={leg}/> }
  for clash in plan.clashes { <ClashAlert clash={clash}/> }
  <div class="card stack summary">
    <h2>"Route to " <a href="/occupations/{plan.occupation.id}">{plan.occupation.name}</a></h2>
    if plan.route.legs.is_empty() {
      <p class="alert success">
        <Icon name={icons.party_popper}/>"Qualified now. No courses are needed."
      </p>
    }
    if not plan.route.legs.is_empty() or plan.other_fees > 0 { <Figures plan={plan}/> }
    <ul class="requirements" aria-label="What the job requires">
      for requirement in plan.requirements { <RequirementRow requirement={requirement}/> }
    </ul>
  </div>
  if not plan.route.legs.is_empty() {
    <section class="card stack" aria-label="Courses">
      <Timeline route={plan.route}/>
      <CourseList route={plan.route}>
        view controls(leg) {
          <BookingControls id={id} leg={leg} due_results={plan.due_results}/>
        }
      </CourseList>
    </section>
  }
}

view Figures(plan: Plan) {
  route = plan.route

  <dl class="stats">
    if not route.legs.is_empty() { <FinishFigure route={route}/> }
    <Figure label="Fees" value={wording.money(route.fees)}>
      <dd><BudgetBadge left={plan.budget_left}/></dd>
    </Figure>
    if plan.other_fees > 0 {
      <Figure label="Other booked places" value={wording.money(plan.other_fees)}/>
    }
    <Figure
      label={if plan.spent == 0 { "Budget" } else { "Left of {wording.money(plan.budget)}" }}
      value={wording.money(plan.budget - plan.spent)}
    >
      if plan.budget_left >= 0 {
        <dd class="success">"The fees fit"</dd>
      } else {
        <dd class="danger">"The fees don't fit"</dd>
      }
    </Figure>
  </dl>
}

view FinishFigure(route: Itinerary) {
  <Figure label="Finishes" value={route.end.map(day => locale.date(day)) else "No date yet"}>
    if route.end is none {
      if route.may_not_be_quickest { <dd class="warning">{wording.caveat}</dd> }
      <dd class="warning">"Ask your researcher for later dates"</dd>
    } else {
      <dd>"after {route.legs.size.with_noun("course", "courses")}"</dd>
    }
  </Figure>
}

view RequirementRow(requirement: Requirement) {
  is_met = requirement.cover is not :missing

  <li class.met={is_met}>
    <Icon name={if is_met { icons.circle_check } else { icons.circle_dashed }}/>
    <div class="titled">
      <span>{requirement.name}</span>
      <small>
        match requirement.cover {
          :held => "Held"
          :equivalent(name) => "Met by {name}"
          :missing => "Still needed"
        }
      </small>
    </div>
  </li>
}
