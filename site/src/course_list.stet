// A route's courses in words, with their dates and fees.
import locale
import ../../src/itinerary { Itinerary, Leg }
import ./wording

// `controls` is drawn beside each course.
pub view CourseList(route: Itinerary, controls: view(Leg)) {
  <div>
    <ol class="courses">
      for i, leg in route.legs {
        <li class="kind-{leg.kind.name}">
          <span class="step-number">{i + 1}</span>
          <div class="titled">
            <a href="/qualifications/{leg.id}">{leg.name}</a>
            <p class="when" class.warning={leg.session is none}>{timing(leg, route.legs)}</p>
            if explanation(leg) is some(text) { <p class="delay">{text}</p> }
            <small>{particulars(leg, route.legs)}</small>
          </div>
          <div class="controls">controls(leg)</div>
          <span class="fee">{wording.money(leg.fee)}</span>
        </li>
      }
    </ol>
    <p class="total">
      <span>"Total fees"</span><span class="fee">{wording.money(route.fees)}</span>
    </p>
    if route.may_not_be_quickest {
      <p class="alert caveat">
        "This may not be the quickest route. With more than seven courses to book that can't be taken together, not every order is tried."
      </p>
    }
  </div>
}

// Says when the course runs, or else why it has no date.
fn timing(leg: Leg, legs: [Leg]) -> Text {
  if leg.session is some(session) { return wording.dates(session) }
  if leg.delay is not none { return "No listed start date is free of clashes" }

  undated = leg.after.filter(i => legs[i].session is none).map(i => legs[i].name)
  if undated.is_empty() {
    "No listed start date is late enough"
  } else {
    "Waiting for a date for {locale.list(undated)}"
  }
}

fn explanation(leg: Leg) -> Text? {
  delay = try leg.delay
  (day, obstacles) = (locale.date(delay.from), wording.obstacles(delay.obstacles))
  if leg.session is none { return "Can't start on {day} because of {obstacles}" }
  "Put off from {day} by {obstacles}"
}

fn particulars(leg: Leg, legs: [Leg]) -> Text {
  var parts: List<Text> = [wording.length(leg.length)]
  if leg.pace is :full_time { parts.push("full-time") }
  if not leg.provider.is_blank() { parts.push(leg.provider) }
  if not leg.after.is_empty() {
    parts.push("after {locale.list(leg.after.map(i => legs[i].name))}")
  }

  parts.join(" · ")
}
