// Draws a route's courses against the calendar, with a line from each to those that wait for it.
import locale
import ../../src/catalogue { Session }
import ../../src/itinerary { Itinerary, Leg }
import ./axis { Axis }
import ./wording

pub view Timeline(route: Itinerary) {
  live days =
    route.legs.filter_map(leg => leg.session).flat_map(it => [it.start, it.end]) + [route.today]
  live scale = Axis.covering(@days.min() else route.today, @days.max() else route.today)
  live away = route.away.filter(it => @scale.meets(it.start, it.end))

  <div class="timeline" role="img" aria-label="A timeline of the courses that are listed below">
    <div class="calendar">
      for i, days in @away key i { <Shading days={days} scale={@scale}/> }
      <Months scale={@scale}/>
      <div class="today" style.left="{rounded(@scale.before(route.today))}%">
        <span>"Today"</span>
      </div>
    </div>
    for i, leg in route.legs {
      <div class="lane kind-{leg.kind.name}">
        <div class="name"><span class="step-number">{i + 1}</span><span>{leg.name}</span></div>
        <div class="track">
          <Connectors legs={route.legs} position={i} scale={@scale}/>
          <Bar leg={leg} scale={@scale} may_not_be_quickest={route.may_not_be_quickest}/>
        </div>
      </div>
    }
  </div>
  if not @away.is_empty() { <p class="legend">"Time away"</p> }
}

// Time away may run off either end of the axis, which only has to cover the courses.
view Shading(days: Session, scale: Axis) {
  (left, right) = (max(0.0, scale.before(days.start)), min(100.0, scale.after(days.end)))

  <div class="away" style.left="{rounded(left)}%" style.width="{rounded(right - left)}%"></div>
}

view Months(scale: Axis) {
  ticks = scale.ticks()

  for i, tick in ticks key i {
    <div class="month" style.left="{rounded(scale.before(tick))}%">
      <span>
        <small>
          if i == 0 or ticks[i - 1].year != tick.year { "{tick.year}" }
        </small>
        {locale.date(tick, :short_month)}
      </span>
    </div>
  }
}

view Bar(leg: Leg, scale: Axis, may_not_be_quickest: Bool) {
  if leg.session is some(session) {
    <div
      class="bar"
      data-tip="{leg.name}: {wording.dates(session)}"
      style.left="{rounded(scale.before(session.start))}%"
      style.width="{rounded(scale.after(session.end) - scale.before(session.start))}%"
    ></div>
  } else {
    <div class="undated">{wording.with_caveat("No date yet", may_not_be_quickest)}</div>
  }
}

// Each line drops from the end of a prerequisite's bar, and turns to meet the start of this leg's.
view Connectors(legs: [Leg], position: Int, scale: Axis) {
  leg = legs.get(position) else return
  session = leg.session else return

  for above in leg.after {
    earlier = legs[above].session else continue
    <div
      class="connector"
      style.left="{rounded(scale.after(earlier.end))}%"
      style.width="{rounded(scale.before(session.start) - scale.after(earlier.end))}%"
      style.height="{(position - above) * 100}%"
    ></div>
  }
}

fn rounded(percent: F64) -> F64 { (percent * 100.0).round() / 100.0 }
