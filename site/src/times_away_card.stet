// Where a coach records the days on which a client can't attend.
import icons { Icon }
import ../../src/catalogue { Session }
import ../../src/client { TimeAway }
import ../../src/times_away
import ./forms { Field, FormButtons, FormDialog }
import ./wording

pub view TimesAwayCard(id: Str, away: [TimeAway]) {
  var is_adding = false

  <section class="card stack" class.unprinted={away.is_empty()} id="away">
    <h2>"Time away"</h2>
    if away.is_empty() {
      <p class="muted">"None is recorded. Courses are planned around any that you add."</p>
    } else {
      <ul class="list">
        for i, time in away key "{i} {time.first} {time.last}" {
          <TimeAwayRow id={id} time={time}/>
        }
      </ul>
    }
    <button class="unprinted" on.click={@is_adding = true}>
      <Icon name={icons.plus}/>"Add time away"
    </button>
  </section>
  if @is_adding { <NewTimeAway id={id} on.close={@is_adding = false}/> }
}

view TimeAwayRow(id: Str, time: TimeAway) {
  days = wording.dates(Session { start: time.first, end: time.last })

  <li class="time-away">
    <div class="titled">
      <span>{days}</span>
      if not time.reason.is_blank() { <small class="unprinted">{time.reason}</small> }
    </div>
    <button
      class="ghost icon small unprinted"
      aria-label="Remove the time away on {days}"
      on.click={await Server.times_away.remove(id, time)}
    >
      <Icon name={icons.x}/>
    </button>
  </li>
}

// A charity's computers are often shared, so what's typed here isn't stored on the device.
view NewTimeAway(id: Str, on.close) {
  <FormDialog title="New time away" on.close={on.close()}>
    <form
      data-never-store=""
      autocomplete="off"
      on.submit={
        await Server.times_away.add(id, form)
        on.close()
      }
    >
      <div class="columns">
        <Field label="First day" name="first" type="date" required autofocus/>
        <Field label="Last day" name="last" type="date" required/>
      </div>
      <div class="unprinted">
        <Field label="Reason (optional, and never printed)" name="reason"/>
      </div>
      <FormButtons save="Add" on.cancel={on.close()}/>
    </form>
  </FormDialog>
}
