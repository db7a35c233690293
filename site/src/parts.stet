// Small views that several screens share.
import icons { Icon }
import locale
import time { Date }
import ../../src/catalogue { Entry, Kind, Money }
import ../../src/itinerary { Stage }
import ./wording

pub view BackLink(to: Href, label: Str) {
  <a class="back" href={to}><Icon name={icons.arrow_left}/>{label}</a>
}

pub view KindBadge(kind: Kind) {
  <span class="badge kind kind-{kind.name}">{kind.label}</span>
}

pub view EntryLinks(entries: [Entry], empty: Str, section: Str = "qualifications") {
  if entries.is_empty() {
    <p class="muted">{empty}</p>
  } else {
    <ul class="links">
      for entry in entries {
        <li><a href="/{section}/{entry.id}">{entry.name}</a></li>
      }
    </ul>
  }
}

pub view Figure(label: Str, value: Str, children: view()) {
  <div><dt>{label}</dt><dd>{value}</dd>children()</div>
}

pub view BudgetBadge(left: Money) {
  <span class="badge" class.success={left >= 0} class.danger={left < 0}>
    {wording.margin(left)}
  </span>
}

// When a route ends.
pub view Finish(course_count: Int, end: Date?, may_not_be_quickest: Bool) {
  if end is some(day) {
    "{locale.date(day)}"
  } else if course_count == 0 {
    <span class="status success">"Qualified now"</span>
  } else {
    <span class="status warning">"No date yet"</span>
    if may_not_be_quickest {
      <div><small class="muted">{wording.caveat}</small></div>
    }
  }
}

pub view StageStatus(stage: Stage) {
  match stage {
    :open => <span class="status">"To book"</span>
    :booked => <span class="status primary">"Booked"</span>
    :under_way => <span class="status success">"Under way"</span>
    :ended => <span class="status warning">"Result due"</span>
  }
}
