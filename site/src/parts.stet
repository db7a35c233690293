// Small views that several screens share.
import icons { Icon }
import ../../src/catalogue { Entry, Kind }

pub view BackLink(to: Href, label: Str) {
  <a class="back" href={to}><Icon name={icons.arrow_left}/>{label}</a>
}

pub view KindBadge(kind: Kind) {
  <span class="badge kind kind-{kind.name}">{kind.label}</span>
}

pub view EntryLinks(entries: [Entry], empty: Str, section: Str = "qualifications") {
  if entries.is_empty() {
    <p class="muted">{empty}</p>
  } else {
    <ul class="links">
      for entry in entries {
        <li><a href="/{section}/{entry.id}">{entry.name}</a></li>
      }
    </ul>
  }
}

pub view Figure(label: Str, value: Str, children: view()) {
  <div><dt>{label}</dt><dd>{value}</dd>children()</div>
}
