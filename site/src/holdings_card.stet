// Where a coach records what a client already holds.
import icons { Icon }
import locale
import widgets/combobox
import ../../src/holdings { ListedHolding }
import ../../src/qualifications { Choices }
import ./forms { matching }

pub view HoldingsCard(id: Str, held: [ListedHolding], choices: Choices) {
  <section class="card stack" id="holdings" tabindex="-1">
    <h2>"Already holds"</h2>
    if held.is_empty() {
      <p class="muted">
        "Nothing is recorded yet. Anything that's accepted here shortens the route."
      </p>
    } else {
      <ul class="list">
        for holding in held { <HoldingRow id={id} holding={holding}/> }
      </ul>
    }
    <div class="stack unprinted"><HoldingPicker id={id} held={held} choices={choices}/></div>
  </section>
}

view HoldingRow(id: Str, holding: ListedHolding) {
  <li class="holding">
    <div class="titled">
      <span>{holding.name}</span>
      <small>{worth(holding)}</small>
    </div>
    <button
      class="ghost icon small unprinted"
      aria-label="Remove {holding.name}"
      on.click={await Server.holdings.remove(id, holding.id)}
    >
      <Icon name={icons.x}/>
    </button>
  </li>
}

fn worth(holding: ListedHolding) -> Text {
  (is_accepted, names) = (not holding.counts_as.is_empty(), locale.list(holding.counts_as))
  match holding.standing {
    :local(some(day)) if is_accepted => "Passed on {locale.date(day)} · Counts as {names}"
    :local(some(day)) => "Passed on {locale.date(day)}"
    :local(none) | :foreign if is_accepted => "Counts as {names}"
    :local(none) => "Local qualification"
    :foreign => "Not accepted for anything yet"
    :unlisted => "No longer in the catalogue, so it counts for nothing"
  }
}

view HoldingPicker(id: Str, held: [ListedHolding], choices: Choices) {
  var search = ""
  live options = matching(choices.credentials + choices.qualifications, @search)
    .filter(entry => not held.any(holding => holding.id == entry.id))

  <combobox.Combobox
    aria-label="Add something they hold"
    placeholder="Add a certificate or diploma…"
    data-never-store=""
    mode={:auto_highlight}
    no_options="No match. Ask your researcher to list it."
    text={@search}
    options={@options.first_items(100)}
    on.input={@search = value}
    on.pick={
      @search = ""
      Server.holdings.add(id, value.id)
    }
  >
    view row(entry) {
      <Icon name={if choices.credentials.has(entry) { icons.globe } else { icons.graduation_cap }}/>
      {entry.name}
    }
  </combobox.Combobox>
}
