// The parts that forms share.
import editing { Draft }
import text_search
import widgets/combobox { Option }
import widgets/dialog
import ../../src/catalogue { Entry }

// An input and its label. If what's typed is refused, Stet puts the reason after the label, inside
// the div.
pub view Field(label: Str, ...input) {<div><label>{label} <input .../></label></div>}

pub view NotesField(...textarea) {
  <div><label>"Notes" <textarea rows="3" ...></textarea></label></div>
}

// Picks any number of the catalogue's entries. `children` is a hint.
pub view EntryPicker(label: Str, entries: [Entry], edit ids: Draft<List<Text>>, children: view()) {
  var search = ""
  live options =
    matching(entries, @search).map(entry => Option { value: entry.id, label: entry.name })
  live chosen = (@ids.value() else []).map(id => Option {
    value: id,
    label: entries.first_where(entry => entry.id == id)?.name else "No longer listed",
  })

  <div class="picker">
    <span aria-hidden="true">{label}</span>
    <combobox.MultiSelect
      aria-label={label}
      placeholder="Type to search"
      chosen={@chosen}
      options={@options}
      on.search={@search = value}
      on.change={@ids.set(value.map(option => option.value))}
    />
    <small class="muted">children()</small>
  </div>
}

// The entries whose names have every word of the search, in any order.
pub fn matching(entries: [Entry], search: Str) -> List<Entry> {
  words = search.split(' ').list()
  entries.filter(entry => words.all(word => text_search.contains(entry.name, word)))
}

pub view FormDialog(title: Str, children: view(), on.close) {
  <dialog.AlertDialog aria-label={title} class="form-dialog" on.close={on.close()}>
    <h2>{title}</h2>
    children()
  </dialog.AlertDialog>
}

pub view FormButtons(save: Str = "Save", on.cancel) {
  <footer>
    <button type="button" on.click={on.cancel()}>"Cancel"</button>
    <button class="primary">{save}</button>
  </footer>
}
