// What a coach records about a client.
import json { Json }
import ./catalogue { Amount, Day, Label, Name, Notes }

// The part that the coach types into a form. No course is planned before `free_from`.
pub data Profile {
  name: Name,
  background: Label = "",
  contact: Label = "",
  budget: Amount,
  free_from: Day? = none,
  notes: Notes = "",
}

pub Profile is Json

// A local qualification or a foreign credential. Its name is kept in case the researcher removes it
// from the catalogue.
pub data Holding { id: Text, name: Text }

pub data Client { profile: Profile, holdings: List<Holding> = [] }

pub fn Client.hold(edit self, holding: Holding) {
  if not @holdings.any(other => other.id == holding.id) { @holdings.push(holding) }
}
