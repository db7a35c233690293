// What a coach records about a client.
import json { Json }
import ./catalogue { Amount, Day, Label, Name, Notes }

// The part that the coach types into a form. No course is planned before `free_from`.
pub data Profile {
  name: Name,
  background: Label = "",
  contact: Label = "",
  budget: Amount,
  free_from: Day? = none,
  notes: Notes = "",
}

pub Profile is Json

pub data Client { profile: Profile }
