// What the researcher lists.
import json { Json }

// A form shows the message that follows each `where`.
pub type Name = Text
  where not it.is_blank() and it.char_count() <= 100, "Enter a name of up to 100 characters."

// A qualification from abroad. `origin` is the country or the body that awards it.
pub data Credential { name: Name, origin: Name }

pub Credential is Json
