// What the researcher lists. Everyone who is signed in may read all of these fields, and a
// researcher may set them all, so the rows go to the page and back just as they are saved.
import json { Json }
import unicode

// A form shows the message that follows each `where`.
pub type Name = Text
  where not it.is_blank() and it.char_count() <= 100, "Enter a name of up to 100 characters."

// A qualification from abroad. `origin` is the country or the body that awards it.
pub data Credential { name: Name, origin: Name }

pub Credential is Json

pub fn Credential.label(self) -> Text { "{unicode.trim(@name)} ({unicode.trim(@origin)})" }

pub fn is_same_name(first: Str, second: Str) -> Bool {
  unicode.name_key(first) == unicode.name_key(second)
}
