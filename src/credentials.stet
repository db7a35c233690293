// The foreign credentials that a qualification may accept as its equivalents.
import server/backend { User }
import ./catalogue { Credential }
import ./state { State }

pub data ListedCredential { key id: Text, details: Credential }

export query list(_user: User, db: State) -> List<ListedCredential> {
  db.credentials.all().map(row => ListedCredential { id: row.key(), details: row.value() })
}
