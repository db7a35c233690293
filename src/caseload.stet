// A line about each of a coach's clients.
import fields
import server/backend { User }
import ./access
import ./catalogue { Money }
import ./state { State }

pub data Case { key id: Text, name: Text, background: Text, budget: Money }

pub Case is fields.Fields

export query list(user: User, db: State) -> List<Case> {
  access.own_client_ids(db, user).map(id => {
    profile = access.own_client(db, user, id).profile
    Case { id, name: profile.name, background: profile.background, budget: profile.budget }
  })
}
