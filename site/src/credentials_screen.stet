// The list of foreign credentials.
import ../../src/credentials
import ./layout { Shell }

view CredentialsScreen() at "/" in Shell {
  live listed = await Server.credentials.list()

  <title>"Foreign credentials"</title>
  <h1>"Foreign credentials"</h1>
  <ul class="list">
    for credential in @listed { <li>{credential.details.name}</li> }
  </ul>
}
