# Notes

## Open questions
- **What happens to the clients of a coach who leaves without handing them over?** Only their coach may see them, so nobody else can read, move or delete them, not even an admin. They come back if the account is enabled again.
- **Does holding a qualification imply holding its prerequisites?** We assume not, since a wiring diploma from abroad says nothing about someone's English. So a researcher lists a language certificate under every level that it's accepted for, and a coach records each local level that a client holds.
- **Can a client take two courses at once?** We assume so, since the brief asks for the earliest dates and gives no timetables.
- **Which currency?** We assume pounds. It's one constant, in site/src/wording.stet.

## Rules that always hold
Who may see and do what:

| | Coach | Researcher | Admin |
|-|-|-|-|
| Read the catalogue of occupations, qualifications and foreign credentials | Yes | Yes | Yes |
| Change the catalogue | No | Yes | Yes |
| Take on a client | Yes | No | Yes |
| See or change a client | Only their own | Only their own | Only their own |
| Invite people, give roles and disable accounts | No | No | Yes |

A visitor sees nothing, and nobody joins without an invitation.

Clients:
- A client's details are visible only to that client's coach.
- Only a client's coach can change them, delete them or hand them over.

Routes:
- A route never includes something that the client holds, or holds an accepted equivalent of.
- A route never starts a course before its prerequisites end.
- A course that serves two requirements is scheduled once and charged once.
- A route has every course that the client is missing, and no others.
- A course that isn't booked is at its earliest possible date.

The catalogue:
- No qualification is its own prerequisite, however long the chain.
- Nothing in the catalogue refers to an entry that has been removed.

## Other rules
