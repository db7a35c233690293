# Notes

## Rules that always hold
Who may see and do what:

| | Coach | Researcher | Admin |
|-|-|-|-|
| Read the catalogue of occupations, qualifications and foreign credentials | Yes | Yes | Yes |
| Change the catalogue | No | Yes | Yes |
| Take on a client | Yes | No | Yes |
| See, change, delete or hand over a client | Only their own | Only their own | Only their own |
| Invite people, give roles and disable accounts | No | No | Yes |
| Move a disabled account's clients to someone else | No | No | Yes |

A visitor sees nothing, and nobody joins without an invitation.

Clients:
- A client's details are visible only to that client's coach.
- An admin's move is the only way to take clients from a coach, and never from one who can still sign in. They all go to one other person or none do, and only their coach changes. The admin learns nothing of them, not even whether there were any.
- Changing one client leaves every other client alone, even the same coach's.
- A printed route never has the reason for a time away.

Routes:
- A route has every course that the client is missing, and no others. It never includes something that they hold, or hold an accepted equivalent of, whether foreign or local. An equivalent that they don't hold makes no difference.
- A route never starts a course before its prerequisites end.
- A course that serves two requirements is scheduled once and charged once.
- No unbooked course clashes with another on the route, a booked place or the client's time away. None could start sooner, or be given a date, without a clash or moving another.
- Recording a result for something that the client already holds never makes their route ignore a booking.

Places and fees:
- What's to spare is the budget less what's been spent, the route's fees and the other booked places, with no session counted twice.
- From a place's first day, its fee is counted exactly once, unless the coach removes the place or corrects what's been spent. It's added to what's been spent at most once.
- No change to the catalogue alters the fee, the days or the full-time mark that a booking has kept.

The catalogue:
- No qualification is its own equivalent, or its own prerequisite, however long the chain.
- Nothing in the catalogue refers to an entry that has been removed.
- A new entry is never taken for one that was removed, even if the example is loaded again.

## Other rules
### What a client is missing
- A local qualification stands in for another once the client holds it, whether the coach entered it or they passed its course, and not while it's only booked or on the route.
- Only the listed equivalents count, and not their equivalents. Two qualifications may accept each other, and one may accept a qualification that needs it.
- Holding a qualification doesn't imply holding its prerequisites. They're left off the route, unless the job or another course needs them.
- A requirement names the equivalent that meets it, which is the first listed if they hold several. A holding says what it counts as, and a qualification's page shows what it accepts and what it's accepted for.

### Clashes
- Two sessions clash if they share a day, and either both are full-time or the client takes one course at a time. A course is part-time, and a client takes several at once, until someone says otherwise.
- A session clashes with time away if the client would miss its first day, its last day, or more than a tenth of its days. A day that's in two times away counts once.
- A client has up to 50 times away, counting any that have passed and haven't been removed. Each includes its first and last days, and may have a reason as long as a note. The timeline shades those in the months that it shows, and the client's screen and the print list them all.
- Every place takes up its days, even if the route ignores it or it has its result, but never against its own course.
- A date that would clash with time away or another place is marked, but can be booked and is then followed. The client's screen and the list warn of the clash until either side is removed or has its result, even if the place is off the route or the occupation has been removed.

### Dates
- A course's length is in calendar days or weeks, and counts its first and last days. The next course can start on the day after.
- A course can be planned for today, but not before the client is free. A booking stands, with no warning, even if that day moves past it.
- Of all the ways to date a route, it takes the one that ignores the fewest bookings, then leaves the fewest courses without a date, then ends its last dated course soonest. In a tie, each way's dated courses are listed by start and then by name, and the way that's first where the lists differ wins. Names are compared letter by letter, ignoring case, so "Level 10" is before "Level 2".
- Every order is tried for up to seven courses that are unbooked or whose place is ignored. A part-time course only counts if the client takes one at a time. If keeping a part-time place would take a route over seven, those orders are tried for a limited number of steps.
- If some orders are left untried, a simpler rule works forward through the calendar. Where courses want the same days, the one that would end soonest goes first, and then the first by name. It runs again with any course that a place is waiting for put first, earliest place first. The route is the best way that was found.
- If that rule had to choose between courses, the route says that it may not be the quickest. Then "No date yet" and "would start before its prerequisites end" also say that not every order was tried, wherever they're shown.
- Only a clash puts a course off, so it's never put off just to have a long booking ignored. The route names all that's in the way of the first date that it could otherwise have, given its prerequisites' dates. A time away is named if it has that session's first or last day, or adds to more than a tenth being missed.
- A course with no date that's late enough and free of clashes stays on the route without one, as do those that need it. Their fees still count.

### Places
- A coach can book any possible date, including a session that's already running, and even if the fees don't fit. They fit if what's to spare isn't negative.
- A booking keeps the fee, the length and the full-time mark that the catalogue then had. The route follows it even once its date has passed or is no longer listed. If it isn't listed, the route and the list say to check with the provider, up to the day before it starts.
- A route ignores a place, and says why, if its course isn't needed or would start before its prerequisites end. Its fee then counts among the other booked places, which the route and the comparison show apart, until it has its result or is removed. The exception is a place that's still to come, on a course that's planned afresh: it isn't charged, and a new booking replaces it. From its first day it is charged, its warning says so, and no other date can be booked while it stays.
- "Remove the booking" asks first, wherever it's offered, and names the course and its first day. From that day on, it also says that the fee will stop counting, and that it may not be possible to book it again.

### Results
- A place's result can be recorded from its last day on, in any order, and even if the route ignores it or its qualification has been removed. Its fee is added to what's been spent whether or not the client passed, and the coach can correct that amount.
- A session that has its result is never planned or booked for that client again, even on the same day. To correct a wrong result, the coach adds or removes the holding.
- A course waits until after the last day of each session that the client took for its prerequisite, whatever the result, and even if the holding is entered afterward. A session holds nothing up if they already held its qualification when the result was recorded, even if that holding is then removed and entered again. If they hold an equivalent of the prerequisite, the course only waits for whichever is over first: an equivalent that they hold, the prerequisite if they hold that too, or their place on it. A holding is over once the sessions that they took for it are, and at once if there were none.

### What earlier versions saved
- A booking that didn't keep its fee and length, or its full-time mark, has whatever the catalogue now says. If its qualification is removed, one with no mark is part-time. One with no fee then takes up only its first day, has no result to record and isn't counted, and the client's screen says to add its fee by hand.
- A result that didn't keep its last day only holds courses up while its pass is still held. One that didn't keep whether its qualification was already held counts as if it wasn't.
- If the example was loaded a second time, a client keeps whatever that gave them back, until their coach removes it.

### The catalogue
- No two qualifications or occupations have the same name, and no two credentials have the same name and origin. Case doesn't count.
- A qualification can't be removed while another accepts it. A researcher can remove an entry that only clients refer to, since a refusal would reveal them. A removed holding then counts for nothing, and the client's screen says so.
- A removed occupation has to be chosen afresh. The client's screen and the list say so, and the list has no budget figure. The screen still shows their places, which the coach can remove or record the results of.
- The example can only be loaded into an empty catalogue. In it, only the English courses are part-time, and English B1 accepts English B2.
- An amount is in pounds, from 0 to 1,000,000, a date is from 2000 to 2099, and a course lasts from 1 to 999 days or weeks.

### Coaches and their clients
- A client can only be handed to a coach or an admin who can sign in. Everyone who is signed in can see those people's names and email addresses.
- A coach who becomes a researcher keeps their clients until they hand them over.
- An admin can move the clients of any disabled account, whatever its role, and confirms first. People lists every move for good, even if there were no clients. Enabling the account again doesn't bring them back.
- A deleted client's details can stay in the server's files for about a day, and in backups for as long as those are kept.
- A printed route leaves out the client's contact details and the coach's notes.
