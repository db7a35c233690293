# Notes

## Open questions
- If a result is recorded while the client holds that qualification, and the coach then removes the holding and enters it again, should courses wait for that session's last day? The ticket can be read either way. For now they don't, so that removing a holding by mistake can't cost a place for good.

## Rules that always hold
Who may see and do what:

| | Coach | Researcher | Admin |
|-|-|-|-|
| Read the catalogue of occupations, qualifications and foreign credentials | Yes | Yes | Yes |
| Change the catalogue | No | Yes | Yes |
| Take on a client | Yes | No | Yes |
| See or change a client | Only their own | Only their own | Only their own |
| Invite people, give roles and disable accounts | No | No | Yes |
| Hand all of a disabled account's clients to someone else, unseen | No | No | Yes |

A visitor sees nothing, and nobody joins without an invitation.

Clients:
- A client's details are visible only to that client's coach. They include their times away, and whether they take one course at a time.
- Only a client's coach can change them, delete them or hand them over. The one exception is that an admin may hand all of a disabled account's clients to one other person. Then they all move or none do, and only their coach changes.
- That admin learns nothing of those clients, not even whether there were any.
- Nobody can take clients from a coach who can still sign in.
- Changing one client leaves every other client alone, even the same coach's.

Routes:
- A route never includes something that the client holds, or holds an accepted equivalent of, whether that's a foreign credential or a local qualification.
- Listing a local qualification as an equivalent changes no route of a client who doesn't hold it.
- A route never starts a course before its prerequisites end.
- A course that serves two requirements is scheduled once and charged once.
- A route has every course that the client is missing, and no others.
- No course that's still to be booked clashes with another on the route, a booked place or the client's time away, however long the route.
- No unbooked course could start sooner, or be given a date, without a clash or moving another. So where nothing would clash, each is at its earliest possible date.
- What's to spare is the budget less what's been spent, the route's fees and the other booked places, with no session counted twice.
- Recording a result for something that the client already holds never makes their route ignore a booking.
- A session's fee is added to what a client has spent at most once.
- From a place's first day, its fee is counted exactly once, unless the coach removes the place or corrects what's been spent.
- No change to the catalogue alters the fee, the days or the full-time mark of a place, unless it was booked before bookings kept them.
- A printed route never has the reason for a time away.

The catalogue:
- No qualification is its own prerequisite, however long the chain.
- No qualification is its own equivalent.
- Nothing in the catalogue refers to an entry that has been removed.
- A new entry is never taken for one that was removed.

## Other rules
- A course's length is in calendar days or weeks, and counts its first and last days. The next course can start on the day after.
- A course can be planned for today, but not before the day on which the client is free. A booking stands, with no warning, even if that day moves past it.
- A course is part-time until the researcher marks it full-time. In the example, only the English courses are part-time. A client takes several courses at once until their coach says otherwise.
- A client has up to 50 times away, which may overlap. Each counts its first and last days, and may have a reason, which can be as long as a note. One that has passed stays, and counts toward the 50, until it's removed.
- Two sessions clash if they share a day, and either both are full-time or the client takes one at a time. A session clashes with time away if the client would miss its first day, its last day, or more than a tenth of its days. A day that's in two times away counts once.
- Every booked place takes up its days, even if the route ignores it or it has its result, but never against its own course. One that was saved without its length or its last day has the catalogue's length, or just its first day if its qualification has gone.
- Of all the ways to date a route, it takes the one that ignores the fewest bookings, then leaves the fewest courses without a date, then ends its last dated course soonest. In a tie, each way's dated courses are listed by start and then by name, and the way that's first where the lists differ wins. Names are compared letter by letter, ignoring case, so "Level 10" is before "Level 2".
- Only a clash puts a course off. It's never put off just to make the route ignore a booking, even one that's longer than the catalogue's course now is.
- With more than seven unbooked courses, a route uses the simpler rule in README.md. A course whose booking is ignored counts as unbooked. A part-time course only counts if the client takes one course at a time.
- If that rule had to choose between two courses, the route says that it may not be the quickest. Then "No date yet" and "would start before its prerequisites end" also say that not every order was tried, wherever they're shown.
- Where a clash puts off a course, or leaves it without a date, the route names all that's in the way of the first date that it could otherwise have, given its prerequisites' dates. A time away is named if it has that session's first or last day, or if it adds to more than a tenth being missed.
- A date that would clash with time away or another place is marked, but can be booked, and that place is followed. Unbooked courses are planned around it.
- The route and the list warn of a place that clashes with time away or another place, until either is removed or has its result. That goes for a place that's off the route too, and for a client whose occupation has been removed.
- The timeline shades the time away that falls in the months that it shows. The client's screen and the print list all of it.
- A course with no date that's late enough and free of clashes stays on the route without one, as do those that need it. Their fees still count.
- A local qualification stands in for another if the client holds it, whether the coach entered it or they passed its course. One that's only booked or on the route stands in for nothing.
- Only the equivalents that are listed count, and not their equivalents. Two qualifications may accept each other, and one may accept a qualification that needs it.
- A requirement names the equivalent that meets it, which is the first listed if they hold several. A holding says what it counts as, and a qualification's page shows what it accepts and what it's accepted for.
- A qualification can't be removed while another accepts it. So to remove the example's English B1 or B2, the researcher first takes B2 off B1's equivalents.
- Holding a qualification doesn't imply holding its prerequisites. They're left off the route, unless the job or another course needs them.
- A place on a course that's off the route counts against the budget until it's removed or has its result. The route and the comparison show that sum apart from the route's own fees.
- If the route ignores a place and plans that course afresh, only the new session is charged until the place's first day. From then on the place counts among the other booked places too, until it has its result or is removed, and its warning says so.
- Fees fit if what's to spare isn't negative. A route that doesn't fit can still be chosen and booked.
- A coach can record a booking for any possible date, including a session that's already running. The route then keeps that date, even once it has passed.
- A booking keeps the fee, the last day and the full-time mark that the catalogue gave it when it was recorded. The route follows it even if its date is no longer listed. The route and the list then warn the coach to check with the provider, up to the day before it starts.
- A booking that was saved before bookings kept the mark has the catalogue's, and is part-time if its qualification is removed.
- A booking that was saved before bookings kept their fee and length has the catalogue's, and is followed in the same way. If its qualification is removed, its fee isn't known or counted, and it has no result to record. The client's screen tells the coach to add that fee by hand.
- A route ignores a booking, and says why, if it would start before its prerequisites end, or the course isn't needed.
- A booked course's result can be recorded from its last day on, in any order, and even if the route ignores the booking or its qualification has been removed. The booking's fee is added once to what's been spent, whether or not the client passed. The coach can correct that amount.
- A new booking replaces an ignored one for the same course. But from that one's first day, the coach first has to record its result or remove it.
- "Remove the booking" asks first, wherever it's offered, and names the course and its first day. From that day on, it also says that the fee will stop counting, and that it may not be possible to book it again.
- Once a session's result is recorded, that session is never planned or booked for that client again, even on the same day. To correct a wrong result, the coach adds or removes the holding.
- A result that's recorded while the client already holds that qualification adds its fee, and holds nothing up, either as a prerequisite or as an equivalent.
- Whatever any other session's result, the courses that need it wait until after its last day, unless the client holds an accepted equivalent. Entering the holding after the result doesn't lift that wait.
- If they took the course for that equivalent, it stands in from the day after its last day. If they also hold the prerequisite itself, or have a place on it, whichever ends first counts.
- No two qualifications or occupations have the same name, and no two credentials have the same name and origin. Case doesn't count.
- A researcher can remove an entry that only clients refer to, since a refusal would reveal them. A removed holding then counts for nothing, a removed occupation has to be chosen afresh, and the client's screen says so. If it's their occupation, the list says so too, and has no budget figure. Their screen still shows their places, which the coach can remove or record the results of.
- A client can only be handed to a coach or an admin who can sign in. Everyone who is signed in can see those people's names and email addresses.
- A coach who becomes a researcher keeps their clients until they hand them over.
- An admin moves a disabled account's clients from People, and confirms first. It's offered for every disabled account, whatever its role, and can't be to that admin.
- People lists every such move for good, with who made it, to whom and when, even if there were no clients. Enabling the account again doesn't bring them back.
- The example catalogue can only be loaded into an empty one. Its entries are removed one at a time, like any others, and loading it again gives no client a holding, an occupation, a place or a result back. In it, English B1 accepts English B2.
- A deleted client's details can stay in the server's files for about a day, and in backups for as long as those are kept.
- A printed route leaves out the client's contact details and the coach's notes.
- An amount is in pounds, from 0 to 1,000,000, a date is from 2000 to 2099, and a course lasts from 1 to 999 days or weeks.
