# Reviews

## 8 January 2027, of 7b812f4
Days are counted from today, which is day 0. B1, B2 and Amal, who has £700, are as in the cases of the ticket on local equivalents. So B1 accepts B2.

### Bug
**Recording a result for an equivalent that the client already held takes a course that's under way off their route.**

Input:
1. B2 has a 30-day session from day −29. Trade lasts 90 days, needs only B1, and starts on days −10 and 150.
2. Amal is booked on that session of B2. Her own B2 certificate turns up, so Ann enters B2 as held, and keeps the place, which has been paid for.
3. Ann chooses a job that requires Trade, and books it from day −10. The route shows Trade from −10 to 79, "Under way".
4. B2's place says "Result due". Ann records either result.

Right answer: Trade stays from −10 to 79. Amal holds B2 because Ann entered it, and not because of that session. The ticket says that a client who holds an equivalent, "whether the coach entered it or they passed its course", doesn't need B1 for another course. README.md said that the course waits "just until they had that". A foreign credential never holds a course up in this way.

What it did: it said that the place on Trade "would start before its prerequisites end", and planned Trade afresh from 150 to 239. It did so even for "They didn't pass". Removing B2 and entering it again doesn't help. Entering B1, which she doesn't have, does. It's the same if B2 was entered before either course began.

NOTES.md's line "If they took the course for that equivalent, it stands in from the day after its last day" describes this, and the claims require it. But neither allows for a client who held the equivalent beforehand.

### For the owner to decide
Each of these follows NOTES.md or README.md, but could hurt someone. All were seen.
1. **"The fees fit" can leave out a session that the client has sat.** Amal starts a £400 course, and the researcher then gives it B1 as a prerequisite. The route ignores her place, plans B1 and the course afresh, and says £60 to spare, even once the session has ended. When Ann records that she didn't pass, that becomes £340 over. If Ann books the new date while the first session is still running, that place and its fee are dropped without a question. Should an ignored place count once it has begun?
2. **"Remove the booking" doesn't ask first, and can't be undone once the session has ended.** It's directly under "They didn't pass", which does ask. After that slip the session can't be booked again, so it can't have a result, and its fee isn't counted unless the coach adds it by hand.
3. **A route of eight courses can say "No date yet" when they could all have dates.** A (days 0–9 only) and B (0–4 or 10–14) are full-time. With five part-time courses too, the route ends on day 14. With six, A has no date, and the screen says "Ask your researcher for later dates". Its only caveat is that it may not be the quickest. The comparison says "No date yet" with no caveat, and puts that job below all that have a date.
4. **A place doesn't keep its provider.** Book B1 at Old College, and then have the researcher change its provider and dates. The route shows the place as booked at New College, and says "Check with the provider".
5. **An admin can read any coach's clients,** as README.md warns. Inviting a second account, disabling the coach and moving their clients to it worked, and the coach's list was then empty.
6. **A booking from before bookings kept their terms still follows the catalogue.** A £200 place that 04c5db5 saved became £300, and ten days longer, when the course was edited, with no warning. That only matters if so old a version was used.

### What was tried, and found nothing else
- About 48,000 routes from the built server, against a separate model that tries every date. They had up to seven courses, with equivalents, bookings, results, time away and edits to the catalogue. The dates and the amounts to spare all matched, and the list and the comparison agreed with each route.
- A visitor, another coach, a researcher and an admin asking for a client. Whether a researcher's open page hears of a new client. Inviting and withdrawing accounts that are in use. A repeated call, eight bookings or results at once, and a kill and restart.
- In Chromium: signing out and going Back, a session that ends under an open form, what's left on the device, oddly typed amounts, double clicks, an edit of a course that someone else has changed, sorting, other time zones, a menu of 104 dates, the print's styles and a phone's width.
- Scenes that let days pass, with a screen left open overnight.
- The limits on fees, lengths and dates, and odd names. With 1,500 qualifications, and 200 clients who each have seven full-time courses that start daily, the slowest query took 0.8 s.
