# Reviews

## 8 January 2027, of 7b812f4
Days are counted from today, which is day 0. B1, B2 and Amal, who has £700, are as in the cases of the ticket on local equivalents. So B1 accepts B2.

### Bug
**Recording a result for an equivalent that the client already held takes a course that's under way off their route.**

Input:
1. B2 has a 30-day session from day −29. Trade lasts 90 days, needs only B1, and starts on days −10 and 150.
2. Amal is booked on that session of B2. Her own B2 certificate turns up, so Ann enters B2 as held, and keeps the place, which has been paid for.
3. Ann chooses a job that requires Trade, and books it from day −10. The route shows Trade from −10 to 79, "Under way".
4. B2's place says "Result due". Ann records either result.

Right answer: Trade stays from −10 to 79. Amal holds B2 because Ann entered it, and not because of that session. The ticket says that a client who holds an equivalent, "whether the coach entered it or they passed its course", doesn't need B1 for another course. README.md said that the course waits "just until they had that". A foreign credential never holds a course up in this way.

What it did: it said that the place on Trade "would start before its prerequisites end", and planned Trade afresh from 150 to 239. It did so even for "They didn't pass". Removing B2 and entering it again doesn't help. Entering B1, which she doesn't have, does. It's the same if B2 was entered before either course began.

NOTES.md's line "If they took the course for that equivalent, it stands in from the day after its last day" describes this, and the claims require it. But neither allows for a client who held the equivalent beforehand.

### For the owner to decide
Each of these follows NOTES.md or README.md, but could hurt someone. All were seen.
1. **"The fees fit" can leave out a session that the client has sat.** Amal starts a £400 course, and the researcher then gives it B1 as a prerequisite. The route ignores her place, plans B1 and the course afresh, and says £60 to spare, even once the session has ended. When Ann records that she didn't pass, that becomes £340 over. If Ann books the new date while the first session is still running, that place and its fee are dropped without a question. Should an ignored place count once it has begun?
2. **"Remove the booking" doesn't ask first, and can't be undone once the session has ended.** It's directly under "They didn't pass", which does ask. After that slip the session can't be booked again, so it can't have a result, and its fee isn't counted unless the coach adds it by hand.
3. **A route of eight courses can say "No date yet" when they could all have dates.** A (days 0–9 only) and B (0–4 or 10–14) are full-time. With five part-time courses too, the route ends on day 14. With six, A has no date, and the screen says "Ask your researcher for later dates". Its only caveat is that it may not be the quickest. The comparison says "No date yet" with no caveat, and puts that job below all that have a date.
4. **A place doesn't keep its provider.** Book B1 at Old College, and then have the researcher change its provider and dates. The route shows the place as booked at New College, and says "Check with the provider".
5. **An admin can read any coach's clients,** as README.md warns. Inviting a second account, disabling the coach and moving their clients to it worked, and the coach's list was then empty.
6. **A booking from before bookings kept their terms still follows the catalogue.** A £200 place that 04c5db5 saved became £300, and ten days longer, when the course was edited, with no warning. That only matters if so old a version was used.

### What was tried, and found nothing else
- About 48,000 routes from the built server, against a separate model that tries every date. They had up to seven courses, with equivalents, bookings, results, time away and edits to the catalogue. The dates and the amounts to spare all matched, and the list and the comparison agreed with each route.
- A visitor, another coach, a researcher and an admin asking for a client. Whether a researcher's open page hears of a new client. Inviting and withdrawing accounts that are in use. A repeated call, eight bookings or results at once, and a kill and restart.
- In Chromium: signing out and going Back, a session that ends under an open form, what's left on the device, oddly typed amounts, double clicks, an edit of a course that someone else has changed, sorting, other time zones, a menu of 104 dates, the print's styles and a phone's width.
- Scenes that let days pass, with a screen left open overnight.
- The limits on fees, lengths and dates, and odd names. With 1,500 qualifications, and 200 clients who each have seven full-time courses that start daily, the slowest query took 0.8 s.

## 8 January 2027, a second review, of c6abeca
This looked where the first didn't. The code is the same, so that review's bug is still there. Today is day 0.

### Bugs
**1. Recording a result for a prerequisite that the client already held takes a course that's under way off their route.** It's the harm of the first review's bug, but with no equivalent, so mending that one may leave this.

Input:
1. B1 accepts nothing, and has a 30-day session from day −29. Trade lasts 90 days, needs only B1, and starts on days −10 and 150. Amal's job requires Trade.
2. Ann books B1 from day −29. Amal's own B1 certificate turns up, so Ann enters B1 as held, and keeps the place, which has been paid for.
3. Ann books Trade from day −10. The route has it from −10 to 79, under way.
4. Ann records either result for B1.

Right answer: Trade stays from −10 to 79. Amal held B1 before that session ended, and the app offered that date for Trade because she did. Nothing that she holds has changed.

What it did: it said that the place on Trade "would start before its prerequisites end", and planned Trade afresh from 150 to 239. Removing B1 and entering it again doesn't help.

NOTES.md's line "Whatever a session's result, the courses that need it wait until after its last day" describes this, and README.md calls it proved. That suits a holding that's entered afterward to correct a result, but doesn't allow for one that was there already.

**2. Loading the example again gives clients back what was removed, and can give them a qualification that they never had.** This is rare, since the whole catalogue has to be emptied first.

Input:
1. Load the example, and rename First Aid at Work to Forklift. Ann enters Forklift for Amal, and chooses Care worker.
2. Remove every entry of the catalogue. Amal's screen says that her occupation has gone, and that Forklift "counts for nothing".
3. Load the example again.

Right answer: her screen says the same. NOTES.md says "A removed holding then counts for nothing, a removed occupation has to be chosen afresh".

What it did: she was aiming for Care worker again, and held First Aid at Work in place of Forklift. That requirement said "Held", and its course was left off her route, with no warning.

### For the owner to decide
All were seen, and none breaks NOTES.md or README.md.
1. **A long route can tell a coach that a good booking is too early.** A (days 0 or 10), B (0, 20 or 80), C (30 or 90) and D (20 or 60) are full-time and last five days, and C needs A and B. Book C from day 30, and then D from day 20. With five part-time courses too, B is on day 0, A on day 10, and both places stand. With six, the place on C "would start before its prerequisites end", beside "Remove the booking", and C moves to day 90. The only caveat is that the route may not be the quickest.
2. **A date with no mark can cost the client another place.** All are full-time: Wiring (days 10–29 or 60–79), Exam (day 30 or 85), which needs it, and Safety. With Exam booked on day 30, Safety's 21–25 is offered with no warning. Booking it moves Wiring to day 60 and Exam to day 85. The coach only learns that once they record the booking, by when they may have paid the provider. Should the menu mark such a date?
3. **A booking keeps the researcher's typing mistake, and nothing says so.** A course is listed at £600 and 35 days, booked from day −7, and corrected to £60 and 5 days. The route still has it under way at £600 until day 27, with no warning and no result to record. Removing the booking doesn't help, since the session has now ended and can't be booked again. Should a place say when its terms differ from the catalogue's?
4. **Removing a qualification cancels every client's pass in it for good.** The researcher is only asked "Remove Food?". When it was listed and required again under the same name, a client who had passed it was sent on it again for £200. Her own screen says that the holding counts for nothing, but the list of clients has no warning.
5. **A sign-in lasts 30 days,** with a cookie that outlasts closing the browser. The page's comments expect shared computers, where the next person would see the clients of a coach who hadn't signed out.

### What was tried, and found nothing else
- About 3,700 routes with 8 to 12 unbooked courses, against a separate model of README.md's simpler rule. They matched in ignored bookings, undated courses and last day. About 14,000 "Put off" and "Can't start" notes had the right date and number of obstacles. In 5,400 bookings of the date that a route showed, none made it later or cost another place.
- One store carried through the builds of 1cbf4f7, 04c5db5, ae99ff4, 6962bc0 and this one, with bookings from each and results from all but the first. A store's file cut short, emptied, altered or missing, each of which stopped the server from starting. A deleted client's notes, which left the files after 30 to 36 hours.
- Two admins disabling or demoting each other at once. ADMIN_EMAIL set to a coach's, an invited or a disabled address. A wrong TZ. An invitation while the mail relay was down, followed by a kill and restart.
- In Chromium: printing to PDF, also in dark mode and with a client's form open. Forms filled by keyboard, half-typed dates, and amounts in six browser languages. A result recorded under an open form, and past dates removed under one. A handover or a disabled account under an open screen, and Escape on the sign-in that follows. Up to 1,200 random steps by a coach and a researcher.
- Not tried: the Dockerfile and out/backup, since `stet deploy docker` needs a tool that wasn't installed.
