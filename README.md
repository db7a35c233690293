# Routes Back to Work

A charity's planner for getting refugees back into their trades. A researcher keeps a catalogue of occupations, qualifications and the foreign credentials and other local qualifications that are accepted in their place. A coach records what a client holds, compares the occupations, and gets a timeline of the missing courses, with their fees set against the client's budget. The route fits around the client's time away, and plans no two full-time courses at once. They can print it, and record bookings and results as the client goes.

    ADMIN_EMAIL=you@example.com ADMIN_PASSWORD=choose-one stet run --watch

That needs Node 22.15 or later. Open http://127.0.0.1:8081 and sign in. To try it out, load the example catalogue from Occupations, and then add a client. Invite coaches and researchers from People, and `stet run` prints their mail. [NOTES.md](NOTES.md) has the rules.

## Limits
- A place doesn't keep its provider, so the route shows whichever one the catalogue now names. Nor does it say when its fee or its length differs from the catalogue's.
- Booking a date that has no warning can still cost another place, by putting off a course that the other place needs. The route only says so once the booking is recorded.
- Removing a qualification cancels every client's pass in it for good, even if it's listed again under the same name.
- A route with more than seven full-time courses to book may not be the quickest, and says when that's so. Part-time courses count too for a client who takes one course at a time.
- A sign-in lasts 30 days, even if the browser is closed, so sign out of a shared computer.
- **An admin with a second account can get at clients.** When a coach leaves, an admin can disable their account and move their clients to someone else, unseen. Any admin can invite a second account and move them to that. Nothing prevents it, but People shows every admin who made each move, to whom and when.
- Less is promised of what earlier versions saved. An old booking may follow the catalogue's fee and length, and an old result may hold up a course that a new one wouldn't. NOTES.md has the details.

## What's proved
`stet prove` shows this of the route that the server sends a coach, for every saved catalogue and client:
- It never includes something that the client holds, or holds an accepted equivalent of, whether that's foreign or local.
- It has every missing course that the job or another of its courses needs, and no others, in the order that they start. A course is missing unless they hold it or one of its own listed equivalents.
- No course starts before its prerequisites end, whether they're on the route or have had their result, even one that was then corrected. A result that was recorded while they already held that qualification holds nothing up.
- An equivalent that the client holds meets a prerequisite at once, unless a session of that equivalent had its result while they didn't hold it. Then it only counts after the last such session, whether or not they passed. If they also hold the prerequisite itself, or have a place on it, whichever ends first counts.
- Each course is there once. One that isn't booked has the catalogue's fee, length and full-time mark, and if it has a date, that's a listed one.
- A booked course has its booking's first day, fee, length and mark. It's marked for a warning about its provider just when that day is still to come and is no longer listed.
- A booking for a course on the route is followed, whether or not its date is listed, unless it starts before its prerequisites end or that session has its result. A session that has its result isn't planned again.
- No unbooked course clashes with another on the route, with the client's time away, or with a place on another course, even one that's ignored, is off the route or has its result. That holds however long the route is.
- No unbooked course could start sooner, or be given a date if it has none, without a clash or moving another course. None starts before the client is free.
- A date that's offered for booking is marked just when it would clash with time away or a place on another course.
- The coach is warned of just those places that have no result, and clash with time away or with another such place. That holds even if their occupation has been removed.
- The finishing date is the last day of whichever course ends last. There's none if a course has no date.
- The total is the sum of the courses' fees. What's to spare, or over, is exactly the budget less what's been spent, that total, and the fees of their other places. Those are the places on courses that are off the route, and any that the route ignores, from its first day on.
- Each of the client's places is on the route, or is listed beside it. If their occupation has been removed, the coach is still sent each place, and each result that's due.

Choosing which course goes first is only tested. So it isn't proved that a route ends as soon as it could, or that no other order would keep more bookings or give more courses a date.

The comparison of occupations and the list of clients leave none out, and give the same number of courses, finishing date and amount to spare as each route does, and agree with it on whether every order was tried. The list marks just those clients whose occupation has been removed, those whose route has a warning about a provider, and those with a warning of a clash. An occupation's own route is the planner's for someone who holds nothing.

Of changes to a client:
- A booked session's result is accepted from its last day on, and only once, even if the route no longer uses that booking or its qualification has been removed. The coach's screen has to be up to date, and what's been spent within its limit.
- A result adds the booking's fee to what's been spent, marks the session with its last day, and adds the qualification just if they passed. It leaves their other details, their times away, their occupation and their coach alone.
- If they already held the qualification, a result adds no last day for any course to wait for. Otherwise it adds just that session's.
- A new booking keeps the fee, the length and the mark that the catalogue has then, and never replaces a place that has begun.
- Their coach can add a time away just when it doesn't end before it begins, and they have fewer than 50.
- Booking, cancelling, choosing an occupation, and editing their holdings, their times away or their details each change only that part of the client, who keeps their coach. A handover only changes their coach. So none of those unmarks a session that has its result. A mutation that's added later needs its own claims.
- Each of those, and recording a result or adding or deleting a client, leaves every other client alone, even the same coach's.

Of the page, it only asks the server to remove a booking after the coach has said yes to a question. What that question says is only tested.

Of an admin's move:
- It's accepted just when the account is disabled, and the new coach is someone else who is a coach or an admin, has accepted their invitation and isn't disabled. So that doesn't depend on any client.
- All of that account's clients move, nobody else's do, and only their coach changes.
- It's recorded with the two accounts, the admin and the time, and that record is never changed or removed.

And of the whole server:
- A saved client can only be read through one function, which gives them to their coach and to nobody else. The move and the store's rules also look inside a client's row, and neither returns anything.
- Nothing that happens to someone else's client changes the reply, or the refusal, when a user asks for any client's details, holdings, times away, route or comparison, or for their own account. Their list has only their own clients.
- Only their coach can change, hand over or delete a client, and one change touches one client at most. The only exception is a recorded move, by an admin, from a disabled account to someone else, which changes nothing but their coach.
- No change to the catalogue alters what's saved about a client, including their bookings. It can still change their route, and a new prerequisite can make the route ignore a booking.
- A coach can't change the catalogue.
- The check for circles always ends, and only refuses a catalogue whose prerequisites do go round in one.

The proofs stop at what a query returns and what a mutation saves. They trust Stet's store and sign-in, and say nothing of a call that panics, or of how long a reply takes. If a saved client had two bookings for one course, which no mutation makes, their route would follow just one, and both would count if that course were off it.

## What's only tested
- That a route is the best way to date its courses, or else says that it may not be. src/search.tests compares it with a model that tries every date for every course. The simpler rule's own choices only have a few examples.
- That listing a local equivalent changes nothing at all in the route of a client who doesn't hold it. src/plans.tests compares their routes with it and without.
- That a result for something that's already held moves no course and loses no place. src/scenes/histories.tests compares the route before and after, in random histories.
- That a place's fee is counted exactly once through a whole history of bookings, results and changes. The proofs cover one reply or one change at a time, and src/scenes/histories.tests checks each screen against the coach's receipts.
- That a new entry of the catalogue is never taken for one that was removed, even from an example that an earlier version loaded.
- What's named as putting a course off, or as clashing with a date or a place.
- That a list of 200 clients, each with seven full-time courses of 20 dates, is sent within two seconds, with 100 part-time courses each or with none. It takes about 0.4 s and 0.1 s.
- All else that the page does: drawing the timeline and shading time away, leaving its reasons off the print, writing out the figures, showing the warnings and the caveats, offering each result that's due, asking before a move, listing the moves, and saying "The fees fit" when the amount to spare isn't negative.
- Working out today's date in the charity's time zone.
- The rest of a route and of the lists: which courses each one is said to wait for, the list of requirements and what meets each, what a holding counts as, why a booking is ignored and the fee that's shown beside it, the list's "Check a booking", a client's next course, and the order of the occupations.
- That a valid change other than a result, a move or a new time away is accepted, which dates can be booked, who can take on a client or be handed one by a coach, and accounts.
- That no other reply gives a client away. Tests compare what another coach, a researcher and an admin are sent, with a client who has bookings, results and time away and without. Another does that for a former coach, as the new one records results, deletes the client or hands them on. A third does it for an admin who makes a move. None compares how long a reply takes, and a move of thousands of clients is slower than one of none.

## What's checked as it runs
Before it saves a change, the server checks that prerequisites don't form a circle, that no qualification is its own equivalent, that the catalogue doesn't refer to a removed entry, and that only an admin sets someone else's name. Those checks are tested too.

## Running the tests
`stet test --thorough --scripts` runs the tests. They include screens that are out of date, people acting at once, lost replies and crashes. Two more, which apply the print's styles and measure the menu of dates, need `stet test src/scenes/attending.tests --browser --only "the print has"`, and the same with `"the menu of dates"`.

## Reading the code
Start with src/catalogue.stet and src/client.stet for the data, src/planner.stet for the routes, with src/clashes.stet for what clashes and src/search.stet for which course goes first, and src/state.stet and src/access.stet for the rules. src/promises.stet says what's proved of a route, and src/privacy.stet of other people's clients. The page is in site/src/. Its tests are in src/scenes/, and beside the exports that they use.

The page uses Stet's look, data tables, comboboxes, dialogs, menus, tabs, toasts and tooltips. It leaves out these parts:
- extra/data_table for a route's courses, which are numbered to match the timeline, and so mustn't be sorted or paged.
- extra/tree_view for prerequisites, since a tree would show a shared course twice.
- extra/zoomable for the timeline, which always fits its width and has to print. It's drawn by hand, since there's no part for charts.

## Putting it online
Stet's pages are experimental. Whoever can read the server's data, its backups or its mail can get at every client, so guard those.

For a hosting service, run `stet release --verify --target x86_64-linux-gnu` and then `stet deploy docker`, which adds a Dockerfile and out/backup. Ship everything in out/, and give it these settings. `stet doc DEPLOY BACKUPS` has the rest.
- HOST=0.0.0.0 serves other machines, and PORT is 8080 by default. HOSTS lists the names that people call it by, separated by commas, such as notes.example.com or a router's nas.lan or nas.fritz.box. The server refuses any other, apart from an address or a local name such as localhost.
- STET_BEHIND_PROXY=https says that a proxy in front of it handles TLS. With no proxy, as on a local network, set it to `none`. Passwords and cookies then travel unencrypted.
- DATA is the folder that it saves in, which has to be on a disk that lasts. After the first start, set DATA_THERE=1, so that it won't start empty if that disk is missing. Back it up with `out/backup --from FOLDER --to NEW_FOLDER`, and never with cp.
- ADMIN_EMAIL and ADMIN_PASSWORD add an admin. Use an address that's yours, since its mail can reset the password. If no admin can sign in, a new address adds another. Any admin can demote or disable the others.
- TZ is the charity's time zone, such as Europe/London, which decides what today's date is.
- SMTP is the mail relay's HOST:PORT, and SMTP_LOGIN is user:password@HOST if it needs a login. MAIL_FROM is the sender's address, and SITE_URL is where a mail's links lead.
