# Routes Back to Work

A charity's planner for getting refugees back into their trades. A researcher keeps a catalogue of occupations, qualifications and accepted foreign credentials. A coach records what a client holds, compares the occupations, and gets a timeline of the missing courses, with their fees set against the client's budget. They can print it, and record bookings and results as the client goes.

    ADMIN_EMAIL=you@example.com ADMIN_PASSWORD=choose-one stet run --watch

That needs Node 22.15 or later. Open http://127.0.0.1:8081 and sign in. To try it out, load the example catalogue from Occupations, and then add a client. Invite coaches and researchers from People, and `stet run` prints their mail. [NOTES.md](NOTES.md) has the rules and the open questions.

## What's proved
`stet prove` shows this of the route that the server sends a coach, for every saved catalogue and client:
- It never includes something that the client holds, or holds an accepted equivalent of.
- It has every missing course that the job or another of its courses needs, and no others, in the order that they start.
- No course starts before its prerequisites end, whether they're on the route or have had their result, even one that was then corrected. A prerequisite holds nothing up if the client has an accepted equivalent of it.
- Each course is there once, at the catalogue's fee. If it has a date, that's a listed one, and it lasts the listed length.
- A booking that still works is kept. Any other course is on its earliest possible date once the client is free, and only lacks a date if none is possible. A session that has its result isn't planned again.
- The finishing date is the last day of whichever course ends last. There's none if a course has no date.
- The total is the sum of the courses' fees. What's to spare, or over, is exactly the budget less that total and what's been spent.

The comparison of occupations and the list of clients leave none out, and give the same number of courses, finishing date and amount to spare as each route does. An occupation's own route is the planner's for someone who holds nothing.

Of changes to a client:
- A booked session's result is accepted from its last day on, and only once, even if the route no longer uses that booking. The course has to be in the catalogue still, the coach's screen up to date, and what's been spent within its limit.
- A result adds the catalogue's fee to what's been spent, marks the session with its last day, and adds the qualification just if they passed. It leaves their other details, their occupation and their coach alone.
- A new booking never replaces one whose result is due.
- Booking, cancelling, choosing an occupation, and editing their holdings or their details each change only that part of the client, who keeps their coach. A handover only changes their coach. So none of those unmarks a session that has its result. These claims are only about the client who is named, and a mutation that's added later needs its own.

And of the whole server:
- A saved client can only be read through one function, which gives them to their coach and to nobody else.
- Nothing that happens to someone else's client changes the reply, or the refusal, when a user asks for any client's details, holdings, route or comparison, or for their own account. Their list has only their own clients.
- Only their coach can change, hand over or delete a client.
- A coach can't change the catalogue.
- The check for circles always ends, and only refuses a catalogue whose prerequisites do go round in one.

The proofs stop at what a query returns and what a mutation saves. They trust Stet's store and sign-in, and say nothing of a call that panics, or of how long a reply takes. If a saved client had two bookings for one course, which no mutation makes, their route would follow just one. A result that was saved before sessions kept their last days only holds up later courses while its pass is still held.

## What's only tested
- All that the page does: drawing the timeline, writing out the figures, offering each result that's due, and saying "The fees fit" when the amount to spare isn't negative.
- Working out today's date in the charity's time zone.
- The rest of a route and of the lists: which courses each one is said to wait for, the list of requirements, why a booking is ignored, a client's next course, and the order of the occupations.
- That a valid change other than a result is accepted, which dates can be booked, who can take on or receive a client, and accounts.
- That no other reply gives a client away. Tests compare what another coach, a researcher and an admin are sent, with a client who has bookings and results and without. Another does that for a former coach, as the new one records results, deletes the client or hands them on.

## What's checked as it runs
Before it saves a change, the server checks that prerequisites don't form a circle, that the catalogue doesn't refer to a removed entry, and that only an admin sets someone else's name. Those checks are tested too.

## Running the tests
`stet test --thorough --scripts` runs the tests. They include screens that are out of date, people acting at once, lost replies and crashes.

## Reading the code
Start with src/catalogue.stet and src/client.stet for the data, src/planner.stet for the routes, and src/state.stet and src/access.stet for the rules. src/promises.stet says what's proved of a route, and src/privacy.stet of other people's clients. The page is in site/src/. Its tests are in src/scenes/, and beside the exports that they use.

The page uses Stet's look, data tables, comboboxes, dialogs, menus, tabs, toasts and tooltips. It leaves out these parts:
- extra/data_table for a route's courses, which are numbered to match the timeline, and so mustn't be sorted or paged.
- extra/tree_view for prerequisites, since a tree would show a shared course twice.
- extra/zoomable for the timeline, which always fits its width and has to print. It's drawn by hand, since there's no part for charts.

## Putting it online
Stet's pages are experimental. Whoever can read the server's data, its backups or its mail can get at every client, so guard those.

For a hosting service, run `stet release --verify --target x86_64-linux-gnu` and then `stet deploy docker`, which adds a Dockerfile and out/backup. Ship everything in out/, and give it these settings. `stet doc DEPLOY BACKUPS` has the rest.
- HOST=0.0.0.0 serves other machines, and PORT is 8080 by default. HOSTS lists the names that people call it by, separated by commas, such as notes.example.com or a router's nas.lan or nas.fritz.box. The server refuses any other, apart from an address or a local name such as localhost.
- STET_BEHIND_PROXY=https says that a proxy in front of it handles TLS. With no proxy, as on a local network, set it to `none`. Passwords and cookies then travel unencrypted.
- DATA is the folder that it saves in, which has to be on a disk that lasts. After the first start, set DATA_THERE=1, so that it won't start empty if that disk is missing. Back it up with `out/backup --from FOLDER --to NEW_FOLDER`, and never with cp.
- ADMIN_EMAIL and ADMIN_PASSWORD add an admin. Use an address that's yours, since its mail can reset the password. If no admin can sign in, a new address adds another. Any admin can demote or disable the others.
- TZ is the charity's time zone, such as Europe/London, which decides what today's date is.
- SMTP is the mail relay's HOST:PORT, and SMTP_LOGIN is user:password@HOST if it needs a login. MAIL_FROM is the sender's address, and SITE_URL is where a mail's links lead.
