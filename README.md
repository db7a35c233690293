# Routes Back to Work

A charity's planner for getting refugees back into their trades. A researcher keeps a catalogue of occupations, qualifications and accepted foreign credentials. A coach records what a client holds, compares the occupations, and gets a timeline of the missing courses, with their fees set against the client's budget. They can print it, and record bookings and results as the client goes.

    ADMIN_EMAIL=you@example.com ADMIN_PASSWORD=choose-one stet run --watch

That needs Node 22.15 or later. Open http://127.0.0.1:8081 and sign in. To try it out, load the example catalogue from Occupations, and then add a client. Invite coaches and researchers from People, and `stet run` prints their mail. [NOTES.md](NOTES.md) has the rules and the open questions.

## What's proved
`stet prove` shows this of the planner, for every catalogue and every client:
- A route never includes something that the client holds, or holds an accepted equivalent of.
- No course starts before its prerequisites end.
- Each course is scheduled once, and the total is the sum of their fees.
- A route has every missing course that the job or another of its courses needs, and no others.
- A booking that still works is kept. Any other course is on its earliest possible date, and only lacks a date if none is possible.

And this of the whole server:
- A saved client can only be read through one function, which gives them to their coach and to nobody else.
- Only their coach can change, hand over or delete a client.
- A coach can't change the catalogue.

## What's only tested
- Passing the saved catalogue and client to the planner, and all that's made of its answer: the timeline, the finishing date, the budget and every other figure on the page.
- That nothing about a client reaches anyone else once it has been read. A test compares what another coach, a researcher and an admin are sent, with the client and without.
- Bookings, results, who can receive a handover, and accounts.
- That prerequisites never form a circle, and that the catalogue never refers to a removed entry. The server also checks both before it saves any change to the catalogue.

`stet test --thorough --scripts` runs the tests. They include screens that are out of date, people acting at once, lost replies and crashes.

## Reading the code
Start with src/catalogue.stet and src/client.stet for the data, src/planner.stet for the routes, and src/state.stet and src/access.stet for the rules. The page is in site/src/. Its tests are in src/scenes/, and beside the exports that they use.

The page uses Stet's look, data tables, comboboxes, dialogs, menus, tabs, toasts and tooltips. It leaves out these parts:
- extra/data_table for a route's courses, which are numbered to match the timeline, and so mustn't be sorted or paged.
- extra/tree_view for prerequisites, since a tree would show a shared course twice.
- extra/zoomable for the timeline, which always fits its width and has to print. It's drawn by hand, since there's no part for charts.

## Putting it online
Stet's pages are experimental. Whoever can read the server's data, its backups or its mail can get at every client, so guard those.

For a hosting service, run `stet release --verify --target x86_64-linux-gnu` and then `stet deploy docker`, which adds a Dockerfile and out/backup. Ship everything in out/, and give it these settings. `stet doc DEPLOY BACKUPS` has the rest.
- HOST=0.0.0.0 serves other machines, and PORT is 8080 by default. HOSTS lists the names that people call it by, separated by commas, such as notes.example.com or a router's nas.lan or nas.fritz.box. The server refuses any other, apart from an address or a local name such as localhost.
- STET_BEHIND_PROXY=https says that a proxy in front of it handles TLS. With no proxy, as on a local network, set it to `none`. Passwords and cookies then travel unencrypted.
- DATA is the folder that it saves in, which has to be on a disk that lasts. After the first start, set DATA_THERE=1, so that it won't start empty if that disk is missing. Back it up with `out/backup --from FOLDER --to NEW_FOLDER`, and never with cp.
- ADMIN_EMAIL and ADMIN_PASSWORD add an admin. Use an address that's yours, since its mail can reset the password. If no admin can sign in, a new address adds another. Any admin can demote or disable the others.
- TZ is the charity's time zone, such as Europe/London, which decides what today's date is.
- SMTP is the mail relay's HOST:PORT, and SMTP_LOGIN is user:password@HOST if it needs a login. MAIL_FROM is the sender's address, and SITE_URL is where a mail's links lead.
