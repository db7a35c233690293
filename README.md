# Routes Back to Work

This web app helps a charity get refugees back into their trades. A researcher lists the local occupations, the qualifications that each one requires, and the certificates that are accepted in their place. A coach records what a client already holds, and chooses an occupation. The app then shows the client's *route*, which is the courses that they still need, with dates and fees, and says whether it fits their budget.

A route fits around the client's time away, and plans no two full-time courses at once. The coach can print it, and records each booked place and each result as the client goes. [NOTES.md](NOTES.md) has the full rules.

## Try it
You need Stet, and Node 22.15 or later. Start the app from this folder:

    ADMIN_EMAIL=you@example.com ADMIN_PASSWORD=choose-one stet run --watch

Open http://127.0.0.1:8081, and sign in with that address and password. You're an admin, who can do a researcher's work and a coach's.

1. On Occupations, press "Load an example catalogue".
2. On Clients, press "Add a client", and add Amal with a budget of 700.
3. Press "Choose" beside Electrician. She has five courses to take, for £2,703.50, which is £2,003.50 over her budget.
4. Under "Already holds", enter the Diploma in Electrical Technology from Syria. Her route is now the one below, which is £553.50 over. The example's dates are counted from the Monday of the week in which you load it.

   | Course | Starts after | Lasts | Fee |
   |-|-|-|-:|
   | English B1 | 1 week | 8 weeks | £240 |
   | Wiring Regulations | 10 weeks | 3 weeks | £395 |
   | Site Safety Card | 14 weeks | 5 days | £58.50 |
   | Electrician's Assessment | 15 weeks | 5 days | £560 |
   | Total fees | | | £1,253.50 |

5. Enter IELTS too. English B1 goes, and the other three courses cost £1,013.50, which is £313.50 over.

When a provider gives her a place, press "Mark as booked" beside that course. From its last day, the same menu records whether she passed. You can invite coaches and researchers from People, and `stet run` prints their mail.

## Limits
- A place doesn't keep its provider, so the route shows whichever one the catalogue now names. Nor does it say when its fee or its length differs from the catalogue's.
- Booking a date that has no warning can still cost another place, by putting off a course that the other place needs. The route only says so once the booking is recorded.
- Removing a qualification cancels every client's pass in it for good, even if it's listed again under the same name.
- A route with more than seven full-time courses to book may not be the quickest, and says when that's so. Part-time courses count too for a client who takes one course at a time.
- A sign-in lasts 30 days, even if the browser is closed, so sign out of a shared computer.
- **An admin with a second account can get at clients.** When a coach leaves, an admin can disable their account and move their clients to someone else, unseen. Any admin can invite a second account and move them to that. Nothing prevents it, but People shows every admin who made each move, to whom and when.
- Less is promised of what earlier versions saved. An old booking may follow the catalogue's fee and length, and an old result may hold up a course that a new one wouldn't. NOTES.md has the details.

## What's proved
`stet prove` shows that these hold for every saved catalogue and client.

- A route has each course that the client is missing, once, and no others. It never includes something that they hold, or hold an accepted equivalent of.
- No course starts before its prerequisites end, by the rule about waiting in NOTES.md.
- No unbooked course clashes with another on the route, with a place on another course or with time away. None could start sooner without a clash or moving another.
- If a course on the route is booked, it has the date, fee and length that its booking kept, unless that would be too early or that session has its result.
- What's to spare is the budget less what's been spent, the route's fees and the other booked places. The comparison of occupations and the list of clients give the same figure, and the same finishing date.
- A session's result is only accepted from its last day on, and only once. It adds the booking's fee to what's been spent.
- A new booking never replaces a place that has begun, and the page only asks the server to remove a place after the coach has said yes to a question.
- A client's details, holdings, times away, route and comparison are only sent to their coach. What anyone else gets by asking for them doesn't depend on that client.
- Only their coach can change a client, and doing so leaves every other client alone. The one exception is an admin's recorded move from a disabled account, which changes nothing but their coach.
- A coach can't change the catalogue, and no change to it alters what's saved about a client.

The proofs stop at what the server returns and saves. They trust Stet's store and sign-in, and say nothing of a call that panics, or of how long a reply takes.

Three rules are checked on every change instead: prerequisites form no circle, no qualification is its own equivalent, and the catalogue refers to no entry that has been removed.

## What's only tested
- Choosing which course goes first is tested against a model that tries every date. So it isn't proved that a route ends as soon as it could, or keeps as many places as it could.
- Random histories of bookings, results and changes test that each fee is counted once throughout, and that a result for something already held moves no course.
- Tests compare what other coaches, researchers and admins are sent with a client and without one, to check that no other reply gives a client away.
- What the page shows is only tested, including the timeline, the wording of its warnings and leaving the reasons for time away off the print.
- So are accounts, today's date, which dates can be booked, the reasons that a route gives, and that a new entry is never taken for a removed one.
- A list of 200 clients, each with seven full-time courses and 100 part-time ones, is tested to arrive within two seconds.

`stet test --thorough --scripts` runs the tests, which include people acting at once, lost replies and crashes. Two more need a real browser:

    stet test src/scenes/attending.tests --browser --only "the print has"
    stet test src/scenes/places/clashing.tests --browser --only "the menu of dates"

## Reading the code
The server is in src/ and the page is in site/src/. Start with src/catalogue.stet and src/client.stet for the data, src/planner.stet for the routes, and src/promises.stet for what's proved of them. [AGENTS.md](AGENTS.md) says where the rest is, and where a new test goes.

The page uses Stet's look, data tables, comboboxes, dialogs, menus, tabs, toasts and tooltips. It leaves out these parts:
- extra/data_table for a route's courses, which are numbered to match the timeline, and so mustn't be sorted or paged.
- extra/tree_view for prerequisites, since a tree would show a shared course twice.
- extra/zoomable for the timeline, which always fits its width and has to print. It's drawn by hand, since there's no part for charts.

## Putting it online
Stet's pages are experimental. Whoever can read the server's data, its backups or its mail can get at every client, so guard those.

For a hosting service, run `stet release --verify --target x86_64-linux-gnu` and then `stet deploy docker`, which adds a Dockerfile and out/backup. Ship everything in out/, and give it these settings. `stet doc DEPLOY BACKUPS` has the rest.
- HOST=0.0.0.0 serves other machines, and PORT is 8080 by default. HOSTS lists the names that people call it by, separated by commas, such as notes.example.com or a router's nas.lan or nas.fritz.box. The server refuses any other, apart from an address or a local name such as localhost.
- STET_BEHIND_PROXY=https says that a proxy in front of it handles TLS. With no proxy, as on a local network, set it to `none`. Passwords and cookies then travel unencrypted.
- DATA is the folder that it saves in, which has to be on a disk that lasts. After the first start, set DATA_THERE=1, so that it won't start empty if that disk is missing. Back it up with `out/backup --from FOLDER --to NEW_FOLDER`, and never with cp.
- ADMIN_EMAIL and ADMIN_PASSWORD add an admin. Use an address that's yours, since its mail can reset the password. If no admin can sign in, a new address adds another. Any admin can demote or disable the others.
- TZ is the charity's time zone, such as Europe/London, which decides what today's date is.
- SMTP is the mail relay's HOST:PORT, and SMTP_LOGIN is user:password@HOST if it needs a login. MAIL_FROM is the sender's address, and SITE_URL is where a mail's links lead.
