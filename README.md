# What Stays Switched On

An Antarctic crew take turns to choose which comforts keep their power if a generator fails. A technician lists the station's loads and the backup generator's capacity. Each person then picks a comfort or passes, in an order that reverses every round, until nothing else fits. What's left is the switch-off list, which the crew can print, or tick off together when the day comes. NOTES.md has the rules.

## Starting it
    ADMIN_EMAIL=you@example.com ADMIN_PASSWORD=a-long-winter stet run

Open http://127.0.0.1:8080 and sign in with those, which makes you the technician. List the loads or start from the example, invite the crew, and start a picking. `stet run` prints each invitation's link instead of mailing it.

To check a change, run `stet prove --thorough` and `stet test --thorough --scripts`. The tests need Node 22.15 or later, and Chromium.

## What's proved
- A turn switches on the picked comfort and all that it needs, however indirectly, and nothing else.
- Starting a plan or taking a turn never goes over its capacity, or leaves off an essential or something that a running load needs. That's also a `where` on every saved plan. The sum of the watts, which counts each load once, is only tested.
- No mutation lets anyone pick or pass out of turn, takes two turns of a plan at once, or changes an earlier turn or a plan that has ended.
- A plan accepts a turn exactly when it's that person's, it has the next turn's number, and it's a pass or a comfort that's still off and fits. So the same press can't count twice. That the page sends the right number is only tested.
- The first round's seats are in order, and each round reverses the last. Finding the person in a seat is only tested.
- Only a technician can change the loads or the capacity, or start or call off a picking. While the newest plan is being picked, the loads and the capacity can't change, and no other can start.

The proofs take Stet's store on trust.

## What's only tested
Everything on the page is, including the switch-off list and its warnings. So are when a picking ends, the drawing of lots, the ticks, the accounts, and that nobody else can see your shortlist. The tests include double clicks, races, lost replies, old screens, restarts and a station of 300 loads.

## Reading the code
Start with src/plan.stet, which has the rules of a picking, and src/wiring.stet, which follows what loads need. src/state.stet has what's saved and how it may change. The page is in site/src/.

The page uses Stet's look, data table, sortable list, MultiSelect, dialogs, menus and icons. It leaves these:
- The data table for the switch-off list and the history. Nobody should be able to filter a row out of an emergency checklist, and the history is a short list of links.
- The tree view for what a load needs, since needs can be shared or circular.
- Toasts, tabs and tooltips. Each result shows in place, each screen has its own address, and nothing important needs hovering.

## Putting it online
One server is for one station. It may lose power with everything else, so keep a printed list by the breakers.

For a hosting service, run `stet release --verify --target x86_64-linux-gnu` and then `stet deploy docker`, which adds a Dockerfile and out/backup. Ship everything in out/, and give it these settings. `stet doc DEPLOY BACKUPS` has the rest.
- HOST=0.0.0.0 serves other machines, and PORT is 8080 by default. HOSTS lists the names that people call it by, separated by commas, such as notes.example.com or a router's nas.lan or nas.fritz.box. The server refuses any other, apart from an address or a local name such as localhost.
- STET_BEHIND_PROXY=https says that a proxy in front of it handles TLS. With no proxy, as on a local network, set it to `none`. Passwords and cookies then travel unencrypted.
- DATA is the folder that it saves in, which has to be on a disk that lasts. After the first start, set DATA_THERE=1, so that it won't start empty if that disk is missing. Back it up with `out/backup --from FOLDER --to NEW_FOLDER`, and never with cp.
- ADMIN_EMAIL and ADMIN_PASSWORD add a technician. Use an address that's yours, since its mail can reset the password. If no technician can sign in, a new address adds another. Technicians can demote or disable each other.
- SMTP is the mail relay's HOST:PORT, and SMTP_LOGIN is user:password@HOST if it needs a login. MAIL_FROM is the sender's address, and SITE_URL is where a mail's links lead. Nobody can be invited without them.
