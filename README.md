# What Stays Switched On

An Antarctic crew take turns to choose which comforts keep their power if a generator fails. A technician lists the station's loads and the backup generator's capacity. Each person then picks a comfort or passes, in an order that reverses every round, until nothing else fits. What's left is the switch-off list, which the crew can print, or tick off together when the day comes. If the backup gives less on the day, the list has steps that give up the picks, the latest first, and a technician can enter a shortfall to put as many of those on it as it takes. During one, anyone can offer to give up a pick of their own first. NOTES.md has the rules.

The list follows everyone's changes as they're made. **For 0.7 seconds** after someone else has moved, ticked or unticked a box on your screen, a tap or a click there either does what you meant, or does nothing and says so. After that it goes to whatever is there, so look before you tap. The limit is only for the boxes, and not for a button that has moved.

## Starting it
    ADMIN_EMAIL=you@example.com ADMIN_PASSWORD=a-long-winter stet run

Open http://127.0.0.1:8080 and sign in with those, which makes you the technician. List the loads or start from the example, invite the crew, and start a picking. `stet run` prints each invitation's link instead of mailing it.

**If you disable a technician, look over the pending invitations** under Crew, and withdraw any that you don't trust. Those that they sent still work, so one to a second address of theirs would let them back in.

To check a change, run `stet prove --thorough` and `stet test --thorough --scripts`. The tests need Node 22.15 or later, and Chromium. `slow/every_load.sh` is a longer run of the largest station.

## What's proved
A *plan* is one picking and its outcome, and the *board* is the screen that shows it. The *list* says what to switch off. Read these with "Where the proofs stop", below.

**Power**
- A total counts each load that's on exactly once, however many picks need it.
- A plan starts with the station's loads and capacity, and with nothing on but the essentials and what they need.
- A pick switches on its comfort and all that it needs, however indirectly, and nothing else. What a plan has kept on is never taken out of it.
- Starting a plan or taking a turn never goes over its capacity, or leaves off an essential or something that a running load needs.

**Turns**
- The first round goes in the plan's order, and each round reverses the last. Nobody is in the order twice, or goes twice in a round.
- Your pick or pass is accepted exactly when it's your turn, it was sent for that very turn, and any pick is a comfort that's still off and fits. So the same press can't count twice. The choice that you sent is the one that's saved.
- No request of any kind takes a turn for someone else, takes two turns of a plan at once, or changes an earlier turn or a plan that has ended.
- Unless it's called off, a plan is agreed exactly when no comfort that's left fits, or everyone has passed since the last pick.
- The page asks before it sends a pass. That proof rests on Stet's experimental model of a page.

**The board**
- It says that a comfort fits exactly when that pick would be accepted, and shows the watts that it would add.
- It has the right spare watts, and says that it's your turn exactly when it is. It calls a plan agreed exactly while that plan is in force.
- Before you confirm a pick, the page works out which other comforts would no longer fit. That calculation is right.

**The list**
- It comes from the newest agreed plan. It switches off that plan's loads that weren't kept on, and the loads of any steps that are due. Every other load is under "Leave these on". Each of today's loads is there once, as it is today.
- It's called unsafe exactly when following it would go over the capacity or a shortfall's figure, or cut off an essential or anything that's needed by a load that it leaves on. The first screen is told so in just the same cases.
- It has the right figure for how far the essentials and their needs are over what the backup gives, and is called unsafe whenever they're over. That its warning then gives that figure, and doesn't say to pick again, is only tested.
- It says that the station has changed exactly when a load has come or gone, or the capacity or a load's name, place, breaker, watts, kind or needs differ from the plan's. That each change gets its own line is only tested.
- Its edition goes up at every change to a load, the capacity, the shortfall, the offers or which plans are agreed. Any other request leaves it as it is. That the list's loads, breakers, figures and steps depend on nothing else is only tested.
- The list and each board name those who took part, in the first round's order, and those who were recorded as left out. Finding who was left out, and looking up and sorting the names, is only tested.

**If the backup gives less**
- No step switches off an essential, or anything that's needed by a load that's still on after it.
- Each step has just the loads that were only on for its pick, by today's kinds and needs. Any that aren't essential, picked or needed by one of those go first. No step is empty, and after the last one nothing is on but essentials and what they need.
- With no offers, the steps go back through the plan's picks from last to first. That those picks are listed in the order they were made is only tested, and so are the steps' titles.
- Each step shows its loads with today's names, places, breakers and watts, and the right total for what it leaves on.
- In a shortfall, what's left on fits the figure whenever the essentials and their needs do, and no more steps are due than that takes. With no shortfall, none is due.
- The figure that counts, on the list and the first screen too, is the saved one or the capacity, whichever is less.
- A shortfall can only be entered once a list has been agreed, and within the capacity. It's saved with who entered it and when.
- Entering or ending a shortfall changes no plan, load or capacity. It can't be ended from a screen that shows a different figure.

**Offers**
- Your offer is accepted exactly when there's a shortfall and it's for your own pick on the list in force. It goes after the other offers. Taking it back removes just that one, and doing either twice changes nothing.
- Nobody can make or take back an offer for you. All offers end when the shortfall ends or another list is agreed, so with no shortfall the steps are in their usual order. That other requests leave the offers as they were, in the same order, is only tested.
- Offered picks are given up first, in the order that they were offered. But a load stays on for as long as an essential or a remaining pick needs it, even if it was offered.
- A pick that hasn't been offered never moves ahead: whatever the usual steps switch off before it is already off when its step comes.
- At any figure, offers never cost you a pick that you haven't offered.

**Ticks**
- The server sends the list's ticks from the last 12 hours by its clock, and no older one. A tick is dated when it's made, and ticking the load again within those hours changes nothing.
- A tick is in the name of whoever made it, and is for a load that an agreed plan switches off, or that's in a step that's due.
- On the list in force, a step's load loses its tick as soon as it stops being due, including when the shortfall ends.
- A load loses its tick when its place or breaker changes.

**Who may do what**
- Only a technician can change the loads, the capacity or someone else's name, start or call off a picking, or enter or end a shortfall.
- Nobody can take a name that someone else has, though they can take one that's been made to look like it.
- There's one picking at a time, and the loads and the capacity can't change during it.
- Nobody can clear the capacity, go over 300 loads, or leave a load needing one that isn't listed.
- Only you can change your shortlist, and the server opens it only for you. Reading or changing your own tells you nothing about anyone else's.

**Where the proofs stop**
- They end at the server's reply, apart from the question before a pass and the calculation before a pick. What the page draws and prints is only tested, including the list's totals and progress.
- They start from what's been saved. That a load, the capacity or a shortfall's figure is saved as it was typed, and a tick on the load that was ticked, is only tested.
- Which spellings count as the same name, place or breaker is only tested.
- They trust Stet's store, and its word for who is calling and whether they're a technician.
- Most are about requests that finish, so they don't rule out one that stops with an internal error.
- They cover the changes that this release makes, and not data that another release saved.

## What's checked as it runs
- That two loads can't be given the same breaker is checked on every change, and isn't proved.
- The proved rules in src/state.stet that have names are also checked on every change, and a `where` holds every saved plan to its capacity, essentials and needs.
- A new release checks the saved rows for too many loads, a need that isn't listed, or an unfinished plan that isn't the newest.

## What's only tested
- How the page draws each reply, and that it sends back the turn number and the comfort that it showed. src/model.tests plays generated stations through the page, and compares it with a plain model.
- The words and figures in a warning, the order of a list, the board's log and coming turns, the figures for the essentials, the history, the name beside a tick, the name and time beside a shortfall, the printout, and the notices to print it again, with their edition.
- That an open page drops a tick when it runs out, that a tick from before a move is refused if it arrives late, and that other edits leave a tick alone. src/tick_model.tests compares generated ticks, moves and waits with a plain model.
- That a load is saved with just the needs that its form shows. src/load_form.tests tries generated typing, keys and clicks.
- That each printed sheet has the heading for the steps or the loads to leave on that are on it. test/printed_sheets.mjs reads Chromium's PDFs, on 28 kinds of paper and with up to 300 loads. The browser does the repeating, so look over the sheets if you print from another one.
- That a tap within 0.7 seconds of someone else's change does what was meant or says that it did nothing, and that other taps work at once. src/taps.tests tries generated changes and pauses in Chromium.
- Which steps are marked "Offered" and have a button, and the lines for offers that have no step.
- That a shortfall's figure can't be changed from an old screen, and that a shortfall lasts until it's ended. src/shedding_model.tests compares generated edits, plans, shortfalls, offers and ticks with a plain model.
- That a valid request is accepted, apart from a pick, a pass, calling off, an offer or taking one back.
- That a plan has the people and the order that the technician chose, the drawing of lots, that loads have their own names, which typed words count as the same, and signing in and the accounts.
- That no other route gives away a shortlist, or that someone has one, and that only a technician sees email addresses.

The tests include double clicks, races, lost replies, old screens, crashes, power cuts, a station of 300 loads, and data from two earlier releases.

## Reading the code
Start with src/plan.stet, which has the rules of a picking, and src/wiring.stet, which follows what loads need. src/state.stet has what's saved and how it may change. src/offers.stet prices the board, src/switch_off.stet makes the list, and src/ticks.stet keeps its ticks. src/shedding.stet works out the steps and which are due, src/shortfall.stet takes the figure, src/step_offers.stet takes the offers, and src/due_ticks.stet ends the ticks of steps that are no longer due. src/editions.stet says which changes make a new edition. Most claims are beside their code, and the longer proofs are in src/proofs/. The page is in site/src/, where tap_guard.stet drops a tap on a box that has just changed.

The page uses Stet's look, data table, sortable list, MultiSelect, dialogs, menus and icons. It leaves these:
- The data table for the switch-off list, its steps and the history. Nobody should be able to filter a row out of an emergency checklist, and the history is a short list of links.
- The tree view for what a load needs, since needs can be shared or circular.
- Toasts, tabs and tooltips. Each result shows in place, each screen has its own address, and nothing important needs hovering. The message for a dropped tap isn't a toast, since that could take the next tap, and would still be there after one that worked.

## Putting it online
One server is for one station. It may lose power with everything else, so keep a printed list by the breakers.

A printout is up to date if it has the edition that's on the screen. **After you restore a backup, replace every printout,** since the edition goes back with the rest of the data, and its numbers are then used again.

Ticks go by the server's clock, so keep it right. Clear the ticks when you upgrade from the first release, which didn't end them when a load moved. Take a backup first, since an earlier release may refuse the plans that this one saves, its shortfall, its offers or its edition.

For a hosting service, run `stet release --verify --target x86_64-linux-gnu` and then `stet deploy docker`, which adds a Dockerfile and out/backup. Ship everything in out/, and give it these settings. `stet doc DEPLOY BACKUPS` has the rest.
- HOST=0.0.0.0 serves other machines, and PORT is 8080 by default. HOSTS lists the names that people call it by, separated by commas, such as notes.example.com or a router's nas.lan or nas.fritz.box. The server refuses any other, apart from an address or a local name such as localhost.
- STET_BEHIND_PROXY=https says that a proxy in front of it handles TLS. With no proxy, as on a local network, set it to `none`. Passwords and cookies then travel unencrypted.
- DATA is the folder that it saves in, which has to be on a disk that lasts. After the first start, set DATA_THERE=1, so that it won't start empty if that disk is missing. Back it up with `out/backup --from FOLDER --to NEW_FOLDER`, and never with cp.
- ADMIN_EMAIL and ADMIN_PASSWORD add a technician. Use an address that's yours, since its mail can reset the password. If no technician can sign in, a new address adds another. Technicians can demote or disable each other.
- SMTP is the mail relay's HOST:PORT, and SMTP_LOGIN is user:password@HOST if it needs a login. MAIL_FROM is the sender's address, and SITE_URL is where a mail's links lead. Nobody can be invited without them.
