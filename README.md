# What Stays Switched On

This is a web app in which an Antarctic crew agree which comforts keep their power if a generator fails. A technician lists the station's electrical loads and the backup generator's capacity. Each person then picks a comfort or passes, in an order that reverses every round, until nothing else fits or everyone has passed. A *plan* is one such picking and its outcome, and the *board* is the screen that shows it.

Whatever wasn't kept on goes on the *switch-off list*, which the crew can print, or tick off together when the day comes. In case the backup gives less than its capacity, the list also has *steps* that give up the picks, the latest first. A technician can enter that lower figure as a *shortfall*, which makes as many steps *due* as it takes. Anyone can then *offer* to give up a pick of their own first. The list's *edition* tells the crew whether a printout is up to date.

SPEC.md is the owner's brief, and NOTES.md has the rules in full.

## Try it
Start the server from this folder. It saves in the folder data, so begin without one to see the figures below.

    ADMIN_EMAIL=you@example.com ADMIN_PASSWORD=a-long-winter stet run

1. Open http://127.0.0.1:8080 and sign in with that address and password. You are the technician.
2. Go to **Loads** and press **Start from an example**. The whole station draws 47.5 kW, and the backup carries 36 kW. The essentials take 24.45 kW, which leaves 11.55 kW spare.
3. Go to **Picking**, and press **3. Start a picking** and then **Start with 1 person**.
4. Pick these four comforts in order, and confirm each with **Keep it on**. Nothing else then fits, so the screen says "Plan 1 is agreed".

   | Pick | What it brings with it | It takes | It leaves spare |
   |-|-|-|-|
   | Greenhouse | Water pump and Annex ventilation | 4.1 kW | 7.45 kW |
   | Laundry | Hot water tank | 5.2 kW | 2.25 kW |
   | Video calls home | Wi-Fi and Satellite dish | 900 W | 1.35 kW |
   | Gym | Nothing that isn't on already | 1.3 kW | 50 W |

5. Press **See what to switch off**. The list has Sauna, Music room, Coffee machine, Bread oven, Film projector and Hot showers. They come to 11.55 kW, and 35.95 kW stays on. Tick Sauna, and it says "1 of 6 ticked off, with 5.55 kW to go."
6. Press **Enter a shortfall**, and save 31000. The steps for Gym, Video calls home and Laundry are now due, so 18.95 kW goes off and 28.55 kW stays on.

To pick with other people, invite them under **Crew** before you start. `stet run` prints each invitation's link instead of mailing it.

## What's proved
- **Power.** A plan starts with the station's loads and capacity, and with only the essentials and their needs on. A pick adds its comfort and all that it needs, and nothing else. Each load counts once. A plan never goes over its capacity, or leaves off an essential or something that a running load needs.
- **Turns.** The order reverses every round, and nobody goes twice in one. A pick or a pass is accepted exactly when it's your turn, it was sent for that turn, and any pick is a comfort that's off and fits. No request takes two turns, or changes an earlier turn or a plan that has ended. Unless it's called off, a plan is agreed exactly when nothing else fits or everyone has passed since the last pick. The page asks before it sends a pass.
- **The board.** It says that a comfort fits exactly when it does, and that it's your turn exactly when it is. It has the right watts for each comfort and for what's spare. The calculation of which comforts a pick would squeeze out is right. The board and the list name those who took part, and those who were recorded as left out.
- **The list.** It comes from the newest agreed plan, and has each of today's loads once, either to switch off or to leave on. It switches off just what that plan didn't keep, and the loads of the due steps. It and the first screen warn exactly when following it would overload the backup, or cut off an essential or something that's still needed. It has the right figure for how far the essentials are over what the backup gives, and it reports a change exactly when the capacity or the loads differ from the plan's, apart from their pictures.
- **The edition.** It goes up exactly when a load, the capacity, the shortfall, the offers or the agreed plans change.
- **Steps.** Each has just the loads that were only on for what it gives up, and the right total for what it leaves on. None switches off an essential or something that's still needed. In a shortfall, what's left on fits the figure whenever the essentials and their needs do, and no more steps are due than that takes. With no shortfall, none is due. A shortfall never changes a plan.
- **Offers.** Yours is accepted exactly when there's a shortfall and it's for your own pick on the list in force. Nobody else can make it or take it back. Offered picks go before the others, in the order that they were offered, and offers never cost you a pick that you haven't offered. All offers end with the shortfall, or when another list is agreed.
- **Ticks.** A tick has the name of whoever made it, and is for a load that's to go off. The server sends the ticks of the last 12 hours by its clock, and no older one. A load loses its tick when it moves, and on the list in force, when its step stops being due.
- **Who may do what.** Only a technician can change the loads, the capacity or someone else's name, start or call off a picking, or enter or end a shortfall. There's one picking at a time, and the station can't change during it. Nobody can take another's name, clear the capacity, go over 300 loads, or leave a load needing one that isn't listed. Only you can open or change your shortlist of starred comforts.

The proofs trust Stet's store, its word for who is calling, and its experimental model of a page. They cover the changes that this release makes, and not data that another release saved. Most don't rule out a request that stops with an internal error.

## What's only tested
- Everything that the page draws and prints is only tested, including its totals, the words of its warnings and the headings on each printed sheet. So are the 0.7 seconds below, and that the page sends the turn and the load that it showed.
- That loads, figures, ticks and the order of a picking are saved as they were entered is only tested. So is accepting a valid request, apart from a turn, calling off, an offer or taking one back.
- The order of a list, each change's own line, the steps' titles and marks, the history, the board's log and the other figures for the essentials are only tested. So are looking up people's names, finding who was left out, and reading a plan's picks in the order that they were made.
- That two lists with one edition have the same loads, figures and steps is only tested. So is that other requests leave a shortfall, an offer or a tick alone, and that an old screen can't change a figure or tick a load that has moved.
- Which spellings count as the same name, place or breaker is only tested, and so is that loads have their own names. That no two loads share a breaker isn't proved, but is checked on every change.
- Signing in, the accounts and drawing lots are only tested. So is that no other route gives away a shortlist or an email address.

The tests include plain models of the picking, the steps and the ticks, which they compare with generated runs. They also try double clicks, races, lost replies, crashes, power cuts, a station of 300 loads, and data from two earlier releases.

## Known limits
**Printouts**
- The server may lose power with everything else, so keep a printed list by the breakers.
- After you restore a backup, replace every printout. The edition goes back with the rest of the data, and its numbers are then used again.
- Only the edition shows that a printout is out of date after a change has been undone, a shortfall has ended or another list has been agreed. The Loads screen has no notice then.
- Printing has only been tried in Chromium. If you use another browser, check that each sheet repeats its section's heading.

**Ticks**
- For 0.7 seconds after someone else has moved, ticked or unticked a box on your screen, a tap there either does what you meant, or does nothing and says so. After that it goes to whatever is there, so look before you tap. A button that has moved has no such guard, so someone with two picks can offer the wrong one, and has to take it back.
- A tick that's made while the server is down isn't saved. Its box stays ticked for as long as the outage lasts, even past 12 hours, and then empties with a notice that doesn't name the load.
- While the server is down, a saved tick can show for some minutes past its 12 hours if you come back to the list with Back. If you leave the list for long, Back can't bring it back at all.
- Ticks go by the server's clock, so keep it right, above all after a power cut. A clock that's slow can bring back a drill's ticks. Ticks that are made while it's fast vanish when it's put right, and come back when their time comes round.

**Offers**
- An offered step can save less than it showed, since it leaves behind what other picks need, and nothing says so before the press. In the example at 32,000 W, Greenhouse's step has 4.1 kW, but only 2.4 kW once it's offered.
- If no step is left, the list doesn't show an offer whose pick has to stay on, and has no button to take it back. The offer still stands.
- An offer from an old screen counts in a later shortfall on the same list.

**People**
- A disabled technician's invitations still work, so one to a second address of theirs would let them back in. Disable doesn't warn of that. Look over the pending invitations under Crew, and withdraw any that you don't trust.
- An invitation that the mail relay refuses still looks sent. Only the server's log says that it gave up.
- Someone can take a name that reads like another's, or looks blank, with characters such as a right-to-left override or an empty Braille cell. That gives them none of the other's turns or offers.
- A technician can make one person's list pass for the crew's. Anyone who is disabled when a picking starts isn't named as left out, and one name can be made to read like several.

**Tests**
- A scene that leaves the list open through a restart and then `wait(49h)` fails, saying that the page sent over 1000 requests with no time passing. The cause isn't known, and it hasn't been seen in Chromium.

## Changing it
Check a change with `stet prove --thorough` and then `stet test --thorough --scripts`. The tests need Node 22.15 or later, and Chromium. `slow/every_load.sh` is a longer run of the largest station, and AGENTS.md has the project's habits.

The server is in src/, the page is in site/src/, and what both use is in share/. Most claims are beside their code, and the longer proofs are in src/proofs/.

| For | Read, in src/ |
|-|-|
| A picking, and what loads need | plan.stet and wiring.stet, which are the place to start |
| What's saved, and how it may change | state.stet, and a file for each subject in rules/ |
| The board | board.stet and comforts_left.stet |
| The list | switch_off.stet makes it, from the plan that agreement.stet says is in force and from conditions.stet. drift.stet has its warnings, and editions.stet its edition |
| The steps | shedding.stet, shortfall.stet and step_offers.stet |
| The ticks | ticks.stet and due_ticks.stet |

The page uses Stet's look, data table, sortable list, MultiSelect, dialogs, menus and icons. It leaves these:
- The data table for the switch-off list, its steps and the history. Nobody should be able to filter a row out of an emergency checklist, and the history is a short list of links.
- The tree view for what a load needs, since needs can be shared or circular.
- Toasts, tabs and tooltips. Each result shows in place, each screen has its own address, and nothing important needs hovering. The message for a dropped tap isn't a toast, since that could take the next tap, and would still be there after one that worked.

## Putting it online
One server is for one station. Take a backup before you upgrade, since an earlier release may refuse what this one saves. If you upgrade from the first release, clear the ticks too, since it didn't end them when a load moved.

For a hosting service, run `stet release --verify --target x86_64-linux-gnu` and then `stet deploy docker`, which adds a Dockerfile and out/backup. Ship everything in out/, and give it these settings. `stet doc DEPLOY BACKUPS` has the rest.
- HOST=0.0.0.0 serves other machines, and PORT is 8080 by default. HOSTS lists the names that people call it by, separated by commas, such as notes.example.com or a router's nas.lan or nas.fritz.box. The server refuses any other, apart from an address or a local name such as localhost.
- STET_BEHIND_PROXY=https says that a proxy in front of it handles TLS. With no proxy, as on a local network, set it to `none`. Passwords and cookies then travel unencrypted.
- DATA is the folder that it saves in, which has to be on a disk that lasts. After the first start, set DATA_THERE=1, so that it won't start empty if that disk is missing. Back it up with `out/backup --from FOLDER --to NEW_FOLDER`, and never with cp.
- ADMIN_EMAIL and ADMIN_PASSWORD add a technician. Use an address that's yours, since its mail can reset the password. Each new address adds another, even while a technician can still sign in. Technicians can demote or disable each other.
- SMTP is the mail relay's HOST:PORT, and SMTP_LOGIN is user:password@HOST if it needs a login. MAIL_FROM is the sender's address, and SITE_URL is where a mail's links lead. Nobody can be invited without them.
