# Reviews

## 2027-01-08, at 848d063
"The example" is the example station with the tickets' four picks agreed: Greenhouse by Technician, Laundry by Ann, and Video calls home and Gym by Bo.

### What I tried
All of it was on the built server, with Chromium for the page.
- About 10,000 random edits, pickings, shortfalls, offers and ticks, against a model written for this review. That took in 310 plans, every pick sent twice at once, and 10 kills. There was no difference and no panic.
- Double clicks, double taps and double Enters on the offer button, odd figures and names, old screens, a visitor, crew calling a technician's routes, and a disabled person's open page.
- A PDF of the list, a phone's width, ticking during an outage, and a data file cut short, which the server refuses.
- 300 loads with 8 people and 8 open pages. 110 picks took 2 seconds, and 211 ticks took 3.

I didn't try a tick's 12 hours, or a clock that's set back.

### Bugs, worst first
**1. The list passes an old printout that switches off an essential.**
- Input: in the example, add Medicine fridge, 40 W at Main block M9, and leave its kind at the form's default, Comfort. Print the list. It says "Medicine fridge is new, so nobody has agreed to switch it off.", and its step 1 switches the fridge off. Then mark the fridge essential, and compare the screen with the copy.
- Right answer: someone who does what the screen says ends up printing again. No step may switch off an essential, the paper is all that the crew have if the server loses power, and the ticket wants the screen to say to print again after any change.
- What it did: the screen has just the same one line, and "Print the list again if your copy doesn't show all of these." The copy does show it, so it stays on the wall. The Loads screen's notice is the same as before too. No change was undone, so this isn't the limit that README.md gives.
- Two more inputs do the same:
  - Add Hot tub, a comfort at Annex A6, and Medicine fridge, an essential at Annex A7, each of 20 W. Print, and then swap their breakers. The lines don't change, and the copy's step 1 sends someone to A6, which is now the fridge.
  - Make Surgery need Heating. Print, and then make it need Hot water tank too. The only line is "Surgery now needs different loads." both times, and the copy's step 3 switches off the tank.

**2. An offer is hidden, and can't be taken back, when no step is left.**
- Input: in the example station, Ann picks alone. She picks Music room and then passes. In a shortfall she offers it, and the technician marks Music room essential.
- Right answer: the list says that her offer stands, with "Take it back". NOTES.md says so of any offered pick that has to stay on for an essential. Its other rule, that there's no section when there are no steps, doesn't end the offer.
- What it did: her list has no word of the offer, and no button. The offer does stand, and once Music room is a comfort again it's back as "Offered".

**3. Someone can take a name that reads exactly like another's.**
- Input: in the example, Bo changes his name to U+202E (right-to-left override) followed by "nnA".
- Right answer: it's refused, or doesn't show as "Ann". NOTES.md says that two people can't take the same name, and that characters which don't show make no difference.
- What it did: it was accepted, and Bo's step reads "Video calls home, picked by Ann", just as Ann's own does. "Ann" followed by U+2800 (a blank Braille cell) is accepted too, and so is U+2800 alone. It takes a deliberate trick, and gives him none of Ann's turns or offers.

### Known gaps, for the owner to decide
I saw each of these, and each could hurt someone.
- **A disabled technician can get back in.** Cy invited a second address as a technician, and was disabled. He accepted the invitation, and disabled the technician who had disabled him. README.md warns of this, but Disable doesn't.
- **A change that's undone leaves no notice.** After Hot showers moved to M9 and back, neither screen said anything, though a copy printed in between has the wrong breaker.
- **Ending a shortfall leaves no notice.** A copy printed during one has the due loads on its main list, and the offers' order. Only README.md says to print again.
- **An offer can save less than its step showed,** which is the open question in NOTES.md. At 32,000 W, Greenhouse's step has 4.1 kW, which would be enough. Once offered it has 2.4 kW, and Bo still loses Gym. Nothing says so before the press.
- **An offer from an old screen counts in a later shortfall** on the same list, since nothing in it says which shortfall it was for.
- **Ticks made while the server is down stay ticked, and are then lost.** The boxes were still ticked two minutes into an outage, with a notice that they may not have been saved. They emptied when the server came back, and its notices didn't name the loads.

### Noticed
README.md's "If no technician can sign in, a new address adds another" says too little. A new ADMIN_EMAIL adds a technician even while another can sign in.

## 2027-01-08, second review, at 829d733
The code hasn't changed since the first review, so its findings stand. I looked where it didn't. "The example" is the same.

### What I tried
I used the built server with Chromium. Anything that takes hours or moves the server's clock was in a scene, and says so.
- The load form: two technicians on one load, choosing needs, a reload, and watts typed in English, German and French ways.
- Dragging the order, and a pick's or a pass's dialog left open while the picking moves on.
- Ticking by touch while others change the list, clearing during a tick, a tick's 12 hours, and the clock set both ways.
- Each sheet of the printout: A4, Letter, dark mode, with the server down, and with 50 loads in one place.
- Upgrades from the built first and second releases (987dfc6 and e6bdb49), during a picking and with a page open. Nothing was lost.
- Odd and repeated invitations, a mail relay that hangs or refuses, and a second server on the same data through a link, which is refused.

I didn't try a full disk, a restore from a backup, or any other browser.

### Bugs, worst first
**1. A need that's typed in the load form is dropped without a word.**
- Input: in the example, edit Surgery. Type "Hot water tank" in "Other loads that it needs", press Tab, and press Save. Then enter a shortfall of 31,000 W.
- Right answer: Surgery needs the tank, or the form says that it hasn't been chosen. The name is exact, and it's still in the field at Save, looking just like the other fields that were filled in. Whatever an essential needs has to stay on.
- What it did: the dialog closed as for any save, and Surgery needed nothing. The list then had Hot water tank to switch off, with no warning and no change line. It's the same without the Tab, and in "Add a load". A need only counts if its suggestion is clicked or Enter is pressed, which the form doesn't say.

**2. The printout has a sheet of essentials whose only title is "Switch-off list".**
- Input: print the example's list on A4, with the browser's usual margins and headers.
- Right answer: any sheet with loads that must stay on says so. The paper is what the crew follow when the server has no power, and they split up to do it.
- What it did: "Leave these on" ends sheet 2, with no loads under it. Sheet 3 has all 16, with their breakers, including Heating, Surgery, and Lights and alarms. Its only heading is the page's title, "Switch-off list", and with the browser's headers off it has none. On Letter, sheet 3 has eight of them, including Heating and Fuel pump.

**3. On a phone, someone else's change makes a tap tick the wrong load.**
- Input: in the example at 35,100 W, Bo has the list on a touch screen 390 px wide, and goes to tap Sauna's box. Ann offers Laundry a quarter of a second before his finger lands.
- Right answer: Sauna is ticked, or the tap is dropped with a notice. Nobody switched Music room off, and the others will skip a load that's ticked. When the rows move under a mouse, the page says "That changed just as you pressed it, so nothing was done."
- What it did: the rows moved up, and Music room was saved as off, by Bo, with no notice. Lowering the figure from 35,950 W to 35,000 W turned a tap on Sauna into a tick on Gym. Both happened at every delay that I tried, from 0.1 to 0.6 seconds. Someone who looks again can see it and untick it.
- Likewise, if Bo ticks Sauna just before Ann's tap on it lands, her tap removes his tick, and neither is told.

**4. While the server is down, a box can stay ticked for over 12 hours** (in scenes).
- Input: in the example, open the list and kill the server. Tick Sauna and Music room, and wait 13 hours.
- Right answer: both boxes are empty. NOTES.md says that a load shows as off only if it was ticked within 12 hours, and that an open page follows within a minute even if the server is down.
- What it did: both were still ticked, under "0 of 6 ticked off", until the server came back. The first review saw such ticks last two minutes, and listed that as a gap.
- A saved tick can overstay too, by a few minutes. When Sauna's is 11 h 56 min old, go from the list to Picking and kill the server. Press Back 4.5 minutes later. At 12 h 2.5 min the list still said "1 of 6 ticked off".

### Known gaps, for the owner to decide
I saw each of these, and each could hurt someone.
- **A wrong clock brings a drill's ticks back** (in scenes). Ann ticked all six loads, and five days later none counted. The server then restarted with its clock 119 hours slow, and the list said "Everything on the list is off.", with "Ann, 1 hour ago". Ticks made while the clock is two days fast vanish when it's put right, with no "Clear ticks", and come back in the same way two days later. README.md only says to keep the clock right, and a power cut is when it may not be.
- **Agreeing a new list ends the notices to print again.** I moved Hot showers to M9 and Surgery to M7, and the list said to print again. Once plan 2 was agreed, no screen said so, though plan 1's copy still sends someone to M7.
- **One person's list can still pass for the crew's.** The technician disabled Ann and Bo, started alone, and enabled them again. The list had no "Left out" line. After a rename to "Technician, Ann, and Bo", it read "Taking part: Technician, Ann, and Bo". Ann and Bo were signed out by it.
- **With the server down, one click loses the open list.** After a click on Loads had given up, Back showed only "The server can't be reached."
- **An invitation that the mail relay refuses looks sent.** Crew lists the person as invited, and only the server's log says that it gave up.

### Noticed
A scene that leaves the list open through `wait(49h)`, after a tick or a restart, fails with "The page sent more than 1000 requests with no time passing". I didn't find why. In Chromium the page sent one request every 2 seconds in both cases, over a minute or so, so I don't count it as a bug.
