# Reviews

## 2027-01-08, at 848d063
"The example" is the example station with the tickets' four picks agreed: Greenhouse by Technician, Laundry by Ann, and Video calls home and Gym by Bo.

### What I tried
All of it was on the built server, with Chromium for the page.
- About 10,000 random edits, pickings, shortfalls, offers and ticks, against a model written for this review. That took in 310 plans, every pick sent twice at once, and 10 kills. There was no difference and no panic.
- Double clicks, double taps and double Enters on the offer button, odd figures and names, old screens, a visitor, crew calling a technician's routes, and a disabled person's open page.
- A PDF of the list, a phone's width, ticking during an outage, and a data file cut short, which the server refuses.
- 300 loads with 8 people and 8 open pages. 110 picks took 2 seconds, and 211 ticks took 3.

I didn't try a tick's 12 hours, or a clock that's set back.

### Bugs, worst first
**1. The list passes an old printout that switches off an essential.**
- Input: in the example, add Medicine fridge, 40 W at Main block M9, and leave its kind at the form's default, Comfort. Print the list. It says "Medicine fridge is new, so nobody has agreed to switch it off.", and its step 1 switches the fridge off. Then mark the fridge essential, and compare the screen with the copy.
- Right answer: someone who does what the screen says ends up printing again. No step may switch off an essential, the paper is all that the crew have if the server loses power, and the ticket wants the screen to say to print again after any change.
- What it did: the screen has just the same one line, and "Print the list again if your copy doesn't show all of these." The copy does show it, so it stays on the wall. The Loads screen's notice is the same as before too. No change was undone, so this isn't the limit that README.md gives.
- Two more inputs do the same:
  - Add Hot tub, a comfort at Annex A6, and Medicine fridge, an essential at Annex A7, each of 20 W. Print, and then swap their breakers. The lines don't change, and the copy's step 1 sends someone to A6, which is now the fridge.
  - Make Surgery need Heating. Print, and then make it need Hot water tank too. The only line is "Surgery now needs different loads." both times, and the copy's step 3 switches off the tank.

**2. An offer is hidden, and can't be taken back, when no step is left.**
- Input: in the example station, Ann picks alone. She picks Music room and then passes. In a shortfall she offers it, and the technician marks Music room essential.
- Right answer: the list says that her offer stands, with "Take it back". NOTES.md says so of any offered pick that has to stay on for an essential. Its other rule, that there's no section when there are no steps, doesn't end the offer.
- What it did: her list has no word of the offer, and no button. The offer does stand, and once Music room is a comfort again it's back as "Offered".

**3. Someone can take a name that reads exactly like another's.**
- Input: in the example, Bo changes his name to U+202E (right-to-left override) followed by "nnA".
- Right answer: it's refused, or doesn't show as "Ann". NOTES.md says that two people can't take the same name, and that characters which don't show make no difference.
- What it did: it was accepted, and Bo's step reads "Video calls home, picked by Ann", just as Ann's own does. "Ann" followed by U+2800 (a blank Braille cell) is accepted too, and so is U+2800 alone. It takes a deliberate trick, and gives him none of Ann's turns or offers.

### Known gaps, for the owner to decide
I saw each of these, and each could hurt someone.
- **A disabled technician can get back in.** Cy invited a second address as a technician, and was disabled. He accepted the invitation, and disabled the technician who had disabled him. README.md warns of this, but Disable doesn't.
- **A change that's undone leaves no notice.** After Hot showers moved to M9 and back, neither screen said anything, though a copy printed in between has the wrong breaker.
- **Ending a shortfall leaves no notice.** A copy printed during one has the due loads on its main list, and the offers' order. Only README.md says to print again.
- **An offer can save less than its step showed,** which is the open question in NOTES.md. At 32,000 W, Greenhouse's step has 4.1 kW, which would be enough. Once offered it has 2.4 kW, and Bo still loses Gym. Nothing says so before the press.
- **An offer from an old screen counts in a later shortfall** on the same list, since nothing in it says which shortfall it was for.
- **Ticks made while the server is down stay ticked, and are then lost.** The boxes were still ticked two minutes into an outage, with a notice that they may not have been saved. They emptied when the server came back, and its notices didn't name the loads.

### Noticed
README.md's "If no technician can sign in, a new address adds another" says too little. A new ADMIN_EMAIL adds a technician even while another can sign in.
