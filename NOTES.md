# Notes

## Open questions
None.

## Rules that must always hold
### Who may see and do what
- A visitor sees only the forms for signing in. Nobody joins without an invitation.
- The crew see the loads, the picking, the switch-off list and earlier plans. They take their own turns, and any of them can tick or untick a load, or clear all the ticks.
- A technician is one of the crew. Only a technician can change the loads or the capacity, enter or end a shortfall, start or call off a picking, manage accounts or see email addresses.
- Nobody else can offer my pick or take my offer back, or see or change my shortlist, not even a technician.

### Power
- Essential loads stay on in every plan, and so does whatever they need.
- A pick brings every load that it needs, however indirectly, and nothing else. A load is counted once, however many picks need it.
- What a plan keeps on, with the essentials, never comes to more than its capacity.
- The switch-off list has exactly the plan's loads that don't stay on, apart from any that have since been removed, and the loads of the steps that are due.

### If the backup gives less
- No step switches off an essential, or anything that's needed by a load that's still on after it.
- In a shortfall, what's left on fits the figure whenever the essentials and their needs do, and no more steps are due than that takes. With no shortfall, none is due, and the steps are in their usual order.
- A shortfall never changes a plan.
- A pick never moves ahead unless whoever picked it has offered it.

### Turns
- Everyone has one turn in each round, and the order reverses every round.
- Only the person whose turn it is may pick or pass. A double press never uses two turns, even for someone who has two in a row.
- A turn that's been taken is never changed, and nor is a plan that has ended.
- There's only one picking at a time, and the loads and the capacity can't change during it.

### What the screens say
- A load is never saved without a need that its form shows.
- Two copies of the list with the same edition have the same loads, breakers, figures and steps. The edition never goes down.
- Every printed sheet with loads from "Leave these on" says that they stay on.
- A load shows as off only if someone ticked it within the last 12 hours, and it hasn't moved since. A step's load also has to have been due ever since. README.md's known limits say where an outage or a wrong clock breaks this.
- A list reports a change whenever a load's name, place or breaker differs from its plan's.
- The first screen warns exactly when the list in force is unsafe, even during a later picking or after one is called off. A plan's figures stay as they were agreed.

## Other rules
### Names and loads
- Each person and each load has a name of their own, and two loads in one place can't share a breaker. A technician who comes from the settings is called "Technician", or "Technician 2" and so on if that's taken.
- Names, places and breakers are compared without regard to capitals, extra spaces or characters that don't show. "M1", "M 1" and "M-1" are still three breakers, and letters from different alphabets differ even if they look alike.
- While "Other loads that it needs" has text that hasn't been chosen, other than spaces, a load's form saves nothing, and says to choose a load or clear the text.
- A support load, such as a pump, can't be picked, and stays on only if something that's on needs it.
- There's no margin for motors starting. The technician enters the capacity that they're willing to use, and loading the example keeps one that's been set.

### A picking
- A technician chooses who takes part from those who can sign in, and may even pick alone. If nothing fits from the start, the plan is agreed at once.
- A pass gives up just that turn. Nobody takes an absent person's turn, and there's no skipping and no time limit. A technician can call the picking off, and it then counts for nothing.
- The list, its printout and each plan's board name those taking part, in the first round's order. They also name, alphabetically, anyone who could sign in when the picking started and was left out, unless the plan was saved before that was recorded. Both lines use today's names.

### The list
- A list stays in force after the station changes, until another is agreed. It keeps the same loads, but with today's names, breakers and watts, and a new load isn't on it unless its step is due.
- Each change to the loads or the capacity, other than a picture, gets a line on the list and its printout, and the Loads screen then says that a printout may be out of date. A rename or a move doesn't make the list unsafe.
- An unsafe list says to pick again, unless today's essentials and their needs draw more than the backup gives. Then its warning's title says how far over they are, and only to tell the technician.
- The list and its printout show the edition, and the screen always says to print again unless your copy has that one. It starts from 1 in a new or an upgraded station, and counts the changes before the first list too. A load's new picture makes an edition, and so does entering a shortfall's figure again, but a person's new name doesn't.
- "Leave these on" gives each load's place and breaker. A yellow symbol marks any load that's a comfort today, picked or not, and the list says so. That heading and "If the backup gives less" are printed again on each sheet that their section runs on to.

### Steps and shortfalls
- The numbered steps, under "If the backup gives less", take the loads that the agreed list leaves on, with today's names, kinds, needs and watts. The first, "Nobody picked these", has those that aren't essential or picked, and that no essential or pick needs. Then each pick is given up, with whatever is still on and isn't an essential, a pick that's yet to be given up, or needed by one of those. The usual order is the latest pick first.
- A step lists its loads by place and breaker, and says what it leaves on. An empty one is left out and gets no number, and with no steps there's no section.
- A shortfall's figure is in whole watts, from 1 to the capacity. It needs an agreed list, can be entered during a picking, and lasts until it's ended, through restarts and newly agreed lists. It can't be changed or ended from a screen that shows an older figure, or ended from one that shows an earlier entry of the same figure.
- What the backup gives is the capacity, or during a shortfall the lesser of that and the figure. The list shows that as "Backup generator", and is judged safe or unsafe against it with the due steps off. Pickings, boards and the Loads screen's figures use the capacity.
- During a shortfall, everyone's first screen and the list say what the backup gives. The list and its printout also say who last entered a figure, by today's name, and when.
- The fewest steps, from the first, that bring what's on within the figure are due, or all of them if that isn't enough. A due step stays off even if it would fit beside what's left. Its loads count as on the list, for its places, totals and progress, and the section keeps all its steps and figures.

### Offers
- During a shortfall, each step for a pick of yours has "Give this up first". Offered steps are marked "Offered", and follow "Nobody picked these" in the order that they were offered, for everyone. The rest keep their order. "Take it back" returns a step to its usual place, and offering it again puts it after the other offers. Doing either twice changes nothing, and both are refused for a list that's no longer in force. A printout has the marks and no buttons.
- An offered step leaves behind whatever other picks need, which goes off with the last of those. If that's the offered pick itself, or it's needed by an essential or is one, it has no step. Its offer stands, and the list and its printout say so above the steps, where it can be taken back.
- If an earlier pick has come to need a later one, the later one goes off in the earlier one's step. When that step is offered, the later pick stays behind in its place, as a step of its own.
- Offers last through restarts, changes to the figure and a picking. They end for good when the shortfall ends or another list is agreed.

### Ticks
- A tick counts for 12 hours by the server's clock, but not while it's over two minutes in the future. An open page follows within a minute, even if the server is down. Ticking a load whose tick still counts changes nothing.
- A tick ends for good when its load's place or breaker changes, or its step stops being due. It stays if the load only goes from one due step to another. A new tick is refused if its screen shows the old place or breaker, or its step isn't due.
- A newly agreed list starts with no ticks, and a printout never has any.
- For 0.7 seconds after someone else's change, a tap or a click does nothing and says so if it lands on a box that the change ticked or unticked, or where it moved a load's row in or out. So does a key on a box that it ticked or unticked. The message stays until the next press. This is only for boxes, so other presses work at once, as do those after your own changes on that screen.
