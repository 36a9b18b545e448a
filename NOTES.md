# Notes

## Open questions
None.

## Rules that must always hold
### Who may see and do what
- A visitor sees only the forms for signing in. Nobody joins without an invitation.
- The crew see the loads, the picking, the switch-off list and earlier plans. They take their own turns, and tick loads off the list.
- Only whoever made a pick can offer it or take the offer back. A technician can't do it for them.
- A technician is one of the crew. Only a technician can change the loads or the capacity, enter or end a shortfall, start or call off a picking, manage accounts or see email addresses.
- Nobody else can see or change my shortlist, not even a technician.

### Power
- Essential loads stay on in every plan, and so does whatever they need.
- A pick brings every load that it needs, however indirectly, and nothing else.
- A load is counted once, however many picks need it.
- What a plan keeps on, with the essentials, never comes to more than its capacity.
- The switch-off list has exactly the plan's loads that don't stay on, apart from any that have since been removed, and the loads of the steps that are due.

### If the backup gives less
- No step switches off an essential, or anything that's needed by a load that's still on after it.
- In a shortfall, what's left on fits the figure whenever the essentials and their needs do, and no more steps are due than that takes. With no shortfall, none is due.
- A shortfall never changes a plan.
- A pick never moves ahead unless whoever picked it has offered it.
- With no shortfall, the steps are in their usual order.

### Turns
- Everyone has one turn in each round, and the order reverses every round.
- Only the person whose turn it is may pick or pass.
- A double press never uses two turns, even for someone who has two in a row.
- A turn that's been taken is never changed, and nor is a plan that has ended.
- There's only one picking at a time, and the loads and the capacity can't change during it.

### What the screens say
- A load is never saved without a need that its form shows.
- Two copies of the list with the same edition have the same loads, breakers, figures and steps. The edition never goes down.
- Every printed sheet with loads from "Leave these on" says that they stay on.
- A load shows as off only if someone ticked it within the last 12 hours, and it hasn't moved since. A step's load also has to have been due ever since.
- A list reports a change whenever a load's name, place or breaker differs from its plan's.
- The first screen warns exactly when the list in force is unsafe, even during a later picking or after one is called off. A plan's figures stay as they were agreed.

## Other rules
- Two people can't take the same name, since turns are announced by name. A technician who comes from the settings is called "Technician", or "Technician 2" and so on if that's taken.
- A station has up to 300 loads, each with its own name. Two in one place can't share a breaker. A load can't be removed while another needs it.
- Names, places and breakers are compared without regard to capitals, extra spaces or characters that don't show. "M1", "M 1" and "M-1" are still three breakers, and letters from different alphabets differ even if they look alike.
- While "Other loads that it needs" has text that hasn't been chosen, other than spaces, a load's form saves nothing. It stays as it is, and says to choose a load or clear the text.
- Only a comfort can be picked. A support load, such as a pump, stays on only if something that's on needs it.
- There's no margin for motors starting. The technician enters the capacity that they're willing to use.
- Nobody takes an absent person's turn, and there's no skipping and no time limit. A technician can call the picking off and start again without them, which loses its picks.
- A picking ends when no comfort that's left would fit, or when everyone has passed since the last pick.
- A pass gives up just that turn. If nothing fits from the start, the plan is agreed at once.
- Only people who can sign in can be put in the order. A picking that's called off counts for nothing.
- A technician chooses who takes part, and may even pick alone. The list, its printout and each plan's board name those taking part, in the first round's order. They also name, alphabetically, anyone who could sign in when the picking started and was left out, unless the plan was saved before that was recorded. Both lines use today's names.
- A list stays in force after the station changes, until another is agreed. It keeps the same loads, but with today's names, breakers and watts, and a new load isn't on it unless its step is due. It says what has changed. It's unsafe if following it would now overload the generator, or cut off an essential or anything that's needed by a load that's left on.
- An unsafe list says to pick again, unless today's essentials and their needs draw more than a shortfall's figure or the capacity. Then its warning's title says how far over they are, and only to tell the technician.
- A rename or a move of any of a plan's loads, on or off, gets a line on the list and its printout, and doesn't make the list unsafe.
- The list and its printout show an edition, and the list's screen always says to print it again unless your copy has that one. It goes up whenever a load is added, changed in any way or removed, the capacity changes, a list is agreed, a shortfall is entered, changed or ended, or an offer is made or taken back. Entering a shortfall's figure again counts, since the list says who entered it and when.
- Nothing else changes the edition, not even a person's new name. It starts from 1 in a new or an upgraded station, and counts the changes before the first list too.
- Whenever the list reports any change to the station, the Loads screen says that a printout may be out of date. Shortfalls and offers aren't such changes.
- "Leave these on" gives each load's place and breaker. A yellow symbol marks any load that's a comfort today, picked or not, and the list says so.
- The list and its printout have numbered steps under "If the backup gives less". They take the loads that the agreed list leaves on, with today's names, kinds, needs and watts. The first, "Nobody picked these", has those that aren't essential or picked, and that no essential or pick needs, however indirectly. Then each pick is given up, with whatever is still on and isn't an essential, a pick that's yet to be given up, or needed by one of those. The usual order is the latest pick first.
- "If the backup gives less" and "Leave these on" are printed again at the top of each sheet that their section runs on to.
- An empty step is left out and gets no number, and with no steps there's no section. A step lists its loads by place and breaker, and says what it leaves on.
- A shortfall is what the backup is giving now, in whole watts from 1 to the capacity. It needs an agreed list, can be entered during a picking, and lasts until it's ended, through restarts and newly agreed lists. It can't be changed or ended from a screen that shows an older figure, or ended from one that shows an earlier entry of the same figure.
- While the capacity is below a shortfall's figure, the capacity counts and is shown in its place. If the capacity rises again, the figure that was entered counts again.
- During a shortfall, everyone's first screen gives the figure. The list and its printout also say who last entered one, by today's name, and when. "Backup generator" there shows the figure.
- The fewest steps, from the first, that bring what's on within the figure are due, or all of them if that isn't enough. A due step stays off even if it would fit beside what's left. Its loads count as on the list, for its places, totals and progress, and the section keeps all its steps and figures.
- During a shortfall, the list is judged safe or unsafe against the figure, with its due steps off. The warnings on the first screen and the Loads screen follow that. A shortfall isn't among the station's changes, and pickings, boards and the Loads screen's figures use the capacity.
- During a shortfall, each step for a pick of yours has "Give this up first". Offered steps are marked "Offered", and come after "Nobody picked these" in the order that they were offered. The rest keep their order. The steps' numbers, loads and figures, what's due and the ticks all follow that order, for everyone. A printout has the marks and no buttons.
- "Take it back" returns a step to its usual place, and if it's offered again it goes after the other offers. Doing either twice changes nothing.
- An offered step leaves behind the loads that other picks need, which go off with the last of those.
- An offered pick that has to stay on for an essential or for another pick has no step, and its offer stands. The list and its printout say so above the steps, where it can be taken back.
- If an earlier pick has come to need a later one, the later one goes off in the earlier one's step. When that step is offered, the later pick stays behind in its place, as a step of its own.
- Offers last through restarts, changes to the figure and a picking. They end for good when the shortfall ends or another list is agreed.
- An offer is refused when there's no shortfall. Offering and taking back are both refused for a list that's no longer in force.
- Any of the crew can tick or untick a load, or clear all the ticks. A newly agreed list starts with none, and a printout never has any.
- For 0.7 seconds after someone else's change, a tap or a click does nothing and says so if it lands on a box that the change ticked or unticked, or where it moved a load's row in or out. So does a key on a box that it ticked or unticked. The message stays until the next press. The 0.7 seconds are only for boxes, so other presses work at once, including those on a button that has moved and those after your own changes on that screen.
- A tick counts for 12 hours, and then it's as if nobody had ticked that load. An open page follows within a minute, even if the server is down. Ticking a load whose tick still counts changes nothing.
- A tick ends for good when its load's place or breaker changes. One that's made on a screen which still shows the old place or breaker is refused.
- A step's load can be ticked only while it's due. Its tick ends for good when it stops being due, for whatever reason, and stays if it only goes from one due step to another.
- A tick's age goes by the server's clock. If that's set back, a tick doesn't count while it's over two minutes in the future.
- There's no ticking while the server is down. After a long outage, the page says that those ticks weren't saved, and they go.
- An invitation outlives its sender's account. It shows under Crew, where it can be withdrawn.
