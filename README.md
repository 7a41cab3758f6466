# Shifts and Ticket Clocks

A week planner for a help desk in Bengaluru, Lisbon and Toronto. It lays ticket deadlines over the
agents' shifts, and shows which promises would break if someone took time off. It runs in the
browser with no server, and saves your plan there. It's written in Stet, whose pages are
experimental, and has only been tried in Chromium.

    stet run --watch    # serves the page, and needs Node 22.15 or later
    stet prove --thorough
    stet test --thorough --scripts

## Using it

- **Try a day off** with the days under a name. Green breaks nothing, amber leaves only the phones
  to cover, and red breaks a promise. **Who can be off?** spells that out for everybody.
- **Drag a shift** or its edge, and watch the clashes change. Open a day to drag breaks and phone
  duty too. The arrow keys move a block, Shift and an arrow resize it, and Escape drops a drag.
- **Select a clash** to see who could take the work over and when, and why the others can't.
- **Select a ticket or a block** to reassign, change or remove it. You can add new ones too.
- Every change is a **trial** until you keep it or abandon it. Undo takes back either choice.

## The rules that it keeps

The proofs are about the code in site/src/rules, for calls that return. What the page draws, its
handlers and its saving are only tested.

**Reassigning a ticket never resets or extends its clock.** It's proved that no change of any kind
alters an open ticket's clock, and that a deadline falls just when the promised support time is used
up. Turning a customer's local hours into UTC, and drawing the ribbon, are only tested.

**Changing the displayed time zone changes no deadline or clash.** The rules count half hours in
UTC, and are never given the displayed zone. That's tested through the page, and isn't a proof.

**A suggested handover never creates a new clash.** This is checked on every call: each suggestion
is played out on a copy of the week first. It's proved that one that's offered adds no clash, makes
none worse and eases the selected one, so no other ticket is reported late and no new gap opens on
the phones. It's also proved that a handover goes to someone with the skill, at a time when both
people's diaries have them free. That the search finds offers at all is only tested.

**Abandoning a trial leaves the week exactly as it was.** It's proved that a change never touches
the agreed week, and that abandoning shows that week again.

Under those, it's proved that the forecast covers every ticket, counts only work that fits its
holder's diary before the deadline, and has nobody work on two tickets at once. The phone gaps are
proved to be just the open times when no diary has someone on the phones. Building the diaries from
the shifts, bookings and leave is only tested. So is finding double bookings and missed callbacks,
gathering the clashes into one list, and that nobody has a late ticket if another order of their own
work would avoid it.

## Choices where the brief is silent

- The week is 11–15 January 2027, in half hours, with January's offsets. It, the seven agents and
  the customers are fixed. The phones are open from 05:00 to 19:00 UTC.
- A day's tab shows the desk's day, from Bengaluru's morning to Toronto's evening, in any zone.
  Leave runs from midnight to midnight in the agent's own office.
- Agents spend unbooked shift time on whichever ticket is due first, even while its clock is paused,
  but not before it starts. Work that's left when a clock runs out is reported, and not scheduled.
- A clock that runs out at the weekend can be a clash. One that lasts into the next week never is,
  and its details say how much work is carried over.
- A handover takes 30 minutes of both people's time. A ticket or a callback has at most one, so a
  new one replaces the old. If someone would miss it, that's a clash of its own, and the forecast
  still has the job change hands. Picking another owner by hand books no handover, and may clash.
- Anybody can answer the phones, and covering them needs no handover.
- A shift that's dragged takes its breaks along. Phone duty and callbacks stay where they were
  promised.

## The code

In site/src, rules/ has plain functions and their claims, state/ has what's saved, selected or being
dragged, and views/ draws it, with a style sheet beside each view that needs one.

The page uses Stet's look, data table, undo, tabs, dialogs, toasts, tooltips, shortcuts, avatars and
icons. It leaves out extra/sortable, which reorders rows and doesn't place them in time;
extra/zoomable, which would enlarge the text with the hours and take over dragging; extra/panes,
since the side panel has one good width and goes under the board on a phone; and menus and combobox,
since each choice is a plain list that the browser's own select handles.
