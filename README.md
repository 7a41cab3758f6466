# Shifts and Ticket Clocks

A week planner for a help desk in Bengaluru, Lisbon and Toronto. It lays ticket deadlines over the
agents' shifts, and shows which promises would break if someone took time off. It runs in the
browser with no server, and saves your plan there. It's written in Stet, whose pages are
experimental, and has only been tried in Chromium.

    stet run --watch    # serves the page, and needs Node 22.15 or later
    stet prove --thorough
    stet test --thorough --scripts

## Using it

- **Try a day off** with the days under a name. Green breaks nothing, amber leaves only the phones
  to cover, and red breaks a promise. **Who can be off?** spells that out for everybody.
- **Drag a shift** or its edge, and watch the clashes change. Open a day to drag breaks and phone
  duty too. The arrow keys move a block, Shift and an arrow resize it, and Escape drops a drag.
- **Select a clash** to see who could take the work over and when, and why the others can't.
  **Meet at** picks another time for a handover.
- **Select a ticket or a block** to reassign, change or remove it. You can add new ones too.
- Every change is a **trial** until you keep it or abandon it. Undo takes back either choice.
- **Start next week** shows what would close, what would be carried and what would clash, and then
  moves on if you confirm.

## The rules that it keeps

The proofs are about the code in site/src/rules, and hold in every week. They say that its answers
are right, and not that it always gives one. What the page draws and says, what its controls do,
undo and saving are only tested.

Wherever a rule says that a ticket is late, on time or finished, that's by the planner's forecast.
After this week, the forecast assumes what **Start next week** would give: the usual shifts, phone
rota and breaks, with no callbacks or leave.

**Reassigning a ticket never resets or extends its clock.** It's proved that no change of any kind
alters an open ticket's clock, and that a deadline falls just when the promised support time is used
up. It's also proved that reassigning a ticket or a callback, or booking or canceling its handover,
changes only its owner and its handover. Turning a customer's local hours into UTC is only tested.

**Changing the displayed time zone changes no deadline or clash.** This is tested, and isn't a
proof. The rules count half hours in UTC, and the compiler lets only the views use the displayed
zone (package.stet). The tests switch zones on the sample week, on crowded weeks that are on trial,
on deadlines at the weekend and after it, around a change of the clocks, and between edits.

**A suggested handover never creates a new clash.** This is checked on every call: each suggestion,
and each time in its list, is played out on a copy of the week before it's shown, and again as it's
taken. That check is proved: after an offer, nothing goes wrong in any half hour that didn't before,
no ticket is made late or put further behind, the list of clashes doesn't grow, and the selected one
is gone or smaller. These are proved too:

- A handover goes to someone with the skill, who for a callback is at work all through it. The
  meeting ends by the deadline or by the start of the callback.
- Both people are free for all of the stretch that's shown, not counting a handover that this one
  replaces. So is someone who's offered for the phones.
- An offer that's said to settle the selected clash does, and otherwise it names all that would be
  left of it.
- **Meet at** lists, in order, each half hour of the offer's stretch that passes the check, and that
  includes the suggested one. While the week is unchanged, any of them is accepted, and is booked at
  just that time.
- A refusal's reason is true. A colleague who has the skill, and could make the callback, is refused
  a handover only if no meeting time would make an offer.
- A colleague is offered the longest turn on the phones that passes the check, and the earliest if
  there's a tie. They're refused only if no turn passes. The proof covers the turns that begin when
  the clash begins or end when it ends.
- Each ticket or callback in a clash is put to every colleague. If it's already being handed over,
  its owner is asked too, who could keep it.

Three things are only tested: who's asked to cover the phones, that a turn in the middle of a clash
never passes the check, and which meeting time is suggested.

**A card that moves or cancels a ticket's handover never hides that the ticket would be late.** It's
proved that such an offer, at any time in its list, carries the ticket's clash if it would have one,
and none if it wouldn't. The card's words and the order of the cards are only tested.

**A handover is booked at the moment that its card showed, and picking a time leaves the plan as it
was.** Both are about the page, so they're only tested: the first in all three zones, and the second
with and without a trial. So is when a pick is forgotten.

**Abandoning a trial leaves the week exactly as it was.** It's proved that a change never touches
the agreed week, and that abandoning shows that week again. Undo and starting over replace the whole
plan, and are outside that proof.

**Sliding a shift anywhere and back leaves the week exactly as it was.** That's proved, and so is
that no change leaves a break with a shift that's gone, is someone else's or doesn't cover it. Which
shift a break gets is only tested, against a plain model.

**Moving on loses no unfinished work and moves no deadline.** It's proved that each ticket is
carried with just the work that the forecast didn't fit on the old board, and closes if that's none.
A carried ticket keeps its number, title, skill, clock and deadline, and goes to whoever held it
last. No ticket is made up, and no handover, booking or leave carries over. The new week's shifts,
breaks and phone rota are only tested, in all 312 weeks.

**Moving on brings no surprise.** Every ticket is just as short in the new week as the forecast
said, or is overdue with that much left. This is tested, and isn't a proof: on generated weeks, four
moves ahead, and by comparing the assumed desk time with the real one in each of the later weeks.

**The week that you get is the one that the preview described.** The preview is worked out again as
you confirm, and nothing starts if it differs. It's proved that a current preview is accepted unless
there's a trial or no later week, that the new week is then the preview's, with its forecast and
clashes, and that the tickets listed as closing are just those that go.

Those rest on the following, which are proved:

- **The list of clashes misses nothing and makes nothing up,** for late tickets and how short they
  are, double bookings, missed callbacks and handovers, callbacks before their handover, and gaps on
  the phones. `goes_wrong` in clashes.stet says what each means.
- **An agent's double booking of the same two things is listed once for each unbroken stretch.**
  That's proved of each agent's double bookings, before they're sorted in with the other clashes.
- **An agent's free time** is just their shifts, less their leave and their bookings.
- **The forecast** covers every ticket. Between its clock's start and its deadline, a ticket gets
  each half hour that its holder has free until it's done, unless a more urgent one takes it. It
  gets no other time, and nobody works on two tickets at once. Shifts are only assumed after the
  board ends, and no work is counted from before it starts.
- **An overdue ticket** isn't a clash and gets no work. The time that a clock had used before the
  board is its support time from its start to the board's, or to its deadline if that's sooner.
- **A day of leave** is just that day on its office's clock.
- **A missed handover** leaves the job with its owner. The owner keeps the callback, and all the
  work on the ticket is done in the owner's time.
- **A green day off** adds no clash and makes none worse. A day that would lose any more of a
  callback or a handover is red.
- **A clash that a trial counts as settled** has no half hour left.
- **A change** alters no ticket, block or leave that it isn't about, and a shift takes along just
  the breaks that belong to it.

These are only tested:

- The fixed tables of support hours, offsets, offices, skills and phone hours, which the proofs take
  as given. The tests have them worked out by hand. Summer time is compared with the calendar's
  Sundays, in every half hour from December 2026 to January 2033.
- What's assumed after the last board, and how much work rests on assumed shifts.
- That the whole list has each clash once, unbroken and in order. The deadlines, the forecast and
  the list are compared with a plain model, in model.tests, on generated weeks.
- That, where nothing is handed over, nobody has a late ticket if another order of their work would
  get it all done. With a handover they may: an agent still works first on a ticket that they're
  about to pass on, though the colleague would have time for all of it.
- That an offer takes away no booking but the one that it's for.
- That a harmless day off is green, and that one which makes a ticket late is red and not amber.
- What's left of a phone duty once part of it is covered, spare time, and the trial's counts of new
  and settled clashes.

## Picking the time of a handover

- An offer to hand over a ticket or a callback has a list, **Meet at**, of the half hours in the
  stretch that it shows, earliest first, with their day and time in the displayed zone. It starts on
  the suggested time. Where there's only one time to pick, there's no list.
- **The list leaves out a half hour at which the handover couldn't be offered,** because it would
  cause a clash, make one worse, split one or not help. The card then says so. Being free isn't
  enough: with Ravi off on Thursday, he and Marta are free until Wed 13:00, but from noon he needs
  all his time for #404.
- A pick updates its own card: when they'd meet, and whether that settles the clash or how short it
  leaves it. The cards keep their order. **Hand to …** books the picked time, in the trial, as one
  step of undo.
- Where a ticket's handover is missed or double-booked, each card that moves or cancels it also says
  if the ticket would then be late, at the picked time: "settles it, but #415 runs out 30 min
  short". Those cards are ordered by how short their suggested time leaves the ticket, least first,
  and then as the lanes are.
- A pick alone starts no trial, isn't saved and isn't a step of undo. It stays when you switch zones
  or days. It's forgotten when you leave the clash, or when anything in the week on show changes,
  even by undo, in another tab or during a drag.
- The lists are hidden during a drag, to keep it quick, and come back when it's let go.

## Moving on to the next week

- The first week is the sample, 11–15 January 2027, and the last is 27–31 December 2032. **Start
  over** gives the sample. A plan that was saved with no week opens as the first, with any trial.
- **Start next week** is unavailable during a trial and in the last week, and says why. Canceling
  its preview changes nothing. Confirming replaces the agreed week, is saved, and is one step of
  undo. If the plan changes meanwhile, as in another tab, the preview closes and starts nothing.
- A ticket closes if the forecast finishes it on the old board. Assumed shifts count for nothing.
- Every other ticket is carried with its number, title, skill and clock, and needs the work that the
  board left undone. Its owner is whoever held it as the board ended, and its handover goes.
- The new week has everybody's usual shift on all five days, and the sample's phone rota. No edits,
  callbacks or leave carry over.
- An hour's break comes four hours into a shift. On a day with phone duty it comes straight after
  that instead, or straight before if the shift ends too soon.

## Tickets that are already open

- The board runs from Monday 00:00 to Friday 24:00 UTC. A new ticket's clock may start up to 28 days
  before it, in the week that you pick under **Opened**. Its work needed is what's left as the board
  starts, and no earlier work is counted.
- Such a ticket, new or carried, comes in from the left edge, and its details say how much promised
  time was used before the board. It counts in the forecast, day colors and offers like any other.
- A ticket is **overdue** if its deadline is at or before the board's start. It shows in its owner's
  lane and in a list of its own, with its deadline and the work left. It isn't a clash, takes
  nobody's time and colors no day. It can be reassigned, re-estimated or closed, and is carried
  every week until it's closed.

## Summer time and dates

- Toronto and Chicago are an hour ahead from 02:00 local time on March's second Sunday to 02:00
  local time on November's first. Lisbon and Berlin are from 01:00 UTC on March's last Sunday to
  01:00 UTC on October's last. Bengaluru and Singapore never change.
- Support hours, usual and assumed shifts, and leave follow the local clock. Each displayed time
  uses the offset in force at that moment. A promise counts hours that really pass.
- The phones are open from 05:00 to 19:00 UTC all year, and their rota is fixed in UTC too.
- The heading names the week. A time outside its Monday to Sunday, in the displayed zone, shows its
  date, and its year if that isn't the Monday's. That goes for the start of a shift as for a
  clock's. The preview words its times as the new week will.
- A ribbon that runs off the right edge, of the week or of a day, shows its deadline and any
  shortfall there. Any other flag takes its day from the ruler above it, unless it needs a date.

## Other rules and limits

- Time is counted in half hours. The seven agents and the customers are fixed.
- A day's tab shows the desk's day, from Bengaluru's morning to Toronto's evening, in any zone.
  Leave runs from midnight to midnight in the agent's own office.
- Agents spend unbooked shift time on whichever ticket is due first, even while its clock is paused,
  but not before it starts. A tie goes to the ticket that was added first. Work that's left when a
  clock runs out is reported, and not scheduled.
- Every clock is followed to its deadline, however far off, and any of them can be a clash. Day
  colors, **Who can be off?** and offers count them all.
- Each later week is assumed to be just as **Start next week** would give it, with the usual shifts,
  the phone rota and the breaks. That goes for the weeks after the last board too, and no edit
  alters it. Callbacks and leave aren't assumed, so adding them later may leave less room.
- The details of a ticket that's due after the board ends say how much of its work rests on assumed
  shifts. The board shows this week alone, and handovers, bookings and gaps on the phones stay
  within it.
- A handover takes 30 minutes of both people's time. A ticket or a callback has at most one, so a
  new one replaces the old. Picking another owner by hand books no handover, and may clash.
- If either person isn't at work for a handover, the job stays with its owner, in the forecast, the
  clashes, the day colors, the board and its details. The missed handover is a clash, stays booked,
  and takes effect again once both are there. Meanwhile a callback isn't also listed as coming
  before it. A handover that's only double-booked takes place. An offer to plan a ticket's missed
  handover again suggests the meeting that leaves the ticket least short.
- For double bookings, all of an agent's phone duty is one thing, and so are all their breaks. Each
  callback and each handover is its own. Two things at once are one clash for each unbroken stretch,
  and so are two phone duties, or two breaks. Offers and the trial's counts go by the whole clash.
- A callback counts as missed if any part of it is outside working time. The clash covers that part,
  so it gets worse as more is lost.
- Anybody can answer the phones, and covering them needs no handover. A colleague is offered for the
  longest unbroken part of their free time that the rules for offers allow, and a tie goes to the
  earliest. They're refused only if there's no such part. Cover isn't offered if it would leave the
  selected clash in two pieces, or make the list longer. It may cut another clash in two, so long as
  no half hour gets worse and the list gets no longer.
- A break belongs to one shift, and slides only with that one. Sliding a shift over a break never
  makes the break its own. Phone duty and callbacks stay where they were promised.
- After any other change to an agent's shifts or breaks, each of their breaks keeps its shift if
  that's still theirs and still covers it. Otherwise it gets the oldest of their shifts that covers
  it, and with none, it slides with none. In a plan that was saved before breaks belonged to shifts,
  each gets the oldest shift of its owner that covers it.
- A selected clash's offers are worked out again at each step of a drag. That makes the drag lag if
  the clash is about days of unbroken phone duty, and colleagues have shifts that long too.
- Each time in a list is played out, so a clash is slow to open if people share days of unbroken
  free time and there are many tickets: about 4 s for three lists of 200 times and 114 tickets.
- A new ticket's number is one more than the highest that's open, so a number may be used again.
  Close #414, and the next ticket is #414. The same goes for tickets that close as you move on.
- In a high-contrast theme, a clock is an outlined bar while it ticks and a dotted line while it's
  paused, and work is a solid bar. A callback is solid, and a break is dashed. The legend has the
  same marks. test/forced_colors.mjs checks that by the pixels, since a page test can't.
- The plan is kept in the browser's local storage, so a crash of the browser may lose the last
  minute.

## Open points

These two stay as they are for now.

- An edit that changes nothing, such as picking the same owner again, gives no break a shift.
- In forced colors, amber and red days look alike, and only their words tell them apart.

## The code

In site/src, rules/ has plain functions and their claims, state/ has what's saved, selected or being
dragged, and views/ draws it, with a style sheet beside each view that needs one.

The page uses Stet's look, data table, undo, tabs, dialogs, toasts, tooltips, shortcuts, avatars and
icons. It leaves out extra/sortable, which reorders rows and doesn't place them in time;
extra/zoomable, which would enlarge the text with the hours and take over dragging; extra/panes,
since the side panel has one good width and goes under the board on a phone; and menus and combobox,
since each choice is a plain list that the browser's own select handles.
