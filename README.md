# Shifts and Ticket Clocks

This is a week planner for the lead of a help desk in Bengaluru, Lisbon and Toronto, who has to work
out who can be off. It lays ticket deadlines over the agents' shifts, shows which promises a day off
would break, and suggests colleagues who could step in. It runs in the browser, with no server.

## Running it

You need Stet, and Node 22.15 or later. Run this, and open the address that it prints.

    stet run --watch

Stet's pages are experimental, and this one has only been tried in Chromium.

## An example: can Inês have Wednesday off?

The page opens on a sample week in Lisbon's time. It already has three *clashes*, which are things
that would go wrong. If you've changed the week, **Start over** brings the sample back.

1. Click the red **W** under Inês's name. That begins a trial, which says "3 new or worse".
2. Select the new clash "Nobody is on the phones", for Wed 08:30–12:00. The first card says "Tomás
   settles it". Click **Put Tomás on the phones**.
3. Select "Inês misses a callback", and click **Hand to Noor**.
4. Select "#406 runs out 2½ h short", and click **Hand to Ravi**. The trial now says "0 new or
   worse".
5. Click **Keep changes**. Inês has her day off, and only the sample's three clashes are left.

There's more that you can do:

- **Who can be off?** shows what each day off would break, for everybody at once.
- Drag a shift or its edge, and the clashes follow. Open a day to drag breaks and phone duty too.
  The arrow keys move a block, Shift and an arrow resize it, and Escape drops a drag.
- Select a ticket or a block to reassign, change or remove it. You can add new ones too.
- **Start next week** previews what would close, be carried and clash, and moves on if you confirm.

## The rules

### Trials and saving

- Every change is a trial, and never touches the agreed week until you keep it. Abandoning a trial
  leaves the week exactly as it was. Undo takes back either choice. It replaces the whole plan, as
  starting over does.
- A change alters no ticket, block or leave that it isn't about. Reassigning a ticket or a callback,
  or booking or canceling its handover, changes only its owner and its handover.
- A trial counts a clash as settled only if no half hour of it is left.
- The plan is saved in the browser's local storage, so a crash of the browser may lose the last
  minute. A plan that was saved with no week opens as the first week, with any trial.

### Time

- Time is counted in half hours. The board runs from Monday 00:00 to Friday 24:00 UTC, and
  handovers, bookings and gaps on the phones stay within it. The seven agents and the customers are
  fixed.
- Changing the displayed time zone changes no deadline or clash. A day's tab shows the desk's day,
  from Bengaluru's morning to Toronto's evening, in any zone.
- Support hours, usual shifts and leave follow the local clock. The phones are open from 05:00 to
  19:00 UTC all year, and their rota is fixed in UTC too.
- Toronto and Chicago are an hour ahead from 02:00 local time on March's second Sunday to 02:00
  local time on November's first. Lisbon and Berlin are from 01:00 UTC on March's last Sunday to
  01:00 UTC on October's last. Bengaluru and Singapore never change.
- The heading names the week. Any time outside its Monday to Sunday, in the displayed zone, shows
  its date, and its year if that isn't the Monday's. Each time uses the offset in force at that
  moment.

### Tickets and their clocks

- A deadline falls when the promised support time is used up, in hours that really pass. No change,
  not even reassigning a ticket or moving on, resets or extends a clock.
- A new ticket's clock may start up to 28 days before the board, in the week that you pick under
  **Opened**. Its work needed is what's left as the board starts.
- A ticket that's open before the board, new or carried, comes in from the left edge, and counts
  like any other. Its details say how much promised time it used before the board, up to its
  deadline.
- A ticket is *overdue* if its deadline is at or before the board's start. It shows in its owner's
  lane and in a list of its own, with its deadline and the work left. It isn't a clash, takes
  nobody's time and colors no day. It can be reassigned or re-estimated, and is carried every week
  until it's closed.
- A new ticket's number is one more than the highest that's open, so a number may be used again.
- A ribbon that runs off the right edge of the week or the day shows its deadline and any shortfall
  there. Any other flag takes its day from the ruler above it, unless it needs a date.

### The forecast

Whether a ticket is late, on time or finished always goes by the forecast.

- An agent's free time is their shifts, less their leave and their bookings. They spend each half
  hour of it on one ticket, which is their unfinished one that's due first. A tie goes to the ticket
  that was added first.
- A ticket is worked on even while its clock is paused, but not before the clock or the board
  starts. Work that's left when the clock runs out is reported, and not scheduled.
- Every clock is followed to its deadline, however far off, and counts in the clashes, the day
  colors and the offers. Each later week, even after the last board, is assumed to be a usual week,
  and no edit alters that. So callbacks or leave that are added to it later may leave less room.
- The details of a ticket that's due after the board say how much of its work rests on assumed
  shifts.
- Where nothing is handed over, nobody has a late ticket if another order of their work would get it
  all done. With a handover they may, since an agent still works first on an urgent ticket that
  they're about to pass on.

### Clashes and days off

- A clash is a late ticket, a double booking, a missed callback or handover, a callback that comes
  before its handover, or a gap on the phones. Each is listed once for each unbroken stretch,
  earliest first, and offers and the trial's counts go by the whole clash.
- For double bookings, all of an agent's phone duty is one thing, and so are all their breaks. Each
  callback and each handover is its own. Two phone duties at once also clash, as do two breaks.
- A callback is missed if any part of it is outside working time. The clash covers that part, so it
  gets worse as more is lost.
- Leave runs from midnight to midnight in the agent's own office. A day off is green if it adds no
  clash and makes none worse, amber if it leaves only the phones to cover, and red if it breaks a
  promise. Losing any more of a callback or a handover is red.

### Breaks

- A break belongs to one shift, and slides only with that one. Sliding a shift over a break never
  makes the break its own, so sliding it anywhere and back leaves the week exactly as it was. Phone
  duty and callbacks stay where they were promised.
- After any other change to an agent's shifts or breaks, each of their breaks keeps its shift if
  that's still theirs and still covers it. Otherwise it gets the oldest of their shifts that covers
  it, and with none, it slides with none. In a plan that was saved before breaks had shifts, each
  gets its owner's oldest shift that covers it.

### Handovers

- A handover takes 30 minutes of both people's time. A ticket or a callback has at most one, so a
  new one replaces the old. Picking another owner by hand books no handover, and may clash.
- If either person isn't at work for a handover, the job stays with its owner in every respect. The
  missed handover stays booked, and takes effect again once both are there. Meanwhile its callback
  isn't also listed as coming before it. A handover that's only double-booked takes place.

### Offers

- **An offer never creates a new clash.** After one, nothing goes wrong in any half hour that didn't
  before, no ticket is further behind, the list of clashes is no longer, and the selected clash is
  gone or smaller, and not in two pieces. Cover may cut another clash in two, within those limits.
- An offer takes away no booking but the one that it's for. Its card says that it settles the clash,
  or else names all that would be left.
- Each ticket or callback in a clash is put to every colleague. If it's already being handed over,
  its owner is asked too, who could keep it. Whoever is refused is given a true reason.
- Everybody in an offer is free for all of the stretch that it shows, not counting a handover that
  it replaces.
- A handover goes to someone with the skill, who for a callback is at work all through it. The
  meeting ends by the deadline or by the start of the callback. Such a colleague is refused only if
  no meeting time would make an offer.
- Where a ticket's handover is missed or double-booked, each card that moves or cancels it says if
  the ticket would then be late, as in "settles it, but #415 runs out 30 min short". Those cards are
  ordered by how short their suggested time leaves it, least first, and then as the lanes are. For a
  missed handover, the suggested meeting is the one that leaves the ticket least short.
- Anybody can cover the phones, and that needs no handover. A colleague is offered the longest
  unbroken turn that these rules allow, and the earliest if there's a tie. They're refused only if
  there's no such turn.

### Meet at

- A handover's card has a list, **Meet at**, of the half hours in its stretch that the rules for
  offers allow, earliest first, with their day and time in the displayed zone. It starts on the
  suggested time, and isn't shown if that's the only one. The card says if any are left out, as when
  someone needs that time for another ticket.
- A pick updates its own card's time and outcome, and the cards keep their order. While the week is
  unchanged, **Hand to …** books just that moment, in the trial, as one step of undo.
- A pick alone starts no trial, isn't saved and isn't a step of undo. It stays when you switch zones
  or days. It's forgotten when you leave the clash, or when anything in the week on show changes,
  even by undo, in another tab or during a drag. The lists are hidden until a drag is let go, to
  keep it quick.

### Moving on to the next week

- The first week is the sample, 11–15 January 2027, and the last is 27–31 December 2032. **Start
  next week** is unavailable during a trial and in the last week, and says why.
- Confirming replaces the agreed week with just the week that the preview described, and is saved as
  one step of undo. Canceling changes nothing. If the plan changes meanwhile, as in another tab, the
  preview closes and starts nothing. The preview words its times as the new week will.
- A ticket closes if the forecast finishes it on the old board, without assumed shifts. Every other
  ticket is carried with its number, title, skill and clock, and needs just the work that's undone.
  Its owner is whoever held it last. No handover, edit, callback or leave carries over.
- The new week is a *usual week*, with everybody's usual shift on all five days and the sample's
  phone rota. An hour's break comes four hours into a shift. On a day with phone duty it comes
  straight after that instead, or straight before if the shift ends too soon.
- Moving on brings no surprise. Every ticket is just as short in the new week as the forecast said,
  or is overdue with that much left.

### High contrast

In a high-contrast theme, a clock is an outlined bar while it ticks and a dotted line while it's
paused, and work is a solid bar. A callback is solid, and a break is dashed. The legend has the same
marks.

### Limits on speed

- A selected clash's offers are worked out again at each step of a drag. That makes the drag lag if
  the clash is about days of unbroken phone duty, and colleagues have shifts that long too.
- Each time under **Meet at** is played out, so a clash is slow to open if people share days of
  unbroken free time and there are many tickets. Three lists of 200 times and 114 tickets take about
  4 s.

### Open points

These two stay as they are for now.

- An edit that changes nothing, such as picking the same owner again, gives no break a shift.
- In forced colors, amber and red days look alike, and only their words tell them apart.

## What is proved, and what is only tested

    stet prove --thorough
    stet test --thorough --scripts

The proofs are about the code in site/src/rules, and hold in every week. They say that its answers
are right, and not that it always gives one. Everything that the page draws and says, its controls,
undo, starting over and saving are only tested. So is the example above, in app.tests.

- **Trials.** It's proved what a change may touch, that abandoning restores the week, and that a
  settled clash has nothing left. The trial's counts are only tested.
- **Time.** The proofs take the tables of support hours, offsets, offices, skills and phone hours as
  given. Tests check those by hand, and check summer time against the calendar in every half hour
  from December 2026 to January 2033. That the displayed zone changes nothing is only tested, though
  the compiler lets only the views read it (package.stet).
- **Clocks.** It's proved when a deadline falls, that nothing moves it, and how much time a clock
  used before the board. Turning a customer's local hours into UTC is only tested.
- **The forecast.** Free time and which half hours each ticket gets are proved, for overdue tickets
  and missed handovers too. What the assumed weeks hold, how much work rests on them, that no other
  order of work does better, and spare time are only tested.
- **Clashes.** It's proved that the list misses nothing and makes nothing up, and that each agent's
  double bookings are found once and whole. That the whole list has each clash once, unbroken and in
  order is only tested.
- **Days off.** It's proved which half hours leave covers, that a green day is harmless, and that
  losing more of a callback or a handover is red. That every harmless day is green, and that a day
  which makes a ticket late is red and not amber, are only tested.
- **Breaks.** It's proved that a shift slides with just its own breaks, that sliding back restores
  the week, and that a break's shift is always its owner's and covers it. Which shift a break gets
  is only tested.
- **Offers.** That an offer creates no clash is checked on every call. Each is played out on a copy
  of the week before it's shown and again as it's taken, and that check is proved. The other rules
  for offers are proved too, and so are the times under **Meet at** and that each is accepted. These
  parts are only tested:
  - The tests check who's asked to cover the phones, and what's left of a duty that's partly
    covered.
  - They check that a turn in the middle of a clash is never allowed, since the proof of the longest
    turn covers those that reach an end of it.
  - They check which meeting is suggested, the order of the cards, all that a pick does on the page,
    and that an offer takes away no other booking.
- **Moving on.** It's proved which tickets close, what's carried and that no ticket is made up, and
  that a current preview is accepted and gives just the week that it described. What a usual week
  holds is only tested, in all 312 weeks. So is that moving on brings no surprise.

The tests also compare the deadlines, the forecast, the clashes and the breaks with slow, plain
models, on generated weeks. test/forced_colors.mjs checks high contrast by its pixels, since a page
test can't.

## The code

The code is in site/src. state/ has what's saved, selected or being dragged, and views/ draws it.
rules/ has plain functions and their claims:

- week.stet has the data, and changes.stet makes every edit, with breaks.stet for the breaks.
  plan.stet lays a trial over the agreed week.
- diaries.stet works out each agent's time, and workload.stet makes the forecast.
- troubles.stet says what going wrong means, clashes.stet compares clashes, and clash_finder.stet
  and double_bookings.stet find them.
- offers.stet asks the colleagues, by the searches in handovers.stet and phone_cover.stet.
  judging.stet checks each proposal, meeting_times.stet lists the other times, and accepting.stet
  checks the one that's taken. answers.stet has the answers, and offer_specs.stet what they must
  mean.

A test goes beside the file that it's about, and page tests share their steps in support/. A spec
function or a model may look like the code that it checks. Keep them apart, or one slip would change
both.

The page uses Stet's look, data table, undo, tabs, dialogs, toasts, tooltips, shortcuts, avatars and
icons. It leaves out extra/sortable, which reorders rows and doesn't place them in time;
extra/zoomable, which would enlarge the text with the hours and take over dragging; extra/panes,
since the side panel has one good width and goes under the board on a phone; and menus and combobox,
since each choice is a plain list that the browser's own select handles.
