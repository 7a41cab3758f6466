# Reviews

## 8 January 2027, of 1d4a2fa

**No bug found.** Five gaps that README.md names are listed below for the owner to decide.

### What was tried

All of it was on the built page, in Chromium.

- About 10,000 random steps: leave, drags, new tickets and bookings, edits, offers, 500 picks under
  Meet at, zones, keep, abandon, undo and moving on. The weeks ran from 2027 to 2032, many of them
  around a change of the clocks. After each step, the clashes and their times matched a separate
  model that uses the tz database. So did the color of each day off that was taken, and the work
  that was carried. No offer added a clash, and each handover was booked when its card said.
- Double clicks and double taps on the buttons that change the plan, at widths from 390 to 1,500
  pixels. A held Enter, Meet at by keyboard, a drag by touch, and an edge dragged to nothing, off
  the board, or dropped with Escape.
- A second tab that changes the plan during a pick, a preview or a drag. A saved plan that's cut
  short, and storage that's full. The page warns of both.
- Titles with markup, emoji and right-to-left text, the longest promise, and the last half hour of
  the board. With 414 tickets, a day off takes about 0.25 s.

### For the owner to decide

Each was seen, starting from the sample week, in Lisbon's time. The one that could hurt most is
first.

1. **A green day off can break a promise next week.** Add a ticket for Kranich Bikes, billing, owned
   by Asha, from Thu 16:00, within 16 h, with 7 h of work. Her Friday is green, and giving it adds
   no clash. Keep that, and **Start next week** opens with "#415 runs out 3½ h short". Without the
   leave it opens with none. The forecast counted on all of her Monday, though the fixed rota has
   her on the phones for 3½ h of it. Should the assumed shifts have the usual phone duty?
2. **"Settles it" can leave the ticket late, when a missed handover is planned again.** Add a ticket
   for Azulejo Hotels, billing, owned by Tomás, from Wed 11:00, within 4 h, with 3½ h of work. Hand
   it to Marta at Wed 10:00, move her Wednesday shift 30 min later, and select "Marta misses a
   handover". Her card says "Marta settles it" at both 10:30 and 11:30. At 10:30 #415 is on time,
   and at 11:30 it runs out 30 min short. "Tomás settles it", which only cancels the handover, is
   listed above her. Should these cards say how short they leave the ticket?
3. **Overdue work never colors a day.** Add a ticket for Harbor Clinic, billing, owned by Asha, from
   Mon 4 January at 00:00, within 24 h, with 40 h of work. Her Thursday and Friday stay green. The
   sample's #411 is likewise carried as overdue with 1½ h left, though Noor had Friday free for it.
   Should work that has missed its deadline take up spare time?
4. **A late meeting can make another ticket look late when both could be done.** Add a ticket for
   Azulejo Hotels, billing, owned by Tomás, from Wed 10:00, within 8 h, with 4 h of work, and hand
   it to Marta at Wed 11:30. Add another like it, within 8½ h, with 1½ h of work. It "runs out 1½ h
   short", because Tomás spends 10:00–11:30 on the first, though Marta has 5 h free for that. Should
   an owner work last on a ticket that they're about to pass on?
5. **Meet at isn't always every half hour of the stretch,** as its ticket asked. Give Ravi Thursday
   off, and select "Ravi misses a callback". He and Marta are free Wed 10:00–13:00, but the list
   ends at 11:30, and the card says that the rest would cause a clash or wouldn't help. That keeps
   SPEC.md's rule for handovers, and looks right. Is it what's wanted?

## 8 January 2027, second review, of 4366f57

**One minor bug found,** and one more gap for the owner to decide. The five above still stand.

### What was tried

All of it was on the built page, in Chromium, and was chosen for what the first review left out.

- Where things are drawn. On 432 screens, in every zone and tab and around changes of the clocks,
  the ruler, ribbons, deadlines and leave matched the tz database, and the blocks matched the plan.
- 120 forms filled in at random, and 480 edits in the details. What was saved was what the lists
  showed.
- Whether each control can be reached, in eight windows from 320 to 1,920 pixels wide and as low as
  390. Dark mode, forced colors, and **Who can be off?** sorted by spare time.
- Undo and Escape inside dialogs and lists, undoing **Start over**, blocked storage, coming back by
  the Back button after another tab has moved on, a plan with a handover and no week, and control
  characters in a title. Moving on through all 312 weeks kept #411 as it was.
- Bookings that touch, the same booking twice, and a shift that's moved away and back.
- With 415 tickets and 283 clashes, selecting a clash, or a step of a drag with it open, takes 0.5 s.

### Bug

Each input starts from the sample week, in Lisbon's time.

1. **One double booking is listed in pieces, or twice, when someone has two phone duties.** It hides
   nothing, but the counts are too high, and an offer can settle less than it seems to.
   - **Input.** Give Inês Wednesday off, select the gap on the phones that day, put Tomás on the
     phones, and keep that. He now has them from 08:30 to 15:30. Add a callback for him on Wed at
     11:30, lasting 1 h.
   - **Right answer.** One new clash, on Wed 11:30–12:30. README.md says that "each clash is listed
     once, unbroken and in order", and the same callback at 12:00 does give one.
   - **What it did.** It listed "Tomás is double-booked" for 11:30–12:00 and again for 12:00–12:30,
     and the trial said "2 new or worse". Under the first, Marta's offer to cover the phones says
     "Marta settles it". After taking it, he's still on the phones for half of that callback.
   - **Twice.** From the sample again, add phone duty for Tomás on Wed at 12:00, lasting 1 h, and
     then a callback at the same time. "Wed 12:00–13:00 · phone duty and callback to Kranich Bikes"
     should be listed once. It's listed twice, word for word, and selecting one opens both.

### For the owner to decide

6. **Moving a shift onto a later day's and back takes away that day's lunch, and can hide a late
   ticket.** Set #411's work to 4 h and keep that, so that it runs out 30 min short. Select Noor's
   Wednesday shift, set **Starts** to Thu 13:00, and set it back to Wed 13:00. Every shift is where
   it was, but she now has two breaks on Wednesday and none on Thursday. #411's clash is gone, and
   the trial says "0 new or worse" and "1 settled". Undo puts it right. This follows the rule that a
   break moves with the shift that was added first, yet that rule was meant to stop an agent being
   counted as working straight through. Should a break stay with the shift that it came with?

Three flaws in the looks aren't counted as bugs. In forced colors, the ribbons disappear and leave
only their deadlines. At widths of 320, 768 and 1,100 pixels, up to 30 pixels of a late ticket's flag
can fall outside its track. At 390 by 800, the "Kept" toast covers the buttons of **New ticket** while
it's showing.
