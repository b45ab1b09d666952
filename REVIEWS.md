# Reviews

## 2027-01-09, after "Mark a machine as needed" (d9f920c)

**Tried.** I drove the built page in Chromium by mouse, keys and touch: the ticket's seven cases, which
all give its figures, marks with reloads and drags, double and held presses, keys inside dialogs, old and
broken saves, Fast with eight marks, and phones from 320 to 390 px wide. I also ran the rules outside the
page, calling them as the console does: 816 days with marks, taking the advice at every stop, and about
3,000 ways of putting marks on and taking them off. None of those days ended over a limit, and nothing
panicked. Every example below was seen on the page. The counts come from the runs outside it.

### Bugs, worst first

**1. The advice says that it has found no way to spare a needed machine, and a reload finds one.**
- Input: on day 5 at 09:30, mark Breakers 2 and 3, and press A. Go on by "+30 min", and press A at the
  stops at 10:15 and 10:20. The clock stops again at 10:21, with the plan over.
- Right: choices that pause neither breaker, since the ticket has the advice choose "among the plans that
  give the needed machines no pause". This isn't a layout that the search can't find, which README.md
  allows for. Reload at 10:21, and there are three such choices, from $7,587.
- Seen: "The console has found no way to keep the limits without pausing a needed machine", and both
  choices pause Breaker 3. A books it from 11:00 until 17:00. The plan then complies, so the choices that
  spare it don't show, even after a reload.
- With one mark: on day 1, mark Breaker 1 at 09:30, give no order, and stop the clock at 15:27. Both
  choices pause Breaker 1. Take the mark off and put it back, and a $5,025 choice spares it.
- With one or two marks and no orders, 73 of 216 runs had such a minute, mostly close to "Act by".

**2. Taking a mark off can lose the cheapest plan, even one that's on the screen.**
- Input: on day 6 at 09:30, mark Drill 1, give no order, and stop the clock at 14:00. The first choice is
  "Timed", at $5,680. Take the mark off.
- Right: a first choice of $5,680 or less. That plan is as good without the mark, and the ticket says
  that a mark "costs nothing". The search may miss a plan, but it had found this one.
- Seen: there's no timed choice, and the first costs $6,610. A reload doesn't bring it back.
- Trying a mark loses plans too. On day 1 at 10:30, reached by "+30 min" twice, the first choice is $1,800.
  - Mark Breaker 3, reload, and take the mark off. It's $2,260, though README.md says that a reload
    brings back the day's best layouts.
  - Or mark Breaker 1, which leaves it at $1,800. Then mark Breaker 3 and take that mark off. It's $2,500.

**3. On a narrow phone, the clock's messages are out of sight once the page is scrolled.**
- Input: in Chromium's phone emulation, 360 by 700 px with touch, let day 1 stop at 15:00 with no order
  given. Swipe down to the advice.
- Right: the last warning and the logo stay in the top bar, as they do at 390 px. The page should fit.
- Seen: the page is 379 px wide, and the top 37 px of the bar slide off the screen, which leaves a sliver
  of the message and of the logo. The help button, which is the only way to "Start this day over", is
  also cut off at the right. At 320 px it's wholly off the screen until the page is panned.

### For the owner to decide

README.md allows each of these, but they could hurt an officer.

1. **Should A pause a needed machine when no plan is found to spare it?** The ticket makes no exception.
   On day 1 at 09:30, mark all three breakers. The advice says in yellow that its choices pause Breaker 3,
   and A applies the first. The strips' order decides which mark gives way.
2. **Should the clock stop before the last chance to spare a needed machine?** On day 2, mark Drill 1 and
   give no order. The last warning says to act by 15:02. At 14:51 the choices still spare Drill 1, and at
   14:55 they all pause it, with the clock still running and "Act by 15:07" showing.
3. **Should a choice with no margin come first, unlabelled, when another has the 2%?** On day 1 at 15:00,
   reached by "+30 min", mark Drills 2 and 3. The first choice is $3,720 with no margin, above a $4,620
   one that has it. Press A, and the plan is over again at 15:07. A choice with no margin also stopped
   the clock as a saving on 40 of the 816 days, which a "No margin" one may never do.
4. **Should the advice speak up when a plan that complies pauses a needed machine?** On day 1 at 09:30,
   press A and then mark Drill 3. It stays booked from 11:00 until 13:30, under "On course for every
   limit". The $2,780 plan that spares it isn't offered, since it's dearer than $2,130.
5. **Are misses this large acceptable?** On day 1 at 09:30, mark Breaker 3, and the first choice is $5,170.
   Mark Truck 2 as well, and it's $4,020, by a plan that spares both.

I also tried two limits that the owner has already accepted, on days 1 to 100 with no marks. Taking the
advice, no gap hid a broken limit. With no orders, no sudden noise outran the last warning.
