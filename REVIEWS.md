# Reviews

The six bugs below have been fixed. The owner has settled the nine questions, and those rules stay as
they are. README.md gives the limits that follow.

## 2027-01-09, after "Mark a machine as needed" (d9f920c)

**Tried.** I drove the built page in Chromium by mouse, keys and touch: the ticket's seven cases, which
all give its figures, marks with reloads and drags, double and held presses, keys inside dialogs, old and
broken saves, Fast with eight marks, and phones from 320 to 390 px wide. I also ran the rules outside the
page, calling them as the console does: 816 days with marks, taking the advice at every stop, and about
3,000 ways of putting marks on and taking them off. None of those days ended over a limit, and nothing
panicked. Every example below was seen on the page. The counts come from the runs outside it.

### Bugs, worst first

**1. The advice says that it has found no way to spare a needed machine, and a reload finds one.**
- Input: on day 5 at 09:30, mark Breakers 2 and 3, and press A. Go on by "+30 min", and press A at the
  stops at 10:15 and 10:20. The clock stops again at 10:21, with the plan over.
- Right: choices that pause neither breaker, since the ticket has the advice choose "among the plans that
  give the needed machines no pause". This isn't a layout that the search can't find, which README.md
  allows for. Reload at 10:21, and there are three such choices, from $7,587.
- Seen: "The console has found no way to keep the limits without pausing a needed machine", and both
  choices pause Breaker 3. A books it from 11:00 until 17:00. The plan then complies, so the choices that
  spare it don't show, even after a reload.
- With one mark: on day 1, mark Breaker 1 at 09:30, give no order, and stop the clock at 15:27. Both
  choices pause Breaker 1. Take the mark off and put it back, and a $5,025 choice spares it.
- With one or two marks and no orders, 73 of 216 runs had such a minute, mostly close to "Act by".

**2. Taking a mark off can lose the cheapest plan, even one that's on the screen.**
- Input: on day 6 at 09:30, mark Drill 1, give no order, and stop the clock at 14:00. The first choice is
  "Timed", at $5,680. Take the mark off.
- Right: a first choice of $5,680 or less. That plan is as good without the mark, and the ticket says
  that a mark "costs nothing". The search may miss a plan, but it had found this one.
- Seen: there's no timed choice, and the first costs $6,610. A reload doesn't bring it back.
- Trying a mark loses plans too. On day 1 at 10:30, reached by "+30 min" twice, the first choice is $1,800.
  - Mark Breaker 3, reload, and take the mark off. It's $2,260, though README.md says that a reload
    brings back the day's best layouts.
  - Or mark Breaker 1, which leaves it at $1,800. Then mark Breaker 3 and take that mark off. It's $2,500.

**3. On a narrow phone, the clock's messages are out of sight once the page is scrolled.**
- Input: in Chromium's phone emulation, 360 by 700 px with touch, let day 1 stop at 15:00 with no order
  given. Swipe down to the advice.
- Right: the last warning and the logo stay in the top bar, as they do at 390 px. The page should fit.
- Seen: the page is 379 px wide, and the top 37 px of the bar slide off the screen, which leaves a sliver
  of the message and of the logo. The help button, which is the only way to "Start this day over", is
  also cut off at the right. At 320 px it's wholly off the screen until the page is panned.

### For the owner to decide

README.md allows each of these, but they could hurt an officer.

1. **Should A pause a needed machine when no plan is found to spare it?** The ticket makes no exception.
   On day 1 at 09:30, mark all three breakers. The advice says in yellow that its choices pause Breaker 3,
   and A applies the first. The strips' order decides which mark gives way.
2. **Should the clock stop before the last chance to spare a needed machine?** On day 2, mark Drill 1 and
   give no order. The last warning says to act by 15:02. At 14:51 the choices still spare Drill 1, and at
   14:55 they all pause it, with the clock still running and "Act by 15:07" showing.
3. **Should a choice with no margin come first, unlabelled, when another has the 2%?** On day 1 at 15:00,
   reached by "+30 min", mark Drills 2 and 3. The first choice is $3,720 with no margin, above a $4,620
   one that has it. Press A, and the plan is over again at 15:07. A choice with no margin also stopped
   the clock as a saving on 40 of the 816 days, which a "No margin" one may never do.
4. **Should the advice speak up when a plan that complies pauses a needed machine?** On day 1 at 09:30,
   press A and then mark Drill 3. It stays booked from 11:00 until 13:30, under "On course for every
   limit". The $2,780 plan that spares it isn't offered, since it's dearer than $2,130.
5. **Are misses this large acceptable?** On day 1 at 09:30, mark Breaker 3, and the first choice is $5,170.
   Mark Truck 2 as well, and it's $4,020, by a plan that spares both.

I also tried two limits that the owner has already accepted, on days 1 to 100 with no marks. Taking the
advice, no gap hid a broken limit. With no orders, no sudden noise outran the last warning.

## 2027-01-09, a second look at the same code (680985b)

**Tried.** I looked where the review above didn't: touch on the map, phones held sideways and tablets,
double clicks later in the day, typed times, the sorted table, the Back button, full or blocked storage,
and acting late. In Chromium, I played 30 days at random, with about 2,500 actions. In those, every
price added up to "Lost so far", every choice complied at its price, and every reload brought back the
same day. Outside the page, I played days 1 to 200 in five ways each, with no marks. Taking the advice
from 09:30 never ended over, nothing panicked, and with no orders the worn machine, and no other, was
always flagged by 18:00. Every example below was seen on the page, with touch emulated. The counts of
days and the true level in question 1 come from the runs outside it.

### Bugs, worst first

**1. On a phone, touching one thing on the map gives an order to another.**
- Input: at 390 by 844 px with touch, on day 1 at 09:30, touch the middle of each of these.
- Right: the thing that's drawn under the finger answers, as README.md says: "Drag a screen, turn it by
  its knob, or press a machine to pause it."
- Seen:
  - Tap the letter of screen A, or drag it 8 px. Breaker 1 is paused until 18:00, and "Your plan" is
    $4,410. A longer drag from the letter does nothing. The screen does move by its left end.
  - Tap the label "T2". Drill 2 is paused until 18:00, for $3,000, and Truck 2 works on.
  - Drag screen B's letter, and screen C moves. Drag B's knob, and C turns, as it does at 820 px too.

**2. A double click on "Apply" can apply a plan that wasn't on the list.**
- Input: at 1440 by 900 px, on day 2 at 09:30, double-click "Apply" on the third choice, which is $5,780
  and pauses Breakers 2 and 3.
- Right: "Your plan" is that choice, as it is after one click.
- Seen: "Your plan" is $5,270. Breaker 2 works, Drill 3 and Truck 2 are paused until 18:00, and screen A
  has moved too. That plan complies, but the officer never chose it, and it wasn't listed before the click.
- It happened with 3 of the 80 choices that I double-clicked. A double tap at 390 px does it too, on the
  third choice of day 1 at 11:00, reached by "+30 min".

**3. On a phone held sideways, swiping gets stuck at the map, short of the advice.**
- Input: at 844 by 390 px with touch, swipe the page up until the map fills it. Go on swiping, on a part
  of the map that has no screen or machine.
- Right: the page scrolls on to the advice, the bookings and the "Needed" stars, which are all below the
  map. The tickets want those usable on a phone.
- Seen: it doesn't move, up or down. Only a swipe that begins on the top bar or in the 16 px side margin
  scrolls it, and nothing says so. Swipes on the map stick at 667 by 375 px and on a 1024 by 768 px
  tablet too.

### For the owner to decide

README.md allows each of these, but they could hurt an officer. To reach a later day quickly, set the
tab's sessionStorage key `diary` to `{"day":84,"minute":90}`, and reload.

1. **Should the forecast allow for a gap that's still going on?** It projects the next minute as heard,
   though a meter that stays out is charged at least the limit, however quiet the site is.
   - On day 84, go on by "+30 min", and press A at the last warning (13:11) and at every stop after it.
     Birch House's meter goes out at 14:16. Eight choices in ten minutes each comply, and each is over
     again within two minutes. "Act by" is 17:52 at 14:24, and at 14:28 Birch House is at risk.
   - Press "Pause everything" then. The day loses $10,593 and is reported over at 70.1 dB. A working
     meter would have given 69.9 dB. No other day of the 200 ended over when played this way.
2. **Should the last warning or "Act by" say that waiting is a risk?** Both read as if any time until then
   would do. An officer who waits until "Act by" is five minutes away, and then takes the advice at every
   stop, ended over a limit on 32 of the 200 days.
3. **Should the clock stop for a saving that has no margin?** Question 3 of the review above arises with
   no marks too, once one neighbor can't have the 2%. Play day 159 as day 84 was played, and the clock
   stops 39 times. From 15:34 to 15:40, it has Drill 3 restarted, paused, restarted, paused and restarted,
   and none of those choices says "No margin".
4. **Should a plan that hovers at a limit stop the clock each time?** You accepted this for a saving near
   $300. On day 32, with no order given, "your plan now goes over a limit" stops it 16 times by 14:57.

The accepted limit that a last warning can be outrun does occur. On day 78, with no order given, the
warning says to act by 13:11, and Birch House is at risk at 13:04.
