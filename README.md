# The Site's Noise Allowance

This page makes you the compliance officer of a building site between three blocks of apartments and a
school. Each neighbor has a limit on the average noise from 08:00 to 18:00, which gives them an
allowance for the day. The console works out which of eight machines are using up each allowance, and
which screens and pauses would keep every limit for the least lost production. The site, the limits
and the acoustics are made up.

## Your first day

Run this, and open http://127.0.0.1:8080. The page is written in Stet, whose pages are experimental,
and it has been tried only in Chromium.

    stet run --watch

1. The page opens on day 1 at 09:30. The four projected averages are 71.5, 71.2, 73.2 and 71.8 dB,
   which are all over their limits.
2. Press "Apply" on the first choice, which costs $2,130. They fall to 69.9, 68.9, 71.7 and 69.9 dB.
3. Press "+30 min" until 18:00, and give no other order when the clock stops on the way.
4. The report says "Day 1 ended within every limit". You've lost $2,130, and the averages are 69.1,
   67.6, 70.8 and 69.4 dB.

You can also make your own plan, and the projections follow at once. Drag a screen, turn it by its
knob, or press a machine to pause it. Press a neighbor to see each machine's share of their noise, and
their meter's record. The `?` key lists the other keys.

## The rules

### Noise and the forecast

- Sources and minutes are added as energy, and never as decibels. A limit applies to all that the meter
  hears, so traffic uses up allowance too.
- A gap in a meter's record is shown as unknown. It's charged at the limit, the average so far or the
  estimate (up to 130 dB), whichever is loudest.
- The forecast leans loud. It adds its doubt and 0.2 dB to each machine, and 1 dB to the street.
- An average that's over its limit by any amount is shown at least 0.1 dB over.

### Pauses and screens

- Any change to a pause or a screen is an *order*, given now, even if you take it back.
- A machine makes noise and earns in just the minutes when it's due and not paused, so a pause costs
  nothing while its machine isn't due. A plan is priced as if it stood until 18:00.
- Each machine with work left can have one pause, which you book, change or cancel beside its strip.
  It's in whole minutes, starts now or later, and ends after that, by 18:00. Anything else is refused
  with a reason. The machine is paused in the starting minute, and works again in the ending one. A new
  booking replaces the old one, even if that's under way.
- Pressing a machine that's paused now restarts it and cancels its pause. Pressing any other pauses it
  from now until 18:00, in place of its booking.
- The figures follow the bookings, except for "Saves" and "Costs", which compare no pause with one from
  now until 18:00.
- A screen can stand anywhere inside the fence, and never blocks a machine. Moving one costs $120 when
  the clock goes on. A *layout* is where the three screens stand.

### The choices

- Every choice keeps every neighbor's projected average within their limit. Applying one replaces all
  your bookings, as its text says.
- The *ordinary* choices are the whole-day ones and the timed one. They're listed cheapest first, and
  the A key applies the first. While your plan complies, only cheaper ones are listed.
- A *whole-day* choice pauses machines from now until 18:00. It's the cheapest for its layout that leaves
  everyone 2% (about 0.1 dB) to spare, or failing that, the cheapest that keeps the limits.
- The "Timed" choice is the cheapest plan found that leaves the 2% with at most one pause for each
  machine. Its times are now or on a multiple of ten minutes, and no pause could be dropped, or shortened
  to the next such time, and still leave the 2%. It's listed if it's cheaper than every whole-day choice.
- While your plan is over, a "No margin" choice may be listed last. It's the cheapest set of whole-day
  pauses that keeps every limit with the first whole-day choice's layout, and has to be at least $300
  cheaper than every ordinary choice. It never stops the clock, and A doesn't apply it.

### Needed machines

- The star beside a strip *marks* a machine as needed, and shows on the map too. Any machine with work
  left can be marked. A mark stays when its machine finishes, and can still be taken off.
- The advice at once finds its choices and layouts, by the rules above, among the plans that give the
  needed machines no pause. It prefers layouts with which they leave the 2%.
- A mark isn't an order, so it costs nothing and changes no pause. You can still pause a needed machine,
  which keeps its mark.
- Trying a mark is free. Once a first choice that leaves the 2% has been shown, the first choice is no
  dearer whenever that plan pauses no needed machine. This holds through any marking, unmarking and
  reloading, until the clock goes on.
- If your plan is over and no way is found to spare every needed machine, you still get ordinary choices,
  "Act by" and the last warning. The marks are taken in the strips' order, each is kept if it still fits,
  and the advice names the needed machines that it pauses. A plan that complies is never offered such a
  choice.

### Running out of time

- "Act by" shows while your plan is over and a choice is on offer. It's the latest minute until which
  your orders could stand, with every machine paused from then on, and keep all four limits by the
  forecast. Here and in "Pause everything", that includes the needed machines.
- It's "too late" only for a neighbor whose allowance is already overspent. One who isn't, but is
  projected over even with a silent site, is "at risk". The advice and the clock name both kinds.
- Nothing is recommended in either state, but there's a "Pause everything" button while any machine would
  still work. It replaces all bookings, leaves the screens alone, and may not keep the limits.

### The clock

The clock stops, and says why, when:

- your plan sends any neighbor over;
- "Act by" comes to be 30 minutes away or less, which is the last warning and gives that time;
- any neighbor comes to be projected over even with a silent site;
- every limit can be kept after all; or
- one of the ordinary choices on offer would save $300 or more.

It stops when a reason first arises, whether time or your own order brought it about, and reasons that
arise together make one stop. It also stops when you move a screen or open a booking. It doesn't stop
for a reason that stood when you ran it, for a pause's start or end, or because a mark gives way.

### Days and saving

- Each day has its own worn machine and meter failures. At 18:00, a report shows how loud the machines
  really were. Day 1 follows day 9223372036854775807.
- Each tab has its own day, which goes when the tab is closed. A reload keeps your place, your orders,
  your marks and the best layouts, and starting a day clears them.
- "Start this day over" asks first if the clock is past 09:30 or an order has been given. "Try this day
  again" and "Next day" don't ask.
- A saved day is dropped if its clock isn't between 09:30 and 18:00, or it has an order later than its
  clock or a screen outside the fence.

### Pressing and looking

- On the map, the screen, knob or machine that's drawn under a finger or the pointer answers, and the top
  one does where they overlap. A machine's label and badges count as the machine, and one that has
  finished answers by doing nothing. Where none is drawn, a miss of up to 12 px by a finger, or 7 px by a
  mouse, goes to the nearest. A swipe that doesn't take hold of a screen scrolls the page.
- A double click or tap on "Apply" acts once. So does a held key, unless it's moving or turning a screen.
- Pointing at a choice shows its layout on the map and its pauses on the strips. In a plan's tags, a
  machine that does only part of its remaining work is only partly filled.
- "Coming up" has the next three starts on the timetable, and the next three booked stops and restarts.
  It gives way to a list of several whole-day choices, unless such a stop or restart is ahead.
- A label on the map moves above its spot if a screen would cover it below and not above.
- Messages stand in the top bar, newest first, and those that don't fit can be scrolled to sideways. In a
  narrow window they take the title's place, beside the logo.
- On a phone from 320 px wide, the page fits, and the top bar and its message stay in view.

## Limits that the owner has accepted

- The search for layouts tries a few dozen places. It may miss a better one, even the only one with room
  for the needed machines. The search for a timed choice tries a few layouts and changes one pause at a
  time, so it may miss a cheaper plan.
- "Act by" is a forecast with nothing to spare, so waiting for it can end over a limit. A sudden noise
  may outrun the last warning.
- The forecast doesn't allow for a gap going on. A gap's charge can break a limit even if everything is
  paused, and it may also fall short of the real noise.
- The last chance to spare a needed machine can pass unannounced. A new mark doesn't bring a dearer plan
  in place of one that complies, even if that one pauses the machine.
- A choice whose layout can't leave the 2% is still an ordinary one, so it has no label and can stop the
  clock. With marks, it may come first though a dearer choice has the 2%.

## What's proved, and what's only tested

    stet prove --thorough && stet test --thorough --scripts

The proofs stop at the rules' code, and cover calls that return. These things are proved:

- A neighbor's account has every minute as their meter reported it, and their shares add up to exactly
  what was used. A projection adds the street's and each running machine's forecast to that.
- A minute is unknown exactly when the meter was out, and is charged by the rule for a gap. It never
  lowers the average, counts toward a machine's share or corrects the estimate.
- A booking's times are accepted exactly when its rule allows them. The simulation follows the pauses, and
  a plan's price is what the day would be charged. No new order changes the past, and no saved day holds
  an order that has yet to be given.
- Every choice keeps all four limits by the forecast, fits the rule for its kind, and is offered when
  the rules say, with the ordinary ones cheapest first. A timed plan's 2% is checked on every call, and
  one that fails isn't offered.
- No whole-day choice pauses a machine that could run and leave the 2%. None that spares the same
  machines beats the first choice, with your layout, the standing one or a proposed one.
- A plan that's over is never said to comply, and has a choice unless even a silent site is projected over.
- Searching again never makes the cheapest whole-day proposal dearer, whether that spares all the needed
  machines or ignores the marks. This isn't proved when only some can be spared.
- Marks give no order, and change neither your plan's figures nor "Act by". One gives way only if your
  plan is over, and no layout that's tried has room for its machine beside those that are spared.
- The first choice is no dearer than a remembered plan that still fits the timed rule and spares the
  needed machines, so long as that's cheaper than your plan or your plan is over.
- "Act by", "too late", "at risk" and each reason to stop arise exactly when their rules say. By the
  forecast, pausing everything at "Act by" keeps every limit, and a minute later doesn't.

These things are only tested:

- Tests cover the timetable, converting decibels, how sound spreads and is screened, the estimate of each
  machine's share, and the forecast of the noise to come. They also check that a gap's charge uses the
  latest estimate, and that no minute after "Act by" would do.
- Tests cover both searches, and what's remembered of them. They check that the searches follow the marks
  at once, and that a mark gives way only after a search for this minute and these orders.
- A projection isn't a promise. With no marks, taking the advice from 09:30 keeps every limit on the
  twelve days that are tested.
- Tests cover saving, reloading, older saves and starting over. The rule for a saved day is checked
  whenever one is read.
- Page tests cover what the page passes to the rules, the clock's stops, typed times, and all that's drawn
  or said. They compare the figures, bars and charts with slower sums of their own. They also try presses,
  double clicks, swipes and small windows, with touch emulated in Chromium.

## Where to begin in the code

Everything is in site/src/. Begin with console.stet, which has the page's state and all that the officer
can do. views/ draws it, with the advice's sentences in wording.stet, and pointing.stet decides which
screen or machine a press is for. rules/ has no vars or views, and is best read in this order.

1. day.stet works one minute, by the timetable in schedule.stet, and charges it to ledger.stet. world.stet
   is the simulation, and estimate.stet is the Kalman filter that has to discover it.
2. forecast.stet projects the rest of the day, plan.stet finds which machines can keep running, and
   pricing.stet says what orders cost.
3. advice.stet puts the review together from whole_day_advice.stet and timed_advice.stet. sparing.stet
   decides which needed machines can be spared, and timed_rule.stet says what a timed plan has to be.
4. placing.stet searches for layouts, and timed_search.stet for times. findings.stet says what's
   remembered of those searches, why, and when it's forgotten.
5. deadline.stet finds "Act by", stopping.stet says when the clock stops, and diary.stet is what's saved.

A file's tests are beside it. marks.tests, remembered_plans.tests and phones.tests each follow one subject
across the whole page. The shared helpers are in page_helpers.tests, which drives and reads the page, and
rule_helpers.tests, which makes days and orders. The spec functions, the slow sums in reference.tests and
the model of the map in site_map.tests repeat the code on purpose, so keep them apart from it.

The page uses Stet's look, data table, dialog, toasts, tooltips, shortcuts and icons. It leaves out
extra/zoomable, since the whole site fits and dragging moves the screens; extra/panes, since the map's
shape sets the layout; tabs, since all four neighbors have to stay in view; extra/undo, since orders are
free to change until the clock goes on; and range_slider, since it can't pick one of 600 minutes on a
phone, and would read out bare numbers. Stet has no part for charts or for the strips.
