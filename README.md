# The Site's Noise Allowance

You're the compliance officer of a building site between three blocks of apartments and a school.
Each neighbor has a limit on the average noise from 08:00 to 18:00, and at 09:30 all four are heading
over. Four meters hear eight machines and the traffic all at once. The console works out who is using
each allowance, and which screens and pauses would keep every limit for the least lost production.
The site, the limits and the acoustics are made up.

    stet run --watch    # serves the page at http://127.0.0.1:8080

It's written in Stet, whose pages are experimental. It has been tried only in Chromium.

## Using it

- **Apply a choice,** or make your own. Drag a screen, turn it by its knob, or press a machine to
  pause it. The projections follow at once. Pointing at a choice shows where its screens would go, and
  its pauses on the strips. A double click or tap on "Apply" acts once.
- **Book a pause** with the button beside a machine's strip, which also changes or cancels it. In a
  plan's tags, a machine that does only part of its remaining work is only partly filled.
- **Mark a machine as needed** with the star beside its strip, and the advice plans around it. The star
  shows on the map too.
- **Run the clock.** It stops when your plan sends any neighbor over, for a last warning, when even a
  silent site comes to be projected over any limit, when all can be kept after all, or when another
  choice would save $300 or more.
- **Press a neighbor** to see each machine's share of their noise, and their meter's record.
- At 18:00, the report shows how loud the machines really were. Each day has its own worn machine
  and meter failures. A reload keeps your place, and `?` lists the keys. A held key acts once,
  unless it's moving or turning a screen.

## The owner's rules

- **A booking.** Each machine with work left can have one pause, in whole minutes. It starts now or
  later, and ends after that, by 18:00. Anything else is refused with a reason. The machine is paused in
  the starting minute and works again in the ending one, and neither stops the clock. A new booking
  replaces the old one, even if that's under way. Each is an order, given now, and outlasts a reload.
- **Pressing a machine** that's paused now restarts it and cancels its pause. Pressing any other pauses
  it from now until 18:00, in place of its booking.
- **The figures follow the bookings,** except for "Saves" and "Costs", which compare no pause with one
  from now until 18:00.
- **On the map,** the screen, knob or machine that's drawn under a finger or the pointer answers, and
  the top one where they overlap. A machine's label and badges count as the machine, and one that has
  finished answers by doing nothing. Where none is drawn, a miss of up to 12 px by a finger, or 7 px by a
  mouse, goes to the nearest. A swipe that doesn't take hold of a screen scrolls the page.
- **On a phone** from 320 px wide, the page fits, and the top bar and its message stay in view.
- **"Timed."** The advice looks for the cheapest plan with at most one pause for each machine that
  leaves everyone 2% to spare. Its times are now or on ten-minute marks, and no pause could be dropped,
  or shortened to the next mark, and still leave the 2%. It's listed first if it's cheaper than every
  ordinary whole-day choice, and than your plan if that complies. It's an ordinary choice, so A applies
  it and it can stop the clock. Applying any choice replaces all bookings, as its text says.
- **"Needed."** Any machines with work left can be marked. The advice at once finds its choices, and
  places for the screens, by the usual rules among the plans that give those machines no pause, and the
  $300 stop counts from those choices. A mark isn't an order: it costs nothing, changes no pause, and
  doesn't make starting over ask. You can still pause a needed machine, which keeps its mark, and "Pause
  everything" and "Act by" still mean every machine. Marks outlast a reload, and starting a day clears them.
- **Trying a mark is free.** Once a first choice that leaves the 2% has been shown, the first choice is no
  dearer whenever that plan pauses no needed machine, through any marking, unmarking and reloading, until
  the clock goes on.
- **"Act by"** shows while your plan is over and a choice is on offer. It's the latest minute until
  which your orders could stand, with every machine paused from then on, and still keep all four
  limits, by the usual forecast. The clock stops with a last warning, which gives that time, when it
  comes to be 30 minutes away or less. A sudden noise may outrun the warning.
- **"Too late"** is said only of a neighbor whose allowance is already overspent. One who isn't, but is
  projected over even with a silent site, is **"at risk"**. The advice and the clock name both kinds.
  Nothing is recommended in either state, but there's a "Pause everything" button while any machine
  would still work. It replaces all bookings, leaves the screens alone, and may not keep the limits.
- **"No margin."** An ordinary choice leaves 2% (about 0.1 dB) to spare when it can. While your plan is
  over, the cheapest set that keeps every limit with the first whole-day choice's screens is listed
  last, if it's at least $300 cheaper than that choice and any timed one. It never stops the clock, and
  A doesn't apply it.
- **The clock** stops when a reason first arises, whether time or your own order brought it about.
  Reasons that arise together make one stop. It doesn't stop for one that stood when you ran it.
- **"Start this day over"** asks first if the clock is past 09:30 or an order has been given. "Try this
  day again" and "Next day" don't ask. Day 1 follows day 9223372036854775807.
- **Each tab has its own day,** which goes when the tab is closed. A saved day is dropped if its clock
  isn't between 09:30 and 18:00, it has an order later than its clock, or a screen outside the fence.

## Its limits

The owner has accepted each of these.

- The search for screen places may miss a better one, even the only one with room for the needed
  machines. The search for a timed choice may miss a cheaper plan.
- "Act by" is a forecast with nothing to spare, so waiting for it can end over a limit.
- The forecast doesn't allow for a gap going on. A gap's charge can break a limit even if everything is
  paused. It may also fall short of the real noise.
- The last chance to spare a needed machine can pass unannounced. A new mark doesn't offer a dearer plan
  in place of one that complies, even if that one pauses the machine.
- Where the 2% can't be left with its screens, a choice may lack it, unlabelled, and still stop the clock.

## The rules that it keeps

A *layout* is where the three screens stand. A *whole-day* choice pauses machines from now until 18:00.

**Noise is combined as energy.** Sources and minutes are never added or averaged as decibels.
- Proved: what a neighbor has used is the sum of their minutes' energy, and a projection is that plus
  the street's and each running machine's forecast energy. A reading is divided among the machines in
  the proportions that it's given, and the rest is the street's. Each share is the sum of its own
  parts, and together they're exactly what was used.
- Only tested: converting to and from decibels, how sound spreads and is screened, the sums behind the
  map's contours, and the estimate that gives those proportions.

**A gap is marked unknown, and never counted as quiet.**
- Proved: every minute is in every neighbor's account with just what their meter reported, and it's
  marked unknown exactly when the meter was out. A gap is charged at the loudest of the limit, the
  average so far and the estimate (up to 130 dB). It never lowers the average so far, goes under
  Unknown and no other share, and isn't used to correct the estimate. The list of gaps that the
  charts are given has every unknown minute and no other.
- Only tested: that the estimate in that charge is the day's latest, and that the cards, the map and
  the charts mark the gap.

**A recommended set keeps every neighbor's projected average within their limit.**
- Proved: every choice does, timed or not, with or without a margin, by a forecast for its own screens
  and pauses that has all four neighbors, their limits and all that they've been charged.
- Proved: a timed choice leaves the 2%, keeps to now and the ten-minute marks, and has no pause that
  could be dropped, or shortened to the next of those, and still leave it. A plan that the search finds is
  listed exactly when its rule says so. The 2% is checked on every call, and a plan that fails isn't offered.
- Proved: for any one layout, the whole-day choice is the cheapest that spares the needed machines and
  leaves everyone 2% to spare. If none leaves that, it's the cheapest that spares them and keeps the
  limits. It pauses no machine that could run and still leave the 2%. This goes a layout at a time, so
  with marks, the first choice may lack the 2% though a dearer one has it.
- Proved: the ordinary choices are listed cheapest first. No whole-day choice that spares the same
  machines beats the first, with any layout that's tried: yours, the one that's standing, or one that the
  search proposes. While your plan complies, only cheaper choices are listed.
- Proved: a plan that's over is never said to comply. Whatever is marked, it comes with a choice unless
  even a silent site is projected over.
- Proved: there's a "No margin" choice exactly when its rule says so, and no set that spares the same
  machines and keeps the limits with those screens is cheaper.
- Proved: searching again never makes the cheapest whole-day proposal dearer, whether that spares all the
  needed machines or ignores the marks. This isn't proved when only some of them can be spared.
- Proved: the first choice is no dearer than any timed plan that the advice is reminded of, if that still
  fits the rule for a timed choice, spares the needed machines, and is cheaper than your plan or your
  plan is over. Reminding it of each first choice and its layout, and saving those, is only tested.
- Only tested: the forecast of the noise still to come, and both searches. The one for layouts tries a
  few dozen places, and may miss a better one. The one for a timed plan changes one pause at a time,
  tries only a few layouts, and may miss a cheaper plan. A projection isn't a promise, though with no
  marks, taking the advice from 09:30 keeps every limit on the twelve days that are tested.

**The clock stops when you're needed.**
- Proved: a plan is found to be over, over even with a silent site, or $300 or more dearer than the best
  ordinary choice exactly when it is, by the forecast. Each is a reason to stop when it arises. So is
  each neighbor who goes over, or over even with a silent site, however the others stand. A last
  warning is due exactly when "Act by" comes to be 30 minutes away or less, and has that time.
- Only tested: that the clock asks after each minute and each order, and then stops and says why.

**"Act by" is exact, and "too late" is never said too soon.**
- Proved: there's a time to act by exactly when your plan is over and a choice is on offer. By the
  forecast, pausing everything at that minute keeps every limit, and a minute later doesn't. A neighbor
  is classed as too late exactly when they're overspent, and as at risk exactly when they aren't, but
  even a silent site is projected over.
- Only tested: the noise that each machine has left at a given minute, that no later minute would do
  either, and that the advice and the clock's message name the right neighbors.

**A machine makes noise and earns in just the minutes when it's due and not paused.**
- Proved: in the simulation, it runs in just those minutes, and a pause loses its earnings for just the
  minutes when it's due. A plan's price is what those minutes would lose, one by one, and $120 for each
  screen that it moves. The spells of work that its projection starts from have each such minute once,
  and no other. A pause's times are accepted exactly when the rule for a booking allows them.
- Only tested: turning those spells into noise at each meter, reading the times that you type, the
  strips, the tags, "Coming up" and the words of a choice.

**A mark steers the advice, and nothing else.**
- Proved: your own plan's projections and price, and "Act by", come from the day and your orders alone.
  The compiler checks that marking never records an order.
- Proved: no choice pauses a needed machine, unless your plan is over and no layout that's tried has room
  for them all. Even then, a needed machine is paused only if none of those layouts has room for it
  beside the ones that are spared.
- Only tested: that the advice says it has found no way only after a search for this minute and these
  orders, so that a reload finds none either. The search may still miss a layout that has room.
- Only tested: that marking leaves the machines as they are, that the searches follow the marks at once,
  the stars, the words for a mark that gives way, and that marks outlast a reload but not a new day.

**Production is counted once, and the past stays as it was.**
- Proved: a screen costs $120 in the minute that it's moved. A new order, such as booking, changing or
  cancelling a pause, changes none that an earlier minute ran under. A saved day holds no order that
  has yet to be given.
- Only tested: the timetable, that a reload brings back the same day and its best layouts, that a day
  saved before pauses had times still opens, and that starting over asks first.

**A touch or a click gives only the order that you pointed at.**
- Only tested: presses on crowded maps against a model of what's drawn, double clicks and taps on the
  choices, swipes across the map, and the page's fit from 320 px up. Touch is emulated in Chromium.

The proofs cover calls that return, and stop at the rules. What console.stet passes to them and all
that's drawn are only tested: page tests read back the figures, the bars and the charts, and compare
them with slower sums of their own. The rule for a saved day is checked at run time, as it's read.

## Where the brief was silent

- A limit applies to all that the meter hears, so traffic uses up allowance too.
- A gap is charged at the limit, the average so far or the estimate, whichever is loudest.
- The forecast leans loud. It adds its doubt and 0.2 dB to each machine, and 1 dB to the street.
- Any change to a pause or a screen counts as an order, even one that you take back.
- A choice is priced as if it stood until 18:00. Once no set can keep every limit, none is offered.
- **If no plan is found that spares every needed machine,** a plan that's over still gets its choices,
  "Act by" and its last warning. The marks are taken in the strips' order, each is kept if it still
  fits, and the advice names the needed machines that its choices pause. A applies the first as usual.
  The clock doesn't stop when that begins. A plan that complies is never offered such a choice.
- Needed machines may leave the 2% with one layout and not with another. The search prefers layouts that
  do, but a choice that can't leave it with its own screens is still an ordinary one.
- A mark stays when its machine finishes, and can still be taken off.
- Opening a machine's booking stops the clock, so that a start which is now stays now. A pause can be
  booked for minutes when its machine isn't due, and costs nothing then.
- "Coming up" has the next three starts on the timetable, and the next three booked stops and restarts.
  It gives way to a list of several whole-day choices, unless such a stop or restart is ahead.
- Messages stand in the top bar, newest first. Those that don't fit can be scrolled to sideways. In a
  narrow window they take the title's place, beside the logo.
- A label on the map moves above its spot if a screen would cover it below and not above.
- Moving a screen stops the clock, and costs $120 when the clock goes on. You can put one anywhere
  inside the fence, and it never blocks a machine.
- An average that's over its limit by any amount is shown at least 0.1 dB over.

## The code

site/src/rules/ has no vars or views. Begin with ledger.stet, day.stet, schedule.stet, plan.stet,
advice.stet, timed.stet, deadline.stet and stopping.stet, which have most of the claims. world.stet is
the simulation, and estimate.stet is the Kalman filter that has to discover it. placing.stet and
timing.stet are the searches. site/src/console.stet has the page's state, site/src/views/ draws it, and
site/src/pointing.stet decides what a press on the map is for.

The page uses Stet's look, data table, dialog, toasts, tooltips, shortcuts and icons. It leaves out
extra/zoomable, since the whole site fits and dragging moves the screens; extra/panes, since the map's
shape sets the layout; tabs, since all four neighbors have to stay in view; extra/undo, since
orders are free to change until the clock goes on; and range_slider, since it can't pick one of 600
minutes on a phone, and would read out bare numbers. Stet has no part for charts or for the strips.

    stet prove --thorough && stet test --thorough --scripts
