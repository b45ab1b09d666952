# The Site's Noise Allowance

You're the compliance officer of a building site between three blocks of apartments and a school.
Each neighbor has a limit on the average noise from 08:00 to 18:00, and at 09:30 all four are heading
over. Four meters hear eight machines and the traffic all at once. The console works out who is using
each allowance, and which screens and pauses would keep every limit for the least lost production.
The site, the limits and the acoustics are made up.

    stet run --watch    # serves the page at http://127.0.0.1:8080

It's written in Stet, whose pages are experimental. It has been tried only in Chromium.

## Questions for the owner

Each is a harm that the rules below allow. The figures come from running the rules over many days.

1. **Should the clock give a last warning?** It doesn't stop for a reason that stood when you ran it.
   Run it at 09:30 on day 1 and it next stops at 15:35, to say that it's too late. It could also stop
   while a choice is still on offer, or refuse to run a plan that's over.
2. **Is the 2% margin worth more than the "least lost production"?** A choice can cost much more than
   a plan that just complies. If day 44 is left alone until 13:30, pausing costs $11,130 with the
   margin and $8,160 without. Over 100 days of taking the advice, having no margin lost 4% less and
   kept every limit too, but needed twice as many changes of plan. Both plans could be listed.
3. **Should "too late" go by the cautious forecast?** On 32 of 50 days that were left alone, pausing
   everything when it was first said would have kept every limit. Nor is a choice then offered for
   the neighbors who can still be saved. One could be, but the brief says that a recommended set keeps
   every limit.
4. **Should the search for screen places try harder?** If day 1 is left alone until 13:00, its best
   is $3,890, and applying that turns up one for $2,730. It could go on until nothing improves, which
   would make each search several times slower.
5. **Should a day outlast its tab?** Closing the tab loses it, and "Start this day over" doesn't ask
   first. One saved day could be shared by all tabs instead.

## Using it

- **Apply a choice,** or make your own. Drag a screen, turn it by its knob, or press a machine to
  pause it. The projections follow at once. Pointing at a choice shows where its screens would go.
- **Run the clock.** It stops when your plan sends any neighbor over, when any limit can no longer be
  kept, when all can be kept after all, or when another choice would save $300 or more.
- **Press a neighbor** to see each machine's share of their noise, and their meter's record.
- At 18:00, the report shows how loud the machines really were. Each day has its own worn machine
  and meter failures. A reload keeps your place, and `?` lists the keys. A held key acts once,
  unless it's moving or turning a screen.

## The rules that it keeps

**Noise is combined as energy.** Sources and minutes are never added or averaged as decibels.
- Proved: what a neighbor has used is the sum of their minutes' energy, and a projection is that plus
  the street's and each running machine's forecast energy. A reading is divided among the machines in
  the proportions that it's given, and the rest is the street's. Each share is the sum of its own
  parts, and together they're exactly what was used.
- Only tested: converting to and from decibels, how sound spreads and is screened, the sums behind the
  map's contours, and the estimate that gives those proportions.

**A gap is marked unknown, and never counted as quiet.**
- Proved: every minute is in every neighbor's account with just what their meter reported, and it's
  marked unknown exactly when the meter was out. A gap is charged at the loudest of the limit, the
  average so far and the estimate (up to 130 dB). It never lowers the average so far, goes under
  Unknown and no other share, and isn't used to correct the estimate. The list of gaps that the
  charts are given has every unknown minute and no other.
- Only tested: that the estimate in that charge is the day's latest, and that the cards, the map and
  the charts mark the gap.

**A recommended set keeps every neighbor's projected average within their limit.**
- Proved: every choice does, by a forecast for its own screens that has all four neighbors, their
  limits and all that they've been charged. For a given layout, a set is recommended whenever any
  set keeps the limits. It's the cheapest that leaves everyone 2% to spare, or if none does, the
  cheapest that keeps the limits. No machine is paused that could run and still leave the 2%.
- Proved: the choices are listed cheapest first, and the first is the cheapest for the screens as you
  have them, as they stand, or as the search proposes. Searching again never makes the cheapest
  proposal dearer. While your plan complies, only cheaper choices are listed. A plan that's over is
  never said to comply, and always comes with a choice unless even a silent site is projected over.
- Only tested: the forecast of the noise and the production still to come, and the search for
  places to put the screens, which tries a few dozen and may miss a better one. A projection isn't
  a promise, though taking the advice from 09:30 keeps every limit on the twelve days that are tested.

**The clock stops when you're needed.**
- Proved: a plan is found to be over, past saving, or $300 or more dearer than the best choice exactly
  when it is, by the forecast. Each is a reason to stop when it arises. So is each neighbor who goes
  over or is past saving, however the others stand.
- Only tested: that the clock asks after each minute and each order, and then stops and says why.

**Production is counted once, and the past stays as it was.**
- Proved: a pause loses the machine's earnings for just the minutes when it's due, and a screen costs
  $120 in the minute that it's moved. A new order changes none that an earlier minute ran under.
- Only tested: the timetable, and that a reload brings back the same day and its best layout.

The proofs cover calls that return, and stop at the rules. What console.stet passes to them and all
that's drawn are only tested: page tests read back the figures, the bars and the charts, and compare
them with slower sums of their own. One rule is checked at run time: a saved day is dropped if its
clock isn't between 09:30 and 18:00, or it has a screen outside the fence. The times of its orders
aren't checked.

## Where the brief was silent

- A limit applies to all that the meter hears, so traffic uses up allowance too.
- A gap is charged at the limit, the average so far or the estimate, whichever is loudest.
- The forecast leans loud. It adds its doubt and 0.2 dB to each machine, and 1 dB to the street.
- A recommendation leaves 2% (about 0.1 dB) to spare when it can, or it would be over again a
  minute later. So a plan of your own that only just complies can be cheaper.
- The clock stops when a reason first arises, whether time or your own order brought it about. Run it
  again, and it goes on until things change. It doesn't stop for a reason that stood when you ran it.
- A choice is priced as if it stood until 18:00. Once no set can keep every limit, none is offered.
- Moving a screen stops the clock, and costs $120 when the clock goes on. You can put one anywhere
  inside the fence, and it never blocks a machine.
- An average that's over its limit by any amount is shown at least 0.1 dB over.

## The code

site/src/rules/ has no vars or views. Begin with ledger.stet, day.stet, plan.stet, advice.stet and
stopping.stet, which have most of the claims. world.stet is the simulation, and estimate.stet is the
Kalman filter that has to discover it. site/src/console.stet has the page's state, and
site/src/views/ draws it.

The page uses Stet's look, data table, dialog, toasts, tooltips, shortcuts and icons. It leaves out
extra/zoomable, since the whole site fits and dragging moves the screens; extra/panes, since the map's
shape sets the layout; tabs, since all four neighbors have to stay in view; and extra/undo, since
orders are free to change until the clock goes on. Stet has no part for charts.

    stet prove --thorough && stet test --thorough --scripts
