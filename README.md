# The Site's Noise Allowance

You're the compliance officer of a building site between three blocks of apartments and a school.
Each neighbor has a limit on the average noise from 08:00 to 18:00, and at 09:30 all four are heading
over. Four meters hear eight machines and the traffic all at once. The console works out who is using
each allowance, and which screens and pauses would keep every limit for the least lost production.
The site, the limits and the acoustics are made up.

    stet run --watch    # serves the page at http://127.0.0.1:8080

It's written in Stet, whose pages are experimental. It has been tried only in Chromium.

## Using it

- **Apply a choice,** or make your own. Drag a screen, turn it by its knob, or press a machine to
  pause it. The projections follow at once. Pointing at a choice shows where its screens would go.
- **Run the clock.** It stops when your plan goes over, when a limit can no longer be kept, or when
  another choice would save $300 or more.
- **Press a neighbor** to see each machine's share of their noise, and their meter's record.
- At 18:00, the report shows how loud the machines really were. Each day has its own worn machine
  and meter failures. A reload keeps your place, and `?` lists the keys.

## The rules that it keeps

**Noise is combined as energy.** Sources and minutes are never added or averaged as decibels.
- Proved: what a neighbor has used is the sum of their minutes' energy, the shares add up to exactly
  that, and a projection is that plus the street's and each running machine's forecast energy.
- Only tested: converting to and from decibels, how sound spreads and is screened, and how near the
  estimated shares come to the truth.

**A gap is marked unknown, and never counted as quiet.**
- Proved: every minute is in every neighbor's account, and a reading that's missing is recorded as
  unknown. It's charged at no less than the limit, and no less than the console's estimate (up to
  130 dB). It never lowers the average so far, is blamed on no machine, and isn't used to correct
  the estimate.
- Only tested: that the cards, the map and the charts mark it.

**A recommended set keeps every neighbor's projected average within their limit.**
- Proved: every choice does, by a forecast for its own screens that has all four neighbors, their
  limits and all that they've been charged. For a given layout, a set is recommended whenever any
  set keeps the limits. If any leaves everyone 2% to spare, so does that one, and none of those
  loses less. The choices are listed cheapest first.
- Only tested: the forecast of the noise and the production still to come, and the search for
  places to put the screens, which tries a few dozen and may miss a better one. A projection isn't
  a promise, though taking the advice keeps every limit on the twelve days that are tested.

The proofs cover calls that return, and say nothing about what's drawn. Page tests read back the
figures, the bars and the charts, and compare them with slower sums of their own.

## Where the brief was silent

- A limit applies to all that the meter hears, so traffic uses up allowance too.
- A gap is charged at the limit, the average so far or the estimate, whichever is loudest.
- The forecast leans loud. It adds its doubt and 0.2 dB to each machine, and 1 dB to the street.
- A recommendation leaves 2% (about 0.1 dB) to spare when it can, or it would be over again a
  minute later. So a plan of your own that only just complies can be cheaper.
- A choice is priced as if it stood until 18:00. Once no set can keep every limit, none is offered.
- Moving a screen stops the clock, and costs $120 when the clock goes on. You can put one anywhere
  inside the fence, and it never blocks a machine.
- An average that's over its limit by any amount is shown at least 0.1 dB over.

## The code

site/src/rules/ has no vars or views. Begin with ledger.stet, plan.stet and advice.stet, which have
most of the claims. world.stet is the simulation, and estimate.stet is the Kalman filter that has to
discover it. site/src/console.stet has the page's state, and site/src/views/ draws it.

The page uses Stet's look, data table, dialog, toasts, tooltips, shortcuts and icons. It leaves out
extra/zoomable, since the whole site fits and dragging moves the screens; extra/panes, since the map's
shape sets the layout; tabs, since all four neighbors have to stay in view; and extra/undo, since
orders are free to change until the clock goes on. Stet has no part for charts.

    stet prove --thorough && stet test --thorough --scripts
