# Chargers Across the Desert

Holiday traffic in electric cars crosses a desert, drawn in the browser by WebGPU. A battery fills
quickly when it's low and slowly when it's nearly full, so each driver weighs a long charge against
an extra stop, by the waits that are posted as they leave home. Everyone reads the same signs, so a
short wait doesn't stay short. Cars fade from green to red as they drain, lines coil around the
oases, and each trip that nobody dared begin drifts between the towns as a ghost. A day lasts four
minutes.

    stet run     # serves it at http://127.0.0.1:8080, for a browser that has WebGPU
    stet prove   # proves the rules
    stet test    # runs the tests, of which the page's need Chromium

## What you can do
- **Draw highways** over the hills or around them. They join the roads, towns and oases that
  they meet.
- **Place chargers** beside a road, and click one again to add a plug.
- **Unplug** an oasis, to take one of its plugs away at once. Its last plug stays until it's erased.
- **Paint a wind,** which is a headwind one way and a tailwind the other. It blows until you calm
  it.
- **Click a car** for its plan, its battery's account, and a chart of its charge against that plan,
  in percent by the hours since it left home.
- **Save the map** under "Your maps", and open it on your next visit.
- **Try a map** with the same 1,000 travelers every time, and read its report, or **compare** two.
  A trial runs out of sight while you build, and its progress is in the panel.
- Erase, pan, zoom, change the pace or the crowds, or start with no roads. `?` lists the keys.
- With no mouse, tab to the map. The arrows move a marker, Shift drags it, and Enter clicks.

The panel lists the trips that are most often given up, and why. Last Chance has no road yet.

## The rules
### Proved
The proofs are about the rules behind the page. That a click or a key does the right thing, and that
the picture, the signs and the reports show the right answers, is only tested. Nor is it proved that
the code never panics, or that a trip ever ends. Each rule ends with any gaps of its own.

- **No driver starts a leg without enough charge for its forecast cost plus a reserve.** A leg is
  the drive from one stop to the next. Its forecast is for that car, on the road in its plan, in the
  wind of that moment. The reserve is a tenth of the battery, and the check never turns away a car
  that has that much. Only tested: what hills and wind make a road cost, finding a plan's road on
  the map, keeping track of where a car has stopped, and that a driver who could go does.
- **A car runs flat only if its leg has cost more than its whole reserve over the forecast.** While
  the wind stays as it was, the leg costs just what was forecast, and the reserve isn't touched.
  Only tested: what it costs in a wind that has changed.
- **A driver who sets out or passes an oasis doesn't run flat unless the wind then changes.** Nobody
  drives past an oasis if the rest of the leg would leave less than half their reserve. Only tested:
  noticing that a car has reached an oasis, pulling in because the oasis ahead has been erased, and
  that nobody pulls in without cause.
- **Nobody leaves home on a plan with more waiting than they'll stand.** Drivers plan by the wait
  that's posted at every oasis as they leave. Lines may grow after that, so the real wait can be far
  longer. Only tested: working out a posted wait, that a plan has the right wait at each stop and is
  the quickest, and that nobody stays home who has a plan that they could bear.
- **A battery's level always equals its starting charge plus what it gained minus what it spent,**
  and is never below empty or above full. The count begins at home, and neither the traffic nor
  erasing an oasis resets it or winds it back. Nothing is gained on the road or spent at a plug. A
  battery that's charging gains at the rate for its level until it's full, and never faster as it
  fills. Only tested: that each plug is run just once in each tick of the clock.
- **Each plug serves one car, in arrival order.** The line is in the order that its cars came, and
  whoever has a plug came before them all. No car has two plugs, and charging one changes no other.
  The first car in line gets any plug that's freed or added, so nobody waits while one is free. The
  cars at an erased oasis are sent on in the order that they came. Only tested: the order of cars
  that arrive in the same tick, and that a car keeps its plug until it's done, unless you unplug.
- **An oasis always has one to eight plugs.**
- **Unplugging takes away exactly one plug, or is refused and changes nothing.** It's refused just
  when no oasis is found there, or the oasis has only one. That oasis keeps its name and its place,
  and the roads, the wind, the other oases and the cars on the road are as they were. Every car at
  the oasis is still there, with its turn, its charge and its plan. None loses a plug while one is
  free, and otherwise just one does, and goes to the front of the line. Only tested: finding the
  oasis that's under a click.
- **Drawing a highway changes no oasis.** Each keeps its name, its place, its plugs and its cars.
  Only tested: that the highway is joined to the oases that it meets.
- **No car is lost or doubled,** until you begin again or open a map. As many cars have set out as
  are on the road, at an oasis, or counted as arrived, turned back or stranded. The traffic never
  copies a car or makes one up. Only tested: that a trip is counted as over only in the right town.
- **A trial counts each traveler exactly once.** When it's over, those who arrived and those who
  stayed home add up to its travelers, and as many arrived as cars set out. All the rules above hold
  in a trial, and on a map that you've opened. Only tested: each traveler's times or reason for
  staying home, and that the pairs of towns add up to the totals.
- **A comparison counts everyone who arrives on either map** as gained, as lost or as going on both.
  If those who go on both take as long as before, it finds them no quicker, whoever else is gained
  or lost. Only tested: how much quicker they otherwise are, and that both maps get the same
  travelers.
- **A map's name is refused just when** it isn't 1 to 30 characters once trimmed, or is new to a
  list that already has 12. Only tested: that the list has all the maps that the browser keeps.
- **A saved map is refused if an oasis has more than eight plugs,** or if a road or an oasis is
  joined to a point that's missing from the file. Only tested: the other limits, such as staying
  within the desert's edges, and that a good map is accepted and opens as it was saved.
- **The page asks before it deletes or replaces a saved map, or begins again over unsaved work.** It
  does those only after a yes, or on finding that the name is new or that there's a copy of the map.
  Only tested: that it's right about the name or the copy. It doesn't ask when you erase something.

The claims are in site/src/rules, site/src/world, site/src/trial, site/src/page and
site/src/app.stet.

### Checked by the compiler
Nothing that the page does can charge a battery except by running a plug, drain one except by
driving a leg, or make one except as a trip begins. Those three claims are in site/src/app.stet.
Other modules can't write the fields of a `Battery`, a `Leg` or a `Charger`, and only world/ can
change an oasis's charger. The page can change a desert's network only through the desert's own
methods. Its loop can't copy its session, or make another session or desert. A trial runs in a
worker on a copy of its map, and can't give the desert on screen an order, change its pace or its
crowds, or begin it again.

### Checked at run time
The program panics if a driver can't begin a plan that's just been made, or tries to charge where
there's no oasis. A trial panics, and gives no report, if a car is stranded or turns back, which
shouldn't happen on a map that stays as it is. No test has reached any of these.

### Only tested
- The traffic as a whole keeps the brief's three rules while the user meddles. An inspector with its
  own books and lines (world/inspector.tests) looks at every car after every tick. It also sees that
  each leg starts where its car stands, that just the drivers who are in trouble pull in early, and
  that nobody runs flat who has passed or left an oasis since the wind last changed.
- Left alone for three days, the desert strands nobody.
- A plan can be done, takes the time that it says, and is the quickest of those that a driver would
  consider and could bear (see below). That's compared with trying them all, in steps of 5%, on
  generated maps with hills, wind and lines (world/survey.tests). The shortest and thriftiest roads,
  and the least waiting that a trip could have, are compared with a plain search.
- A posted wait is within a few ticks, for each car ahead, of the real wait of a car that joins
  then.
- Drivers stay home, keep to their plans, think again and turn back as the next section says. They
  give up only when neither town is in range.
- A highway joins the roads that it crosses, starts on or ends on, and the dead ends and towns that
  it meets. It leads to each oasis whose paving it's drawn onto.
- The picture has each kind of thing where it should be, and the panel's words and figures are
  right.
- Signs keep clear of each other and of the towns' names, on generated maps in windows of several
  sizes. Their room is reckoned from their letters, so a very wide typeface could still touch.
- A card's chart gives the true times and charges when it's read by its marks.
- Opening a map, beginning again and leaving the page ask first just when changes that aren't saved
  would be lost.
- Whatever the tools build reads back as it was, and its traffic goes as the original's does. A map
  gets the same report whatever is on screen, and after it's saved and opened on another visit.
- The inspector watches whole trials, and a separate stopwatch agrees with every trip, wait and
  line. Trials end on generated maps, on the largest, and on one with a single plug at each oasis.
- Through trials and a save, the desert on screen goes just as it does in a tab that has neither.
- A report's charts give the true lines when they're read by their marks, and it fits a phone.
- Each tool does the same by keys as by a mouse, and all seven fit the panel, even on a phone.
- Each oasis in a report has the right number of plugs.
- A double click or a double tap that closes a dialog leaves the map alone.
- A key changes the map only where the marker and its ring are shown, and a drag only on the screen.
- Dialogs and a chosen driver's card open with their tops in view, in windows of several sizes.

## What the brief left open
- A driver picks the quickest plan, charging to a multiple of 5%, by the shortest or the thriftiest
  road between stops. Each stop takes five minutes to hook up, on top of the line and the charge.
- At home, that's the quickest of the plans whose posted waits add up to no more than they'll stand,
  which is from 40 minutes to 3 hours. They stay home if there's no road, if the plugs are too far
  apart, or if every plan has more waiting than that.
- Drivers keep to their plans however the lines grow. They think again, at a stop, only if a road or
  a charger has gone or the wind has risen too far. The new plan is the quickest, whatever its
  waiting, by the waits that are posted then, including that stop's own if they have no plug yet.
  With no way on they turn back, and they turn again if the way home is then cut but the way on is
  open.
- A driver in trouble pulls in early. At the turning of any oasis they end the leg and think again,
  if the rest of it would leave less than half their reserve in the wind that's blowing, or if the
  oasis where it ends has been erased. They join the back of the line if the new plan charges there,
  and otherwise begin a new leg. Their card says why, for as long as they keep that plan.
- Nobody starts a leg on the reserve, even to reach a plug.
- A wind that's painted after a car has left isn't in its forecast, and can strand it before the
  next oasis. So can having no way on or back. A stranded car is towed away after an hour.
- A highway that passes among a town's houses gets a side road to its middle, when you let go.
- A highway that starts on, ends on or crosses an oasis's paving is joined to the road that the
  oasis stands by, when you let go, unless the asphalt has run out. It's enough that its edge
  touches the curb. The oasis keeps its name, its place, its plugs and its cars. Opening a saved map
  joins nothing, so draw over a highway there that looks joined and isn't.
- A car that's under way keeps to the bed of a road that's been erased. If it stops there, it can go
  on by any highway within 4 km, and the way to that is forecast and paid for as part of the leg. An
  oasis that's been put back within 4 km counts as being there, and pulling in to charge is free.
- A sign stands across the road from its oasis, with a line that ties it there. It moves around the
  oasis to keep clear of other signs, the towns' names and the edge of the map, and if it can, to
  cover no oasis and be nearest to its own. With no clear place, it takes the one that hides least.
- Going downhill saves charge, but never gains any. Cars pass through each other on the road.
- A tick is six seconds. Cars that reach an oasis in the same tick line up in the order that their
  legs began.
- Unplugging takes a free plug if there is one. If they're all in use, the car that came last of
  those that have one goes back to the front of the line. It keeps its charge, its plan and the time
  that it has spent hooking up, and carries on at the next plug that's freed or added. The ticket
  says "at once", so a busy oasis isn't refused, and doesn't wait for a car to finish.
- There can be 24 oases of one to eight plugs, and 2,000 links of road, which is about 10,000 km.
  There's no undo.

## Clicks, keys and what's in view
- When a click or a tap closes a dialog, a second in the same spot within half a second does nothing
  to the map, even if it slides, and opens no saved map that a question was covering. The same spot
  is within 10 pixels for a mouse, and 30 for a finger or a pen. All other clicks work as usual.
- If the marker is out of view, or the mouse has moved over the map since the keys were last used
  there, the next Enter, Space, or Shift and an arrow changes nothing. It only brings the marker
  into view, with the tool's ring at it, and the press after that acts. That goes for the first of
  them after you tab to the map, too. A key that's held down counts as one press.
- A drag does nothing to a part of the map that's off the screen, and stops using its tool if a key
  opens a dialog over it.
- Every dialog opens at its top. The help's buttons stay in view as it scrolls, and an Enter
  straight after opening it goes back to the desert, without beginning again.
- Choosing a driver, by the button, the key or a click on a car, brings the top of the card into
  view, even if it's the same driver again. After that the panel stays wherever you scroll it.

## Saved maps and trials
- A map is its roads, its wind, and its oases with their names and plugs. This browser keeps up to
  12. A name has 1 to 30 characters as a reader would count them, once outer spaces are trimmed.
  Capitals count, so "South road" and "south road" are two maps. Replacing or deleting one asks
  first. Opening one begins again on it, at Friday 7:00 with no cars.
- Opening a map, "Start over" and "Start with no roads" ask first, unless the map on screen is the
  opening map, the bare desert or one that's saved now. So they ask again once its saved copy has
  been deleted or replaced, and don't ask about a road that was drawn and then erased.
- The browser asks before you reload, close or leave the page, just when "Start over" would ask. If
  you stay, all is as it was. Some browsers won't always ask, as on a phone, or when they close a
  tab that's in the background to free memory. So save a map that you want to keep.
- A saved map is refused if it can't be read, or has something that the tools couldn't have built.
  It keeps its place among the 12 until it's deleted or replaced. The last stroke of a highway may
  run a few links past the 2,000, and such a map still opens.
- Every trial has the same 1,000 travelers, who leave on a Friday in the usual mix. It runs from
  midnight until the last trip ends, on the map as it was when you asked. Starting one cancels any
  that's running, and the last report stays until another is finished.
- A report says so while its map differs from the one that was tried, or if that has been deleted.
- Each oasis in a report says how many plugs it had in the trial.
- Time in line runs from joining to getting a plug. A traveler's is added up over the trip, and an
  oasis's is for each car that it served. A pair of towns counts the trips both ways.
- Figures are rounded to the nearest minute or kilometer, and a difference in the totals is between
  the figures that are shown. A comparison's sentences are about the same travelers on both maps,
  and all of its charts share one scale.

## Known limits
- An oasis at the top or bottom edge can have plugs that can't be brought into view.
- An oasis that's built touching a second road isn't joined to that road.
- Erasing an oasis and putting it back as it was can count as a change.
- A name that begins with U+FFFF is said to be saved, but isn't listed. Names that look alike can be
  two maps, and a zero-width space is a name.
- Two tabs can save a thirteenth map, by way of "Replace it".
- On a small phone, messages can cover the tools.

## The code
It's all in site/src. Start with world/desert.stet.

- rules/ has the battery, the leg and the charger, in whole numbers.
- land/ has the hills, the wind, the towns and the roads.
- world/ has the planner, the drivers and the traffic, with nothing about how they're drawn.
  census.stet counts the cars, for the traffic's claims. blueprint.stet is a map as it's saved.
- trial/ runs a trial, works out its report, and compares two.
- scene/ draws it. There are no images, since each shape is cut out of a quad by its shader.
- page/ has the loop, the tools, the signs and the panel. library.stet keeps the saved maps, as files
  in the browser's storage, and trials.stet runs the trials. app.tests opens the page and looks at
  its picture.

The page uses Stet's look, icons, dialog, toasts, tooltips and shortcuts, extra/gestures, and
extra/data_table for the reports' tables. The panel's top five, the saved maps and the oases' charts
are lists, and not tables. It leaves three parts that might seem to fit. extra/zoomable would
enlarge the canvas's pixels, where this draws the desert again at each zoom. extra/undo brings back
an earlier value, but cars have since planned by the roads and parked at the chargers, so there's an
eraser instead. widgets/floating keeps one box in the window, but the signs have to keep clear of
each other.
