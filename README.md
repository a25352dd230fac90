# Chargers Across the Desert

This is a small world in which you find out where a desert needs its chargers. Holiday traffic in
electric cars crosses the desert, which is drawn in the browser by WebGPU. You draw the highways,
place the chargers and paint the wind, and then run a trial to see whether that helped.

A battery fills quickly when it's low and slowly when it's nearly full, so each driver weighs a long
charge against an extra stop. Everyone plans by the same posted waits, so a short wait doesn't stay
short. Cars fade from green to red as they drain, lines coil around the oases, and each trip that
nobody dared begin drifts between the towns as a ghost. A day lasts four minutes.

## Running it
You need Stet, and a browser that has WebGPU. Run these commands in the project's top folder.

    stet run     # This serves the page at http://127.0.0.1:8080.
    stet prove   # This proves the rules, in about a minute.
    stet test    # This runs the tests. The page's need Chromium, and take some 15 minutes.

## An example: does moving a plug help?
Two Palms, near the top left, seldom has a line. Tamarisk, in the middle of the map, often has one.
Open the page afresh, and move a plug from one to the other.

1. Choose **Unplug**, and click the pond at Two Palms once.
2. Choose **Charger**, and click the pond at Tamarisk once.
3. Choose **Compare**. The first map is "The opening map", and the second is "The map on screen".
4. Choose **Compare them**, wait for the trial to finish, and choose **Read the report**.

The report begins with these three sentences.

> 13 travelers go on the second map who stayed home on the first.
>
> 5 travelers stay home on the second map who went on the first.
>
> For the 745 who go on both, the average trip is 6 minutes quicker on the second map.

These rows are among its totals.

| In all | First | Second | Difference |
|-|-|-|-|
| Plugs | 39 | 39 | same |
| Arrived | 750 | 758 | +8 |
| Average time in line | 42 min | 37 min | −5 min |
| Longest time in line | 4 h 41 | 4 h 53 | +12 min |

So the change helped without another plug, though the unluckiest driver waits longer. You'll get
these figures whenever you try it, and site/src/app.tests checks them.

## What else you can do
- You can draw highways over the hills or around them. Last Chance has no road yet, and the panel
  lists the trips that are most often given up, and why.
- You can click beside a road with Charger to build an oasis, and click it again to add a plug.
- You can paint a wind, which is a headwind one way and a tailwind the other, until you calm it.
- You can click a car for a card with its plan, its battery's account and a chart of its charge.
- You can save the map under "Your maps", and open it on your next visit.
- You can try one map by itself. A trial runs out of sight while you build, and its progress is in
  the panel.
- You can erase, pan, zoom, change the pace or the crowds, or start with no roads.
- You can do without a mouse. Tab to the map, where the arrows move a marker, Shift drags it, and
  Enter clicks. The key `?` lists the other keys.

## The rules, and how sure they are
Each subject below has the rules that are proved, and then those that are only tested. A proof
covers every case, but the proofs are about the rules behind the page. That a click or a key does
the right thing, and that the picture, the signs and the reports show the right answers, is only
tested. Nor is it proved that the code never panics, or that a trip ever ends. What's proved of the
traffic holds in a trial too, and on a map that you've opened.

### Batteries and legs
A leg is the drive from one stop to the next. Its forecast is for that car, on the road in its plan,
in the wind of the moment that it begins. The reserve is a tenth of the battery.

These rules are proved.
- **No driver starts a leg without enough charge for its forecast cost plus the reserve,** even to
  reach a plug. The check never turns away a car that has that much.
- **A car runs flat only if its leg has cost more than its whole reserve over the forecast.** While
  the wind stays as it was, the leg costs just what was forecast, and the reserve isn't touched.
- **A driver who sets out or passes an oasis doesn't run flat unless the wind then changes.** Nobody
  drives past an oasis if the rest of the leg would leave less than half their reserve.
- **A battery's level always equals its starting charge plus what it gained minus what it spent,**
  and is never below empty or above full. The count begins at home, and neither the traffic nor
  erasing an oasis resets it or winds it back. Nothing is gained on the road, even downhill, or
  spent at a plug. A battery that's charging gains at the rate for its level until it's full, and
  never faster as it fills.

These are only tested.
- Hills and wind set what a road costs, and going downhill saves charge. A wind that's painted after
  a car has left isn't in its forecast, and can strand it before the next oasis.
- A plan's road is found on the map, and each leg starts where its car stands.
- A tick of the clock is six seconds, and each plug is run just once in each tick.

### Drivers and their plans
These rules are proved.
- **Nobody leaves home on a plan with more waiting than they'll stand.** Drivers plan by the wait
  that's posted at every oasis as they leave. Lines may grow after that, so the real wait can be far
  longer.
- **No car is lost or doubled,** until you begin again or open a map. As many cars have set out as
  are on the road, at an oasis, or counted as arrived, turned back or stranded. The traffic never
  copies a car or makes one up.

These are only tested.
- A driver picks the quickest plan that they could bear, charging to a multiple of 5%, by the
  shortest or the thriftiest road between stops. Each stop takes five minutes to hook up, on top of
  the line and the charge. The plan can be done, has the right wait at each stop, and takes the time
  that it says.
- Drivers will stand from 40 minutes to 3 hours of posted waits in all. They stay home just when
  there's no road, the plugs are too far apart, or every plan has more waiting than that.
- Drivers keep to their plans however the lines grow, and one who could go on does. They think
  again, at a stop, only if a road or a charger has gone or the wind has risen too far. The new plan
  is the quickest, whatever its waiting, by the waits that are posted then. Those include that
  stop's own, if they have no plug yet.
- A driver pulls in early just when they're in trouble, at the turning of any oasis that they reach.
  That's when the wind that's blowing would break the rule about half the reserve, or the oasis
  where the leg ends has been erased. They think again, join the back of the line if the new plan
  charges there, and otherwise begin a new leg. Their card says why, for as long as they keep that
  plan.
- With no way on, drivers turn back, and they turn again if the way home is then cut but the way on
  is open. They give up, and are stranded, only when neither town is in range. A stranded car is
  towed away after an hour. Left alone for three days, the desert strands nobody.
- A trip is counted as over only in the right town. Cars pass through each other on the road.

### Oases and their lines
These rules are proved.
- **An oasis always has one to eight plugs.**
- **Each plug serves one car, in arrival order.** The line is in the order that its cars came, and
  whoever has a plug came before them all. No car has two plugs, and charging one changes no other.
  The first car in line gets any plug that's freed or added, so nobody waits while one is free. The
  cars at an erased oasis are sent on in the order that they came.
- **Unplugging takes away exactly one plug, or is refused and changes nothing.** It's refused just
  when no oasis is found there, or the oasis has only one, so a busy oasis loses its plug at once.
  That oasis keeps its name and its place, and the roads, the wind, the other oases and the cars on
  the road are as they were. Every car at the oasis is still there, with its turn, its charge, its
  plan and the time that it has spent hooking up. None loses a plug while one is free. Otherwise the
  last to come of those that have one does, and goes to the front of the line.

These are only tested.
- A click finds the oasis that's under it. There can be 24 oases.
- Cars that reach an oasis in the same tick line up in the order that their legs began. A car keeps
  its plug until it's done, unless you unplug.
- A posted wait is within a few ticks, for each car ahead, of the real wait of a car that joins
  then.

### Roads
It's proved that **drawing a highway changes no oasis.** Each keeps its name, its place, its plugs
and its cars.

These rules are only tested.
- A highway joins the roads that it crosses, starts on or ends on, and the dead ends and towns that
  it meets. One that passes among a town's houses gets a side road to its middle, when you let go.
- A highway that starts on, ends on or crosses an oasis's paving is joined to the road that the
  oasis stands by, when you let go, unless the asphalt has run out. It's enough that its edge
  touches the curb. Opening a saved map joins nothing, so draw over a highway there that looks
  joined and isn't.
- There can be 2,000 links of road, which is about 10,000 km. The last stroke may run a few links
  past that, and such a map can still be saved and opened.
- Erasing doesn't ask first, and there's no undo.
- A car that's under way keeps to the bed of a road that's been erased. If it stops there, it can go
  on by any highway within 4 km, and the way to that is forecast and paid for as part of the leg. An
  oasis that's been put back within 4 km counts as being there, and pulling in to charge is free.

### Saved maps and unsaved work
A map is its roads, its wind, and its oases with their names and plugs.

These rules are proved.
- **A map's name is refused just when** it isn't 1 to 30 characters as a reader would count them,
  once outer spaces are trimmed, or it's new to a list that already has 12.
- **A saved map is refused if an oasis has more than eight plugs,** or if a road or an oasis is
  joined to a point that's missing from the file.
- **The page asks before it deletes or replaces a saved map, or begins again over unsaved work.** It
  does those only after a yes, or on finding that the name is new or that there's a copy of the map.

These are only tested.
- The list has all the maps that this browser keeps, so the page knows whether a name is new.
  Capitals count, so "South road" and "south road" are two maps.
- Whatever the tools build is accepted and opens as it was saved, and its traffic goes as the
  original's does. Opening a map begins again on it, at Friday 7:00 with no cars.
- A saved map is also refused if it can't be read, or has anything else that the tools couldn't have
  built, such as a road beyond the desert's edge. It keeps its place among the 12 until it's deleted
  or replaced.
- There's a copy of the map on screen just when it's the opening map, the bare desert or one that's
  saved now. Opening a map, "Start over" and "Start with no roads" ask first just when there's none,
  and so does the browser before you reload, close or leave the page. So they ask again once the
  saved copy has been deleted or replaced, and don't ask about a road that was drawn and then
  erased. If you choose to stay, all is as it was.

Some browsers won't always ask before you leave, as on a phone, or when they close a tab that's in
the background to free memory. So save a map that you want to keep.

### Trials and reports
These rules are proved.
- **A trial counts each traveler exactly once.** When it's over, those who arrived and those who
  stayed home add up to its travelers, and as many arrived as cars set out.
- **A comparison counts everyone who arrives on either map** as gained, as lost or as going on both.
  If those who go on both take as long as before, it finds them no quicker, whoever else is gained
  or lost.

These are only tested.
- Every trial has the same 1,000 travelers, who leave on a Friday in the usual mix. It runs from
  midnight until the last trip ends, on the map as it was when you asked. So a map gets the same
  report whatever is on screen, and after it's saved and opened on another visit.
- Trials end on generated maps, on the largest, and on one with a single plug at each oasis.
- Starting a trial cancels any that's running, and the last report stays until another is finished.
  A report says so while its map differs from the one that was tried, or if that has been deleted.
- Through trials and a save, the desert on screen goes just as it does in a tab that has neither.
- Each traveler's times, or their reason for staying home, are right. Time in line runs from joining
  to getting a plug. A traveler's is added up over the trip, and an oasis's is for each car that it
  served. Each oasis in a report says how many plugs it had in the trial.
- A pair of towns counts the trips both ways, and the pairs add up to the totals.
- Figures are rounded to the nearest minute or kilometer, and a difference in the totals is between
  the figures that are shown. A comparison says how much quicker the trip is for just the travelers
  who go on both maps.
- A report's charts share one scale, and give the true lines when they're read by their marks. A
  report fits a phone.

### Clicks, keys and what's in view
All of these rules are only tested, and those about layout in windows of several sizes.
- The picture has each kind of thing where it should be, and the panel's words and figures are
  right. A card's chart shows the car's charge against its plan, in percent by the hours since it
  left home, and gives the true times and charges when it's read by its marks.
- A sign stands across the road from its oasis, with a line that ties it there. It moves around the
  oasis to keep clear of other signs, the towns' names and the edge of the map, and if it can, to
  cover no oasis and be nearest to its own. With no clear place, it takes the one that hides least.
  Its room is reckoned from its letters, so in a very wide typeface two could still touch.
- Each tool does the same by keys as by a mouse, and all seven fit the panel, even on a phone.
- If the marker is out of view, or the mouse has moved over the map since the keys were last used
  there, the next Enter, Space, or Shift and an arrow changes nothing. It only brings the marker
  into view, with the tool's ring at it, and the press after that acts. That goes for the first of
  them after you tab to the map, too. A key that's held down counts as one press.
- A drag does nothing to a part of the map that's off the screen, and stops using its tool if a key
  opens a dialog over it.
- When a click or a tap closes a dialog, a second in the same spot within half a second does nothing
  to the map, even if it slides, and opens no saved map that a question was covering. The same spot
  is within 10 pixels for a mouse, and 30 for a finger or a pen. All other clicks work as usual.
- Every dialog opens at its top. The help's buttons stay in view as it scrolls, and an Enter
  straight after opening it goes back to the desert, without beginning again.
- Choosing a driver, by the button, the key or a click on a car, brings the top of the card into
  view, even if it's the same driver again. After that the panel stays wherever you scroll it.

### What the compiler checks
- Nothing that the page does can charge a battery except by running a plug, drain one except by
  driving a leg, or make one except as a trip begins.
- Other modules can't write the fields of a `Battery`, a `Leg` or a `Charger`, and only world/ can
  change an oasis's charger.
- The page can change a desert's network only through the desert's own methods. Its loop can't copy
  its session, or make another session or desert, and is started only by a visit or by beginning
  again.
- A trial runs in a worker on a copy of its map. It can't give the desert on screen an order, change
  its pace or its crowds, or begin it again.

### What's checked as it runs
The program panics if a driver can't begin a plan that's just been made, or tries to charge where
there's no oasis. A trial panics, and gives no report, if a car is stranded or turns back, which
shouldn't happen on a map that stays as it is. No test has reached any of these.

## Known limits
- An oasis at the top or bottom edge can have plugs that can't be brought into view.
- An oasis that's built touching a second road isn't joined to that road.
- Erasing an oasis and putting it back as it was can count as a change.
- A name that begins with U+FFFF is said to be saved, but isn't listed. Names that look alike can be
  two maps, and a zero-width space is a name.
- Two tabs can save a thirteenth map, by way of "Replace it".
- On a small phone, messages can cover the tools.

## The code
It's all in site/src. Start with world/desert.stet, and then page/game/game.stet. A claim is beside
the code that it's about, and those about the whole page are in app.stet.

- rules/ has the battery, the leg and the charger, in whole numbers.
- land/ has the hills, the wind and the towns. roads.stet is the graph of the highways, and its
  parts in roads/ are the pen, the joining and the eraser.
- world/ has the planner, the drivers and the traffic, with nothing about how they're drawn.
  census.stet counts the cars, for the traffic's claims. blueprint.stet is a map as it's saved.
- trial/ runs a trial, works out its findings, and compares two.
- scene/ draws the desert. There are no images, since each shape is cut out of a quad by its shader.
- page/ has the page's commands and their keys in commands.stet, and the rest in these folders.
  - game/ has the loop, its session and its readings, which are the live figures. It also has the
    tools, the settings, beginning again and the question on leaving.
  - map/ has the canvas, its picture and camera, the marker and its keys, and the signs.
  - panel/ has the panel beside the map, with the driver's card.
  - dialogs/ has the dialogs' frame and the help. echoes.stet spots a double click's second half.
  - saving/ has the rules for names, the maps' files in the browser's storage, and "Your maps".
  - trials/ runs the trials in a worker, and has the dialog for choosing two maps.
  - report/ shows a trial's findings as a report, with its tables and charts.

### The tests
The tests of x.stet are in x.tests, including those that open the page. fixtures/ has the places,
maps, cars and generated changes that several of them share, and fixtures/visitor.tests uses the
page as a visitor would. Three checkers work out their own answers, so keep them apart from the code
that they check, however alike they look.

- The inspector, in world/inspector.tests, keeps its own books and lines. It looks at every car
  after every tick, in whole trials and while the user meddles, to see that the traffic as a whole
  keeps the rules for legs, batteries, plugs and pulling in.
- The survey, in world/survey.tests, tries every plan on generated maps with hills, wind and lines.
  It also finds the shortest and thriftiest roads, and a trip's least waiting, by a plain search.
- The stopwatch, in trial/trial.tests, times every trip, wait and line of a trial.

### Stet's parts
The page uses Stet's look, icons, dialog, toasts, tooltips and shortcuts, extra/gestures, and
extra/data_table for the reports' tables. The panel's top five, the saved maps and the oases' charts
are lists, and not tables. It leaves three parts that might seem to fit. extra/zoomable would
enlarge the canvas's pixels, where this draws the desert again at each zoom. extra/undo brings back
an earlier value, but cars have since planned by the roads and parked at the chargers, so there's an
eraser instead. widgets/floating keeps one box in the window, but the signs have to keep clear of
each other.
