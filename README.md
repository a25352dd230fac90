# Chargers Across the Desert

Holiday traffic in electric cars crosses a desert, drawn in the browser by WebGPU. A battery fills
quickly when it's low and slowly when it's nearly full, so each driver weighs a long charge against
an extra stop, by the waits that are posted as they leave home. Everyone reads the same signs, so a
short wait doesn't stay short. Cars fade from green to red as they drain, lines coil around the
oases, and each trip that nobody dared begin drifts between the towns as a ghost. A day lasts four
minutes.

    stet run     # serves it at http://127.0.0.1:8080, for a browser that has WebGPU
    stet prove   # proves the rules
    stet test    # runs the tests, of which the page's need Chromium

## What you can do
- **Draw highways** over the hills or around them. They join the roads and towns that they meet.
- **Place chargers** beside a road, and click one again to add a plug.
- **Paint a wind,** which is a headwind one way and a tailwind the other. It blows until you calm it.
- **Click a car** for its plan, its battery's account, and a chart of its charge against that plan.
- Erase, pan, zoom, change the pace or the crowds, or start with no roads. `?` lists the keys.

The panel lists the trips that are most often given up, and why. Last Chance has no road yet.

## The rules
These are proved, in site/src/rules:

- **No driver starts a leg without enough charge for its forecast cost plus a reserve.** The
  forecast is for that road in the wind of that moment, and the reserve is a tenth of the battery. A
  car that has that much is never refused. What the hills and the wind make a road cost is only
  tested.
- **A car runs flat only if its leg has cost more than its whole reserve over the forecast.** While
  the wind stays as it was, the leg costs just what was forecast, and the reserve isn't touched.
- **A battery's level always equals its starting charge plus what it gained minus what it spent,**
  and is never below empty or above full. Each tick of charging adds something until it's full, and
  the charging curve never rises as the battery fills.
- **Each plug serves one car, in arrival order.** A car takes a ticket as it arrives, and no ticket
  has two plugs. A plug that's freed or added goes to the front of the line, nobody waits while a
  plug is free, and running a plug changes no other car.

Other modules can't write the fields of a `Battery`, a `Leg` or a `Charger`, so no later change to
the traffic can break those rules. That the traffic gives them the right car and the right wind is
only tested, and so is all of this:

- Cars get where they're going, and none is lost or doubled, however the user meddles.
- Left alone for three days, the desert strands nobody.
- A plan is the quickest there is. That's compared with trying every plan, along one road and with
  charges in steps of 20%.
- A posted wait is within a few ticks, for each car ahead, of the real wait of a car that joins then.
- Roads that cross are joined.
- The picture has each kind of thing where it should be, and the panel's words and figures are right.

## What the brief left open
- A driver picks the quickest plan, charging to a multiple of 5%, by the shortest or the thriftiest
  road between stops. Each stop takes five minutes to hook up, on top of the line and the charge.
- A driver stays home if there's no road, if the plugs are too far apart, or if that plan has more
  waiting than they'll stand, which is from 40 minutes to 3 hours.
- Drivers keep to their plans however the lines grow. They think again, at a stop, only if a road or
  a charger has gone or the wind has risen too far. The new plan goes by the waits that are posted
  then, including that stop's own if they have no plug yet. With no way on they turn back.
- A wind that's painted after a car has left isn't in its forecast, and can strand it. So can having
  no way on or back. A stranded car is towed away after an hour.
- A car that's under way finishes its leg on the bed of a road that's been erased.
- Going downhill saves charge, but never gains any. Cars pass through each other on the road.
- A tick is six seconds. Cars that reach an oasis in the same tick line up in the order that their
  legs began.
- There can be 24 oases of up to eight plugs, and 2,000 links of road, which is about 10,000 km.
  Nothing is saved between visits.

## The code
It's all in site/src. Start with world/desert.stet.

- rules/ has the battery, the leg and the charger, in whole numbers.
- land/ has the hills, the wind, the towns and the roads.
- world/ has the planner, the drivers and the traffic, with nothing about how they're drawn.
- scene/ draws it. There are no images, since each shape is cut out of a quad by its shader.
- page/ has the loop, the tools and the panel. app.tests opens the page and looks at its picture.

The page uses Stet's look, icons, dialog, toasts, tooltips and shortcuts, and extra/gestures. It
leaves three parts that might seem to fit. extra/zoomable would enlarge the canvas's pixels, where
this draws the desert again at each zoom. extra/data_table is for rows to sort and search, and the
one list here is a top five. extra/undo brings back an earlier value, but cars have since planned by
the roads and parked at the chargers, so there's an eraser instead.
