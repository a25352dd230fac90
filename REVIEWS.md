# Reviews

## 2027-01-09, of 1d2479f

I found two small bugs. I found nothing that breaks the brief's three rules, loses a car or panics.
Places are in kilometers.

### What I tried
- In Chromium: 120 random strokes with the traffic running, letting go of a drag over the panel or
  under a dialog, shortcuts during a question, odd names, two tabs that save one name or race for
  the twelfth place, a trial started 15 times over, a reload, and the dialogs on a phone. I also
  scrubbed a wind with Calm until next to nothing was left, and saved, opened and tried that map.
- Without the page: 3,600 random changes to a crowded desert with the inspector watching, mostly at
  oases and their turnings. Trials of 150 random maps, each before and after saving, and of 24
  one-plug oases in a gale, which took under 2 seconds. Crossings on 4,500 random maps, and
  scribbling over a town.
- I didn't try a real GPU or a real phone.

### Bugs
**1. An oasis that's erased and put back just as it was counts as a change to the map.**
- Input: on the opening map, choose "Try this map" and let it finish. Erase at (112, 84), which is
  Two Palms, and click there four times with Charger. Read the report, and then choose "Start over".
- Right answer: no warning and no question. Two Palms has the same name, the very same place and
  its four plugs, and nothing else was touched. README.md says that a map is its roads, its wind
  and its oases with their names and plugs, and that "Start over" asks just when changes would be
  lost.
- What it did: the report says "The map on screen has changed since this trial", and "Start over"
  warns that changes will be lost. A trial of that map gives the same report in every figure. With
  Sweetwater at (295, 322) and two clicks, there's neither warning. Nothing is lost by this.

**2. A map whose name begins with U+FFFF is said to be saved, but can't be had again.**
- Input: under "Your maps", save as U+FFFF followed by "z". Unplug once at (112, 84), and save
  under that name again. Such a name would have to be pasted, so few will meet this.
- Right answer: the map is listed, and replacing it asks first, since the name has 1 to 30
  characters. Or else the name is refused.
- What it did: it said "Saved as …" both times, and the list stayed empty. The second save wrote
  over the first without asking. The map stays in the browser, and can't be opened or deleted.

### For the owner to decide
These look deliberate, but could hurt or surprise a user.
- **Should leaving the page ask first?** Change the map and reload. There's no question, and the
  change is gone, though "Start over" would have asked. README.md said "The page asks before work
  is lost".
- **Should one click of Erase on a road take its oasis too, with no undo?** On the first screen,
  erase at (290, 309), on the road beside Sweetwater. The oasis goes, and its 13 cars are stranded
  at once, with up to 71% in their batteries. They can reach a road only within 4 km, and the
  eraser clears 7.
- **Should cars drive across a road that's been erased?** On the first screen, erase from
  (430, 100) to (430, 150). Nine cars that were under way go over the gap.
- **Should Unplug send a car that's nearly done back to the line?** Unplug Sweetwater at 15:15 on
  the first Friday, and a car that's within 1% of its goal can wait another 9 minutes.
- **Should drivers stay in a line however long it gets?** Patience counts only the waits that are
  posted as they leave. In the opening map's trial, 96 of the 750 who go wait for longer than
  they'd stand, and one for 4 h 41.
- **Should names that look alike be one name?** "é" as one code point and as two are two maps that
  look the same in the list. A name of just a zero-width space is accepted, and shows as a blank.

## 2027-01-09, a second review, of e67c1df

I found five small bugs, all in the page and none in the traffic. The first two can erase something
that the user didn't mean to. Places are in kilometers, and the window is 1336 by 700 unless it says
otherwise.

### What I tried
- In Chromium: double clicks and double taps on the dialogs' buttons, keys and a mouse together,
  oases at the map's edges, highways that end at an oasis, phones both ways up, and a window too
  narrow to have a map.
- These all went well: coming back with Back after another tab had saved, a trial with the server
  down and then up again, a trial that ends while an older report is open, sorting the table of
  towns, and the picture after opening two maps in turn. No double click answered a question.
- Nine days at Fastest with the most crowds, on 8,897 km of road with 24 oases and nothing drawn.
  Nobody was stranded, no frame took over 75 ms, and memory stayed at 9 to 11 MB.
- Without the page: 1,500 saved maps with one number made huge, negative or not a number, none of
  which panicked, and moving a busy oasis a little way along its road.
- I didn't try a real GPU or a real phone.

### Bugs
**1. A double click on a button that closes a dialog uses the tool on the map behind it.**
- Input: on the opening map, choose Erase, and save six maps under "Your maps". Double-click "Try"
  beside the first, with 150 ms between the clicks. Then choose "Try this map".
- Right answer: the map is as it was, with 1,518 km of road and 750 arriving. Both clicks were meant
  for the button, and there's no undo.
- What it did: it cut the main road east of Halfway, with no message. The map has 1,503 km, and 423
  arrive. Likewise, with Charger chosen, a double click on "Start over" begins again with a tenth
  oasis. What's hit depends on what lies behind the button.

**2. Once the mouse has moved, Enter acts on an oasis that isn't ringed, or isn't even in view.**
- Input: press 7, tab to the map, and press Left 30 times and Up 18, so that the marker is on Two
  Palms. Move the mouse onto Halfway without clicking, and press Enter. Or press 5 in place of 7,
  and scroll to zoom in on the middle of the map until the marker is off the screen. Press Enter.
- Right answer: the ticket says "Before I click, a ring shows which oasis I'd touch", and the help
  says that Enter clicks. A marker that can't be seen should only be shown, as it is at the first
  Enter after tabbing to the map.
- What it did: the only ring was on Halfway, and Two Palms lost the plug. In the second case it
  erased Two Palms while that was off the screen.

**3. An oasis can be built where its plugs can't be seen.**
- Input: on the first screen, draw a highway through (236, 308), (250, 335), (430, 335) and
  (462, 292). Click twice with Charger at (340, 348), and let five hours pass. Zoom in, and drag the
  map up as far as it goes.
- Right answer: its plugs and its line can be brought into view, or else the site is refused. The
  ticket says that the picture shows the plugs, and the brief that it shows the crowded oases.
- What it did: Jackrabbit posts 55 minutes, but both plugs and the cars at them are below the bottom
  of the window, and the map won't move that far. So adding or taking a plug can't be seen either.
  The top edge does the same.

**4. On a phone, "Follow a driver" opens the card out of sight.**
- Input: in a window of 390 by 844, or 390 by 664, scroll the panel down to "Follow a driver, or
  click any car", and tap it.
- Right answer: the driver's card shows, as it does in the button's place on a wide screen.
- What it did: the button vanished, and no part of the card was in view. It's at the top of the
  panel, and nothing says to scroll back up for it.

**5. Two tabs can save a thirteenth map.**
- Input: with 12 maps saved, save under one of their names, and leave "Replace …?" open. In another
  tab, delete that map and save one with a new name. Then choose "Replace it" in the first tab.
- Right answer: it's refused for want of room. README.md says that the browser keeps up to 12.
- What it did: it saved the map, and the list says "13 of 12". Nothing is lost, and few will meet
  this.

### For the owner to decide
- **Should a highway that ends at an oasis join it?** Draw from Last Chance through (70, 240) to the
  pond of Coyote Wells, at (119, 200). The picture shows unbroken paving from the town to the main
  road, but no car can use it, and no message says so. A trial still has 127 who stay home for "no
  road". A road for Last Chance is the first thing that a user is likely to draw, so this may
  mislead more people than any bug above.
- **Should a driver be towed who could reach a plug on the reserve?** On the first screen, pause,
  erase Halfway at (352, 122), and build it again 10 km east, at (361, 118). Six cars are stranded
  at once. Ten more give up later with 11 or 12%, which is enough for about 25 km. The brief's rule
  on the reserve requires this, but it makes moving an oasis costly.
- **Should messages cover the tools on a small phone?** In a window of 375 by 553, with the tools
  scrolled into view, miss twice with Unplug. The two messages hide Erase, Calm and Unplug until
  they go or are dismissed.
