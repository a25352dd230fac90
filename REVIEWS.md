# Reviews

## 2027-01-09, of 1d2479f

I found two small bugs. I found nothing that breaks the brief's three rules, loses a car or panics.
Places are in kilometers.

### What I tried
- In Chromium: 120 random strokes with the traffic running, letting go of a drag over the panel or
  under a dialog, shortcuts during a question, odd names, two tabs that save one name or race for
  the twelfth place, a trial started 15 times over, a reload, and the dialogs on a phone. I also
  scrubbed a wind with Calm until next to nothing was left, and saved, opened and tried that map.
- Without the page: 3,600 random changes to a crowded desert with the inspector watching, mostly at
  oases and their turnings. Trials of 150 random maps, each before and after saving, and of 24
  one-plug oases in a gale, which took under 2 seconds. Crossings on 4,500 random maps, and
  scribbling over a town.
- I didn't try a real GPU or a real phone.

### Bugs
**1. An oasis that's erased and put back just as it was counts as a change to the map.**
- Input: on the opening map, choose "Try this map" and let it finish. Erase at (112, 84), which is
  Two Palms, and click there four times with Charger. Read the report, and then choose "Start over".
- Right answer: no warning and no question. Two Palms has the same name, the very same place and
  its four plugs, and nothing else was touched. README.md says that a map is its roads, its wind
  and its oases with their names and plugs, and that "Start over" asks just when changes would be
  lost.
- What it did: the report says "The map on screen has changed since this trial", and "Start over"
  warns that changes will be lost. A trial of that map gives the same report in every figure. With
  Sweetwater at (295, 322) and two clicks, there's neither warning. Nothing is lost by this.

**2. A map whose name begins with U+FFFF is said to be saved, but can't be had again.**
- Input: under "Your maps", save as U+FFFF followed by "z". Unplug once at (112, 84), and save
  under that name again. Such a name would have to be pasted, so few will meet this.
- Right answer: the map is listed, and replacing it asks first, since the name has 1 to 30
  characters. Or else the name is refused.
- What it did: it said "Saved as …" both times, and the list stayed empty. The second save wrote
  over the first without asking. The map stays in the browser, and can't be opened or deleted.

### For the owner to decide
These look deliberate, but could hurt or surprise a user.
- **Should leaving the page ask first?** Change the map and reload. There's no question, and the
  change is gone, though "Start over" would have asked. README.md said "The page asks before work
  is lost".
- **Should one click of Erase on a road take its oasis too, with no undo?** On the first screen,
  erase at (290, 309), on the road beside Sweetwater. The oasis goes, and its 13 cars are stranded
  at once, with up to 71% in their batteries. They can reach a road only within 4 km, and the
  eraser clears 7.
- **Should cars drive across a road that's been erased?** On the first screen, erase from
  (430, 100) to (430, 150). Nine cars that were under way go over the gap.
- **Should Unplug send a car that's nearly done back to the line?** Unplug Sweetwater at 15:15 on
  the first Friday, and a car that's within 1% of its goal can wait another 9 minutes.
- **Should drivers stay in a line however long it gets?** Patience counts only the waits that are
  posted as they leave. In the opening map's trial, 96 of the 750 who go wait for longer than
  they'd stand, and one for 4 h 41.
- **Should names that look alike be one name?** "é" as one code point and as two are two maps that
  look the same in the list. A name of just a zero-width space is accepted, and shows as a blank.
