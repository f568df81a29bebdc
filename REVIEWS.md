# Reviews

## 2027-01-09, after "A shut valve that won't open"

### What was tried

All of it on the built page, in Chromium.

- About 700 random small towns, typed in as text, with valves in every state. Each job was followed
  from the burst, through restoring, to back to normal, with a valve sticking at one step in five.
  All 2,800 or so states agreed with a separate model that tries every setting of the valves.
- Odd names and lines, and files with CRLF, a byte order mark, another encoding or the text twice.
- Double clicks and held keys, keys behind a dialog, two tabs, full storage, a save cut short, and
  replacing a job and getting it back.
- Stars, chains and meshes of 500 places and up to 1,000 pipes. No step took over 1.3 seconds.

No closing list, step, dry list or total was wrong. There's one bug, and it's in the words.

### Bug: a burst is blamed for people who are dry behind some other valve

**Input.** In the sample town, burst Dock Road between V23 and The Docks. Mark V23 shut, press "Mark
repaired", and mark V23 stuck. The Docks are listed as "Behind a shut valve". Now burst North Road
between J1 and V2, and walk to the last step.

**Right answer.** The Docks are still dry, and still because of V23. This burst cuts nobody off:
Weak spots gives its section 0 people, and with V23 open nobody is dry. README.md promised each dry
row "the right reason".

**What it did.** The panel lists The Docks as "Farther along", and the walk says "The burst is cut
off, and so is the last route to The Docks, with 720 people." An operator would tell them that the
repair brings their water back, and it doesn't. With a burst on College Walk between J4 and V11, they
can't be told from College Hill and The Heights, which that burst does cut off.

### For the owner to decide

Each of these was seen, and each follows README.md or a ticket. The worst is first.

1. **One drawing replaces another without a question.** Every blank map is "Untitled network", and
   only its text can rename it. Draw one and keep its text in a file. Draw a second on a new blank
   map, then open the file and use it. The titles match, so nothing is asked, and after a reload
   the second is gone.
2. **People stay dry after a repair, though one valve would supply them.** Make V22 `normally shut`,
   and burst Mill Lane between V13 and J5. Mark V13, V17 and V19 shut, press "Mark repaired", and
   mark V19 stuck. The order opens V13 and V17, and lists 3,750 people as dry. It doesn't say that
   they'll still be dry after those steps, or that opening V22 would supply them.
3. **A burst that only a stuck shut valve isolates is replaced without a question.** Burst Dock Road
   between V23 and The Docks, and mark V23 shut and then stuck. Click High Street between V9 and J3:
   nothing is asked. Free V23, and the order says to open it, onto the unrepaired burst.
4. **The Valve tool guesses which side of a new valve the burst is on.** Fit one on the burst's pipe,
   mid-job too, and the burst goes to the longer part without a question. The plan is then for that
   side alone, which may not be where the crew found it.
5. **Older text can drop a normal position without a question.** Keep the sample's text, make V22
   `normally shut`, mark it open during a job, and use the kept text. Nothing is asked, and after
   the repair no step closes V22.
6. **The order for going back to normal leaves out two things that a crew may need.** After a job
   that could only be isolated by stopping a source, it doesn't say to start that source again. And
   it doesn't mention a normally shut valve that's stuck open.

## 2027-01-09, a second look: the map, the editor and the finder

### What was tried

All of it on the built page, in Chromium, with mouse, touch and key events.

- What a click lands on, in the sample, 25 invented towns, and typed towns of 5 to 471 places, with
  and without `at X Y`.
- About 75 sessions of 50 random actions in Edit network. Each was then read back from its own text,
  undone, redone and reloaded, and nothing was lost. The 53 that kept a burst agreed with a separate
  model.
- Leaving a half-typed field, panning from a valve or a pipe, the finder key by key, sorting and
  scrolling Weak spots, 205 changes and their undoing, blocked storage, and screens from 320 wide.
- Long French, Russian and Korean names on 471 places. Reading the text took 2.1 seconds at most.

Every plan was right for the burst and the marks that the page held. But a click can give it the
wrong ones.

### Bug: a click squarely on one pipe or valve acts on its neighbor

README.md says that clicking a pipe reports a burst there, and that clicking a valve marks it. The
clicks in 1 to 3 did the same at the closest zoom. The panel does name what was taken, so an operator
who reads it can notice, and undo it.

1. **The burst goes on another main.** Use this text, and click the middle of Elm Road, at 600 400.

       title: Twin Mains
       reservoir: Lake, at 100 400
       valve: V1, at 300 400
       valve: V2, at 400 410
       neighborhood: Elms, 300 people, at 800 400
       neighborhood: Oaks, 5000 people, at 1000 410
       main: Elm Road, Lake, V1, Elms
       main: Oak Road, Lake, V2, Oaks

   **Right answer.** A burst on Elm Road, with V1 to close and 300 people dry, as the finder gives.
   The two mains are drawn with a clear gap between them.

   **What it did.** It reported a burst on Oak Road, with V2 to close. That cuts off 5,000 people, and
   leaves Elm Road leaking. The same click with the Valve tool fits the valve on Oak Road.

2. **Another valve is marked or freed.** In the sample town, fit a valve on Church Street just below
   V6, so that V24 is at 590 240. In Isolate, click the very center of V6.

   **Right answer.** V6 is stuck, and V24 is still to close.

   **What it did.** "V24 is stuck. Now close V6." So the list relies on the valve that was reported
   stuck. If V24 is marked stuck first, the click on V6 frees it: "V24 is freed. Now close V24."

3. **A click on a pipe marks a valve stuck.** In the sample's text, add `valve: V24`, and put it in
   Mill Lane between V13 and J5, as in the last ticket's case 6. The page puts it at 170 510. Click
   the middle of the pipe from V24 to J5, at 240 525.

   **Right answer.** A burst on Mill Lane, between V24 and J5.

   **What it did.** The burst stayed on High Street, and V17, on Orchard Way, was marked stuck.

### Small bug: right-to-left names turn the impossible route round

**Input.** Use this text, and burst the pipe between the valve and the junction.

    title: עיר
    reservoir: אגם
    valve: שער 1, stuck
    junction: צומת
    valve: שער 2
    neighborhood: שכונה 7, 300 people
    main: הרצל, אגם, שער 1, צומת, שער 2, שכונה 7

**Right answer.** The arrows under "Isolation is impossible" lead from the reservoir, through the
valve, to the burst.

**What it did.** On the screen they lead from the valve, through the reservoir, to the burst. The
sentence above them is right.

### For the owner to decide

Each of these was seen, and README.md allows it or doesn't say. The worst is first.

1. **Text that renames a valve drops its marks without a question.** This is the gap in rule 12. Mark
   V10 stuck, and use the sample's text with V10 called V10A. Nothing is asked, and V10A is to close.
2. **A shut valve can be removed mid-job without a question.** Mark V6, V9 and V10 shut. In Edit
   network, select V10 and press Backspace. After "Mark repaired", the order opens only V6 and V9.
3. **Text without `at X Y` gives a tangled map from about 200 places,** well short of the 500 at which
   README.md calls it crowded. A plain grid of 10 by 8 corners, with a valve on each pipe, has 224,
   and its pipes can't be followed. At 12 by 9, four valves lie exactly under others, so that a
   click on one marks the other.
4. **Enter in the empty finder replaces the burst.** Click "Report a burst", type nothing, and press
   Enter. The burst moves to the network's first pipe. Ctrl+Z doesn't undo a pick while the cursor is
   still in the finder.
