# Which Valves to Close

This page is for a control room that has just heard of a burst water main. You tell it which pipe
has burst, and it tells you which valves to close and which neighborhoods will go dry. If a valve
turns out to be stuck, it revises the list. It then follows the job until every valve is back in its
normal position, and gives you a work order to send to the crew.

It runs in the browser, with no server. It's written in Stet, whose pages are experimental, and it
has only been tried in Chromium.

## An example

You need Stet, and Node 22.15 or later. Start the page from this folder:

    stet run --watch

1. Open http://127.0.0.1:8080. The page shows the sample town, Alderwick, with a burst on High
   Street. If you've used it before, choose *Open the sample town* in the menu at the top right.
2. A crew reports a burst on Mill Lane. Type `mill lane v13 j5` in *Report a burst* and press Enter,
   or click that pipe. The closing list has V13, V17 and V19, and nobody is without water.
3. The crew shuts V17. Press *Mark shut* beside it, and it moves to "Already shut".
4. V13 won't close. Press *Mark stuck* beside it. The page says "V13 is stuck. Now close V5 and V9.
   That cuts off another 3,370 people."
5. Press *Copy the work order*. This is now on your clipboard:

```
Alderwick: burst on Mill Lane, V13 to J5

Valves to close: 3
[ ] V5, Mill Lane
[ ] V9, High Street
[ ] V19, Mill Lane
Already shut: V17
Stuck open: V13

Without water: 3,370 people
- Millbrook, 1,750 people
- Westfield, 980 people
- Orchard End, 640 people
```

To finish the job, mark the other three valves shut, and the panel says "The burst is isolated."
Once the pipe is mended, press *Mark repaired*, and it lists the valves to open again.

The page can do four more things:

- *Walk out from the burst* explains a plan, by going to each valve and adjoining section in turn.
- *Weak spots* colors and ranks each section by the people that a burst there would cut off.
- *Edit network* adds, moves, renames and removes pipes, valves, tanks and neighborhoods.
- The menu at the top right invents a town, starts a blank map, or takes your own network as text or
  as a file. [alderwick.txt](site/src/rules/alderwick.txt) shows how to write one.

## What is proved, and what is only tested

The brief's three rules are **proved**, for every network, every burst and routes of any length:

- The closing list cuts every route from a source to the burst, or the plan says that isolation is
  impossible.
- The list never relies on closing a stuck valve.
- A neighborhood is listed as dry exactly when no open route supplies it.

It's also proved that no valve is on the list for nothing, that nobody goes dry who could be spared,
and that the steps for restoring supply and for going back to normal cut off nobody who had supply.
The numbered rules below say exactly what is proved.

The proofs are about the functions that work out the answers. No claim says what the page passes to
them, draws or copies, so that is **only tested**, by reading the page back. So are the walk, the
note on a revised list, the weak spots, reading and writing text, layout, invented towns, the pipe
finders, what "Show the burst" frames, what a click lands on, when the page asks a question, saving,
undo, and all the wording round the names and figures.

    stet prove      # proves the rules
    stet test       # runs the tests, some of them in Chromium
    stet release    # does both, and writes the site to site/dist

## The fine points

The numbered rules are proved, for every call that returns. Take the rest as only tested. Where the
brief leaves something open, this is what was decided.

### Water and valves

Only connections count. There's no pressure, height or demand, and water can run either way along
any pipe. The moving dots on the map just point away from the nearest source. Reservoirs and tanks
are both sources, and they never run out. There's one burst at a time.

A valve is open or shut, and it's also normally open or normally shut. *Mark shut* and *Mark open*
record a crew's work, and *Edit network* sets the two positions separately. A shut valve blocks
every pipe at it.

A valve sticks in the position that it's in, and is still in that position when it's freed. Open or
shut, it's marked stuck and freed in the same ways, one of which is a click on the map. A valve that
isn't stuck is a *working* valve, and no list asks a crew to move any other. The panel and both
orders list a valve that won't open as "Stuck shut".

A place *had supply before* if water would reach it with every source running, and with every valve
in its normal position unless it's stuck open.

1. Marking a valve changes only that mark, and is refused just when it would move a stuck valve.
2. Marking a shut valve stuck, or freeing it, changes neither whether the burst can be isolated, nor
   the closing list, nor who is dry, nor who had supply before
   ([sticking.stet](site/src/rules/sticking.stet)).

### The closing list

Rules 3 to 7 are proved of `plan_for` in [plan.stet](site/src/rules/plan.stet). In each of them,
shut valves are left shut.

3. The closing list cuts every route from a source to the burst. Otherwise the plan says that
   isolation is impossible, and it only says so when no choice of working valves would do it. It
   says that the burst is isolated exactly when no water reaches it now.
4. The list has only working valves that are open, so it never relies on closing a stuck one.
5. No crew is sent to a valve for nothing. Leave any one open, and water gets to the burst.
6. A neighborhood is listed as dry exactly when no open route supplies it, with those valves closed.
   Nobody goes dry who could have been spared by closing other valves to isolate the burst.
7. Nothing is on either list twice, and the search always ends.
8. "If it sticks" counts just the further people who'd go dry, however the burst was isolated
   without that valve and without opening a shut one. It says "can't isolate" just when there's no
   such way.
9. Once the closing list is closed, no water gets to a valve that "can stay open".
10. "Already shut" has just the shut, working valves that are normally open or beside the burst,
    also past valves that are stuck open.

The page names the valves that can stay open, since a crew may still want to close one to keep a
branch from draining. Wherever either of two valves would do, which one is chosen is only tested.

### Who is dry, and why

11. The dry rows are the plan's neighborhoods, each once, with its own name and people. The head
    count is their sum.
12. "Had no supply before" and "Beside the burst" are true of the rows that say so. Any other row
    says "Farther along" just if it would have water with every working valve beside the burst open
    and every source running. Otherwise, or with no burst, it says "Behind a shut valve".

The rows come in this order: "Beside the burst", "Farther along", "Behind a shut valve" and "Had no
supply before". The walk doesn't blame the burst for those who are behind a shut valve. A row can
move to that group when a shut valve beside the burst is marked stuck.

A neighborhood that has no route to a source even without a burst is listed and counted as dry. One
whose text gives no people has none. It's listed, but adds nothing to the head count or to "If it
sticks". *Weak spots* counts only the people who have water now and would lose it, and the valves
that are still to close.

### When isolation is impossible

A burst with no working valve between it and a source can't be isolated. The panel and the work
order then give the sources to stop, the valves to close once they're stopped, and who would then be
dry. Until then nothing is closed, and the burst pipe still counts as an open route. The map and the
walk show that earlier time. A stopped source gives no water, but water can still pass through it.

13. Every impossible plan, and no other, has a part for once its sources are stopped
    ([shutdown.stet](site/src/rules/shutdown.stet)).
    - It stops just the sources with a route to the burst that passes no valve, or only ones that
      are stuck open. The route that the panel shows is one of those.
    - With them stopped and its valves closed, no water reaches the burst. None of those valves is
      stuck, shut already or needless.
    - It lists as dry exactly those whom no running source then supplies.
14. A stuck valve is found to be worth freeing just when the burst could be isolated with that one
    working ([revision.stet](site/src/rules/revision.stet)).

The panel advises freeing just those valves. It's only tested which others can stay open once the
sources are stopped, and that this part stays the same when a shut valve is marked stuck or freed.

### Restoring supply

A plan may end with further valves to close, then shut ones to open, and who comes back.

15. Those steps ([restoring.stet](site/src/rules/restoring.stet)) are given just when the working
    valves can supply a dry neighborhood that had supply before, and still keep water from the
    burst.
    - They bring back every such neighborhood, and list just the dry ones that they supply.
    - Once the closing list is closed, no step, taken in order, lets water reach the burst or cuts
      anyone off. None moves a stuck valve.
    - Skip a closing, and the burst gets water. Skip an opening, and someone who had supply stays
      dry.

To settle a tie, the page goes through the shut valves from last to first, the normally shut ones
first, and leaves shut any that can be spared. The remaining steps stay the same as each is marked.
No valve is opened for a neighborhood that had no supply before. If the steps happen to supply one,
it's listed as back in supply, with that note.

The dry list and the totals don't count on these steps. If they close a valve that "can stay open",
the panel and the walk say that it can do so only until supply is restored.

### Going back to normal

*Mark repaired* clears the burst, and moves no valve. The panel and its order then list the valves
to open, those to close, any to leave open, who is dry now, and who will still be dry after the last
step.

16. A way back ([normal.stet](site/src/rules/normal.stet)) is given just when a working valve is out
    of its normal position, or a neighborhood that had supply before is dry.
    - It moves each such valve once, unless it holds that one open. The only others that it moves
      are working, normally shut ones, which it opens after the other openings, in the network's
      order. Skip one of those, and a neighborhood that had supply before stays dry.
    - No step, taken in order, cuts off anyone who had supply before.
    - It ends with every such neighborhood supplied that any setting of the working valves would
      supply, and lists as still dry just the rest of them.
    - It holds a valve open only while another is stuck shut, and only if closing it would cut off
      such a neighborhood. It names just those that closing all the held valves would cut off.
    - It lists as dry exactly those whom no open route supplies now.

So the panel and the order stay, even with no step left, for as long as a valve that's stuck shut
keeps such a neighborhood dry. The valves to close are tried in the network's order, and the page
would rather hold one open than open another. Ties among the normally shut valves to open are
settled as in restoring supply. Once they're open, they're listed to be left open.

### The orders and the map

17. The work order has a line for each valve to close and each dry neighborhood, with its people and
    the right totals. It marks just those that had no supply before. If isolation is impossible it
    says so, and has only rule 13's valves to close. The orders give the steps of rules 15 and 16 in
    sequence.
18. The map of a plan has each place as stuck open, stuck shut, shut, to close, supplied or dry just
    when it is, with the closing list closed.

The orders' streets are only tested, and so are their lines of shut, stuck and held-open valves and
of who is still dry. So is how the pipes look, and which dry places are shown as open to the burst.

*Show the burst* frames the burst with every valve that the plan lists, so one that's shut or stuck
shut far off widens the view. Picking a weak spot replaces the reported burst, until that's undone.
The pipe finders offer first the pipes whose names have each typed word as a whole word, ignoring
capitals and commas.

### Clicks and taps

A click or a tap acts on the place or the pipe that's drawn there, with every tool and at every
zoom. So does the end of a dragged pipe. Names and glows don't count.

- A place wins over a pipe beneath it. Along its own pipes it keeps a margin of 8 map units, or 14
  from a dragged pipe.
- Where two places or two pipes overlap, the nearer center or center line wins.
- A near miss goes to the nearest thing, up to that margin from a place, or 14 units from a pipe's
  center line.
- Of things drawn exactly on each other, a click only reaches the one on top, which is the later in
  the network's text. Move that one, or use Tab for a valve and the finder for a pipe.
- A double click or tap on a valve, or a held key, marks it once.

### Editing, and networks as text

In text, a place's `at X Y` can be left out. A valve takes `stuck`, which means stuck open, `shut`,
`stuck shut` or `normally shut`. The last is shut now, unless `open` or `stuck` goes with it, and it
may go with `stuck shut` too. `shut` is refused with `open` or `stuck`, and `stuck shut` is refused
with any of those three.

Two places can't have names that differ only in capitals, in the width of a gap or in marks that
can't be seen. Accents count, and so does the alphabet: a Latin A isn't a Greek one. Text is
compared with the open network by those names, even if it's another town's.

19. Text keeps the burst just when it has a pipe between the same two names, either way round.
20. Text is found to free, open or shut a valve just when it does that to a valve of the same name.
    A valve is found to be missing just when it's stuck or out of its normal position, and the text
    has no valve of that name ([comparing.stet](site/src/rules/comparing.stet)).
21. Adding, renaming or removing a place or a pipe, or setting its people, changes no other place,
    and keeps a burst that's elsewhere. A refused edit changes nothing. Removing a place never moves
    the burst to another street.
22. The sources that are said to have no pipe are just those that have none.

Text without the burst's pipe clears the burst as *Mark repaired* does, and so does removing that
pipe. Dragging a place onto a pipe only moves it. So *Isolate*, *Edit network* and the work order
name each reservoir or tank that has no pipe, since the plan leaves it out.

It's only tested which names count as the same, that no two places share one, and which names and
numbers are accepted. So are dragging, what removing a place does to the other pipes, and where the
burst goes when its own pipe is cut in two or loses an end.

### When the page asks

The page asks before it loses one of three things. *Mark repaired*, Undo and Redo never ask.

**Text that you've typed** isn't thrown away without a question.

**Your work** isn't replaced by an invented town, the sample or a blank map without one. A network
is your work unless it has no places, is the sample as it comes, or is a town just as this tab
invented it since it loaded. A stuck valve or either position counts as a change, and a burst
doesn't.

**A burst in the middle of a job** isn't replaced by another, or cleared by text or an edit, without
one. A job is under way while a working valve is out of its normal position, or while valves that
are stuck shut isolate the burst. This goes by the valves as they are before the change.

23. Valves that are stuck shut are found to isolate a burst just when no water reaches it now, and
    it would with the normally open ones among them open.

Before it uses text, the page asks once, with all of its reasons. It asks if the text:

- would replace your work and has another title, even if only its capitals differ. Text with no
  title line always counts as having another, though it's called "Untitled network";
- replaces another tab's change to the network;
- clears the burst in the middle of a job;
- frees, opens or shuts a valve, or is missing a marked one, as in rule 20. The page names a missing
  valve, and doesn't guess what it's now called;
- has a main whose street has the name of a place that isn't on that main, as when the street is
  forgotten, unless the open network already has that street.

If another tab changes the network while a question about your work, the burst or using text is
open, a yes changes nothing, and the page says so. The same goes for text, a removal or another
burst, if another tab changes the burst and a job is then under way.

### Saving and undo

The browser keeps one network, with its burst, its stuck valves and both positions of each valve.
Its tabs share that, and a tab catches up when you come back to it. The last 200 changes can be
undone (Ctrl+Z) until the page is reloaded or another tab makes a change. So download a network that
you want to keep before you open another.

Texts and saves from before valves had positions load with every valve open, now and normally. An
older version of the page can't read a save that has a valve stuck shut.

Some things are **checked as the page runs,** wherever they aren't proved: every pipe joins two
places that exist, the burst is on a pipe that exists, people and points of the map are in range,
and only a valve is shut. A save that breaks one of those gives way to the sample town, and the page
says so.

## Limits

- A network has at most 500 places and 1,000 pipes. At that size the map is crowded, and some steps
  take a few seconds.
- Storage is the browser's plain kind. Two tabs that save within a few milliseconds can lose one
  change, and a browser that's killed can lose its last minute. Either could be a valve's mark.
- A burst that only normally shut valves isolate doesn't count as a job under way, so it's replaced
  or cleared without a question. A later order may then open those valves, to supply someone through
  the pipe that has burst.
- Every blank map is called "Untitled network" until its text renames it. So if you download one
  drawing, start another and then use the first one's text, the titles match, and the second is
  replaced without a question.
- If you fit a valve on the burst's pipe, the burst goes to the longer part without a question, even
  in the middle of a job. The plan is then for that side alone, so check that the crew found it
  there.
- Text that changes only a valve's normal position moves nothing, and isn't asked about. So if you
  open a normally shut valve for a job, and then use older text that has it as an ordinary valve, no
  step closes it afterward.
- *Edit network* removes a shut valve without a question, even in the middle of a job, and no order
  then tells the crew to reopen it.
- The order for going back to normal doesn't say to restart a source that was stopped. It has no
  "Stuck open" line either, so it doesn't mention a normally shut valve that's stuck open.
- Text without `at X Y` gives a tangled map from about 200 places. It can also put one place exactly
  under another, where a click reaches only the one on top.
- Enter in the empty *Report a burst* finder moves the burst to the network's first pipe. Ctrl+Z
  doesn't undo a pick while the cursor is still in the finder.
- With right-to-left names, such as Hebrew ones, the route with arrows under "Isolation is
  impossible" can be shown in the wrong order. The sentence above it is right.

## The code

| In site/src | What it has |
|-|-|
| rules/ | Plain functions with no page in them. Read network, routes, supply, zone, plan, unstoppable, shutdown, sparing, restoring and normal, in that order |
| desk.stet, editor.stet | The state: the scenario and its history, and the drawing tools |
| questions.stet | Every question that the page asks, and when it asks it |
| presses.stet | What tells the second half of a double click or tap from a new press |
| map/ | The picture. shapes.stet has each thing's size and outline, scene.stet how it looks, aim.stet what a click is on, controls.stet what the click does, and framing.stet what "Show the burst" takes in |
| panels/ | The side panel, the menu and the text dialog. isolate.stet chooses among the screens of a job |
| testing/ | What the tests share: the operator's steps, the towns, the slow model and the page's readers |

The page uses Stet's look, zoomable, data_table, code_view, undo, the file button from uploads,
icons, and the widgets for dialogs, toasts, tabs, menus, tooltips, shortcuts and the combobox. It
leaves out extra/panes, since the side panel needs only one width, and has to go under the map on a
phone.

### The tests

A file's tests are beside it under the same name, so those of panels/impossible.stet are in
panels/impossible.tests. The questions' tests are in [questions/](site/src/questions), and the
example above is in [app.tests](site/src/app.tests). Most compare with answers that were worked out
by hand. These go further:

- [isolate.tests](site/src/panels/isolate.tests) compares the panel, the map and the copied work
  order with a [slow model](site/src/testing/model.tests) that has a method of its own, in hundreds
  of generated towns. Those have long lists, empty ones, and neighborhoods with no people or no
  supply. The tests of the walk, the weak spots and the way back to normal do the same in thirty
  towns. Each town is tried with every valve open, and again in the middle of a job.
- [session.tests](site/src/session.tests) makes the first of those comparisons after each step of 24
  shifts, in which two tabs mark valves, move the burst, undo and reload.
- [longest_lists.tests](site/src/panels/longest_lists.tests) reads the longest lists that a map can
  have.
- [marking.tests](site/src/marking.tests) marks a valve by every control and every kind of press,
  and [controls.tests](site/src/map/controls.tests) clicks and taps in jumbled towns, in Chromium.
