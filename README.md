# Which Valves to Close

A water main has burst. This page walks outward from the break to the valves that isolate it, and
shows everyone who would lose supply. It runs in the browser with no server. It's written in Stet,
whose pages are experimental, and has only been tried in Chromium.

    stet run --watch    # serves it at http://127.0.0.1:8080 (needs Node 22.15 or later)
    stet prove          # proves the rules
    stet test           # runs the tests, some of them in Chromium
    stet release        # writes the site to site/dist

## Using it

- **Isolate.** Click a pipe, or type its street, to report a burst. You get the closing list and the
  dry neighborhoods. *Walk out from the burst* goes to each valve and adjoining section in turn.
  Click a valve to mark it stuck, and the boundary widens. The plan can be copied as a work order.
  If isolation is impossible, both also give the sources to stop, the valves to close once they're
  stopped, and who would then be dry. The panel advises freeing just those stuck valves that would
  each, freed alone, let the burst be isolated. *Show the burst* frames it with the plan's valves.
- **Why they're dry.** The rows come in this order: "Beside the burst", "Farther along", "Behind a
  shut valve" and "Had no supply before". The third is for those who'd still be dry with every
  working valve beside the burst open, and the walk doesn't blame the burst for them. So a row can
  move there when a shut valve beside the burst is marked stuck.
- **Following the job.** A valve is open or shut, and is normally open or normally shut. Tick off a
  crew's work with *Mark shut* and *Mark open*. A shut valve blocks water everywhere, and leaves the
  closing list. It's "Already shut" if it's normally open or beside the burst, also past stuck
  valves. The panel says "The burst is isolated." exactly when no water reaches it now.
- **Stuck shut.** A shut valve is marked stuck, and freed, wherever an open one is. It still blocks
  water, can't be marked open until it's freed, and is still shut then. No list asks a crew to move
  it, and marking or freeing it changes neither the closing list, nor who is dry, nor who had supply
  before. Restoring supply and going back to normal do without it. The panel and both orders list
  it as "Stuck shut", and never as "Already shut".
- **Restoring supply.** If opening shut valves could safely bring back a dry neighborhood that had
  supply before, a possible plan ends with the further valves to close, those to open, and who comes
  back. For ties, it goes through the shut valves from last to first, the normally shut ones first,
  and leaves shut any that can be spared. The dry list and totals don't count on those steps. If they
  close a valve that "can stay open", the panel and the walk say that's only until supply is restored.
- **Back to normal.** *Mark repaired* moves no valve. With no burst, while a working valve is out of
  its normal position, the panel and its order list the valves to open, then those to close, then
  who is dry now. No step cuts off anyone who had supply before, and the steps bring back all of
  them whom the working valves can supply. So if a valve that's stuck shut leaves them relying on
  normally shut ones, those are opened after the other openings, in the network's order and with ties
  as in restoring supply. Once open, they're listed to be left open. The panel and the order name
  any of those neighborhoods that will still be dry after the last step.
- **Mid-job,** the page asks before another burst replaces the reported one, and before text or an
  edit clears it. That's while a working valve is out of its normal position, or while no water
  reaches the burst but would if the normally open valves that are stuck shut were open.
- **Clicks and taps** act on the place or the pipe that's drawn there, with every tool and at every
  zoom, and so does the end of a dragged pipe. A place wins over a pipe beneath it, and along its own
  pipes it keeps a margin of 8 map units, or 14 from a dragged pipe. Where two places or two pipes
  overlap, the nearer center or center line wins. A near miss goes to the nearest thing, up to that
  margin from a place or 14 units from a pipe's center line. Names and glows don't count.
  Of things drawn exactly on each other, a click only reaches the one on top, which is the later in
  the network's text. Move that one, or use Tab for a valve and the finder for a pipe.
- **The pipe finders** offer first the pipes whose names have each typed word as a whole word,
  ignoring capitals and commas.
- **Weak spots** colors and ranks each section by the people that a burst there would cut off.
- **Edit network** adds, moves, renames and removes pipes, valves, tanks and neighborhoods. It
  sets a valve's two positions separately.
- **The menu at the top right** invents a town, starts a blank map, or takes a network as text or a
  file. [alderwick.txt](site/src/rules/alderwick.txt) is an example, and `at X Y` can be left out.
  A valve takes `stuck`, `shut` or `normally shut`. The last is shut now, unless `open` or `stuck`
  goes with it. `shut` with either of those is refused. `stuck shut` may go with `normally shut`,
  and is refused with `open`, `shut` or `stuck`.

The browser keeps one network, with its burst, its stuck valves and both positions of each, and its
tabs share that. The last 200 changes can be undone (Ctrl+Z) until the page is reloaded or another
tab makes one, so download a network that you want to keep before you open another. A tab catches up
when you come back to it. Texts and saves from before valves had positions load with every valve open,
now and normally. An older version of the page can't read a save that has a valve stuck shut.

The page asks before text that you've typed is thrown away, and before an invented town, the sample
or a blank map replaces your work. A network is your work unless it has no places, is the sample as
it comes, or is a town just as this tab invented it since it loaded. A stuck valve or either position
counts as a change, and a burst doesn't. It also asks, once and with all its reasons, before it uses
text that:

- would replace your work, and has another title, even if only its capitals differ. Text with no
  title line always counts as having another, though it's called "Untitled network";
- frees a stuck valve, opens or shuts a valve, or replaces another tab's change to the network;
- has no valve with the name of one that's stuck or out of its normal position. The page names that
  valve, and doesn't guess what it's now called;
- clears the burst mid-job;
- has a main whose street has the name of a place that isn't on that main, as when the street is
  forgotten, unless the open network already has that street.

If another tab changes the network while one of those questions is open, a yes replaces nothing, and
the page says so. The same goes for text, a removal or another burst, if another tab changes the
burst and it's then mid-job. *Mark repaired*, Undo and Redo never ask.

## What it takes for granted

The brief leaves these open, and this is what was decided.

- Only connections count. There's no pressure, height or demand, and water can run either way along
  any pipe. The moving dots just point away from the nearest source.
- Reservoirs and tanks are both sources, and never run out. A burst with no working valve between
  it and a source can't be isolated.
- Dragging a place onto a pipe only moves it. Isolate, Edit network and the work order name each
  reservoir or tank that has no pipe, since the plan leaves it out.
- A valve sticks in the position that it's in. A shut valve blocks every pipe at it.
- Going back to normal takes the valves to close in the network's order, and leaves open each one
  that would cut off a neighborhood that normally has supply. It would rather leave one open than
  open another. With no step left, the panel and the order stay for as long as a valve that's stuck
  shut keeps such a neighborhood dry, and name it as still dry.
- The order for going back to normal has a "Stuck shut" line, and still no "Stuck open" one.
- A valve beside the burst is left off the list if no water would come through it. The page names
  those valves separately, as a crew may still want to close one to keep a branch from draining.
- If isolation is impossible, nothing is closed until the sources are stopped, and the burst pipe
  still counts as an open route. The map and the walk show the time before they're stopped.
- A stopped source gives no water, but water can still pass through it.
- A neighborhood that has no route to a source even without a burst is listed and counted as dry.
  It "had no supply before" if it has none with every valve in its normal position, other than those
  that are stuck open. No valve is opened for its sake, but if the restoring steps happen to supply
  it, it's listed as back in supply, with that note.
- Weak spots counts the people who have water now and would lose it, and the valves still to close.
- Text moves a valve if one of that name is open here and shut there, or the reverse, even if it's
  another town's. Changing only its normal position moves nothing, and isn't asked about.
- Two places can't have names that differ only in capitals, in the width of a gap or in marks that
  can't be seen. Accents count, and so does the alphabet: a Latin A isn't a Greek one.
- A double click or tap on a valve, or a held key, marks it once.
- A neighborhood whose text gives no people has none. It's listed as dry, but adds nothing to the
  head count or to "If it sticks".
- Text keeps the burst if it has a pipe between the same two names, even if it's another town's.
  Text that hasn't, or removing that pipe, clears the burst as *Mark repaired* does. Whether that's
  asked about goes by the valves as they are before the change.
- "Show the burst" takes in every valve that the plan lists, so one that's shut or stuck shut far
  off widens it.
- Picking a weak spot replaces the reported burst, until that's undone.
- Storage is the browser's plain kind. Two tabs that save within a few milliseconds can lose one
  change, and a browser that's killed can lose its last minute. Either could be a valve's mark.
- There's one burst at a time, and a network has at most 500 places and 1,000 pipes. At that size the
  map is crowded, and some steps take a few seconds.

## Limits

These are known, and stay as built. [REVIEWS.md](REVIEWS.md) has inputs for all but the last.

- Every blank map is "Untitled network" until its text renames it. So one drawing's text can replace
  another drawing without a question, as their titles match.
- A valve that's fitted on the burst's pipe leaves the burst on the longer part, without a question,
  mid-job too. Check that it's the side where the crew found it.
- Text can change a valve's normal position without a question. If older text has a normally shut
  valve as an ordinary one while it's open, no step closes it afterward.
- Edit network removes a shut valve without a question, mid-job too, and no order then reopens it.
- The order for going back to normal doesn't say to restart a source that was stopped, and doesn't
  mention a normally shut valve that's stuck open.
- Text without `at X Y` gives a tangled map from about 200 places, and can put one place exactly
  under another.
- Enter in the empty "Report a burst" finder picks the network's first pipe. Ctrl+Z doesn't undo a
  pick while the cursor is still in the finder.
- With right-to-left names, the route under "Isolation is impossible" can be shown in the wrong
  order. The sentence above it is right.
- A burst that normally shut valves isolate by themselves isn't mid-job, so it's replaced or cleared
  without a question. A later order may open those valves, to supply someone through that pipe.

## The rules, and what's proved

These are proved of `plan_for` in [plan.stet](site/src/rules/plan.stet), for every network, every
burst and routes of any length. The first three are the brief's. In each, shut valves are left shut.

1. The closing list cuts every route from a source to the burst. Otherwise the plan says that
   isolation is impossible, and it only says so when no choice of working valves would do it. It
   says that the burst is isolated exactly when no water reaches it now.
2. The list has only working valves that are open, so it never relies on closing a stuck one.
3. A neighborhood is listed as dry exactly when no open route supplies it, with those valves closed.
4. No crew is sent to a valve for nothing: leave any one open, and water gets to the burst.
5. Nobody goes dry who could have been spared by closing other valves to isolate the burst.
6. Nothing is on either list twice, and the search always ends.

The rest are proved of the functions that build on that plan, for every call that returns. A place
"had supply before" if water would reach it with every source running, and every valve in its normal
position unless it's stuck open.

**What the operator and the crew are told**

7. The work order has a line for each valve to close and each dry neighborhood, with its people and
   the right totals. It marks just those that had no supply before. If isolation is impossible it
   says so, and has only rule 14's valves to close. The orders give the steps of rules 16 and 17 in
   sequence. Their streets, and their lines of shut, stuck and held-open valves and of who is still
   dry, are only tested.
8. The panel's dry rows are the plan's neighborhoods, each once, with its own name and people. The
   head count is their sum. "Had no supply before" and "Beside the burst" are true of the rows that
   say so. Any other row says "Farther along" just if it would have water with every working valve
   beside the burst open and every source running. Otherwise, or with no burst, it says "Behind a
   shut valve".
9. "If it sticks" counts just the further people who'd go dry, however the burst was isolated
   without that valve and without opening a shut one. It says "can't isolate" just when there's no
   such way.
10. Once the closing list is closed, no water gets to a valve that "can stay open". Which of those
    can stay open only until supply is restored is only tested. "Already shut" has just the shut,
    working valves that are normally open or beside the burst, also past valves that are stuck open.
11. The map of a plan has each place as stuck open, stuck shut, shut, to close, supplied or dry just
    when it is, with the closing list closed. How the pipes look, and which dry places are shown as
    open to the burst, are only tested.

**Changing the network**

12. Text keeps the burst just when it has a pipe between the same two names, either way round. It's
    found to free, open or shut a valve just when it does that to a valve of the same name. A
    valve is found to be missing just when it's stuck or out of its normal position, and the text has
    no valve of that name. Which names count as the same, and that no two places share one, are only
    tested.
13. Marking a valve changes only that mark, and is refused just when it would move a stuck valve.
    Adding, renaming or removing a place or a pipe, or setting its people, changes no other place,
    and keeps a burst that's elsewhere. A refused edit changes nothing. Removing a place never moves
    the burst to another street. Only tested: which names and numbers are accepted, dragging, what
    removing a place does to the other pipes, and where the burst goes when its own pipe is cut in
    two or loses an end.

**Sources, restoring supply and going back to normal**

14. Every impossible plan, and no other, has a part for once its sources are stopped
    ([shutdown.stet](site/src/rules/shutdown.stet)).
    - It stops just the sources with a route to the burst that passes no valve, or only ones that
      are stuck open. The route that the panel shows is one of those.
    - With them stopped and its valves closed, no water reaches the burst. None of those valves is
      stuck, shut already or needless. Which others can stay open is only tested.
    - It lists as dry exactly those whom no running source then supplies.
15. The sources that are said to have no pipe are just those that have none.
16. Restoring steps ([restoring.stet](site/src/rules/restoring.stet)) are given just when the working
    valves can supply a dry neighborhood that had supply before, and still keep water from the burst.
    - They bring back every such neighborhood, and list just the dry ones that they supply.
    - Once the closing list is closed, no step, taken in order, lets water reach the burst or cuts
      anyone off. None moves a stuck valve.
    - Skip a closing and the burst gets water. Skip an opening and someone who had supply stays dry.
    - It's only tested that the remaining steps stay the same as each is marked.
17. A way back to normal ([normal.stet](site/src/rules/normal.stet)) is given just when a working
    valve is out of its normal position, or someone who had supply before is dry.
    - It moves each such valve once, unless it holds that one open. The only others that it moves
      are working, normally shut ones, which it opens after the rest. Skip one of those, and a
      neighborhood that had supply before stays dry.
    - No step, taken in order, cuts off anyone who had supply before.
    - It ends with every such neighborhood supplied that any setting of the working valves would
      supply, and lists as still dry just the rest of them.
    - It holds a valve open only while another is stuck shut, and only if closing it would cut off
      such a neighborhood. It names just those that closing all the held valves would cut off.
    - It lists as dry exactly those whom no open route supplies now.
18. Marking a shut valve stuck, or freeing it, changes neither whether the burst can be isolated,
    nor the closing list, nor who is dry, nor who had supply before
    ([sticking.stet](site/src/rules/sticking.stet)). That rule 14's part stays the same too is only
    tested.
19. Valves that are stuck shut are found to hold a burst just when no water reaches it now, and it
    would with the normally open ones among them open. That the page then asks is only tested.
20. When isolation is impossible, a stuck valve is found to be worth freeing just when the burst
    could be isolated with that one working ([revision.stet](site/src/rules/revision.stet)).

Throughout, the wording round the names and figures is only tested. So are the order of the dry rows,
and which valve is chosen where either of two would do.

**The proofs stop at those functions.** No claim says what a view passes to them, draws or copies,
so that's tested by reading the page back:

- [readback.tests](site/src/readback.tests) compares the panel, the map and the copied work order
  with a slow model that has a method of its own, in hundreds of generated towns. Those have long
  lists, empty ones, and neighborhoods with no people or no supply. It does the same for the walk,
  the weak spots and the way back to normal in thirty towns. Each town is tried with every valve
  open, and again mid-job. It also reads the longest lists that a map can have.
- [session.tests](site/src/session.tests) does that for the panel, the map and the work order after
  each step of 24 shifts, in which two tabs mark valves, move the burst, undo and reload.
- [controls.tests](site/src/map/controls.tests) clicks and taps in jumbled towns, in Chromium.
- [job.tests](site/src/job.tests) follows jobs from shutting to reopening, and
  [stuck_shut.tests](site/src/stuck_shut.tests) those in which a valve won't open. They and the other
  page tests compare with answers that were worked out by hand.

**All the rest is only tested** too. That's the walk and its words, the note on a revised list, the
weak spots, reading and writing text, layout, invented towns, the pipe finders, what "Show the burst"
frames, what a click lands on, when the page asks and what it says, saving and undo.

**Checked as it runs,** wherever it isn't proved: every pipe joins two places that exist, the burst
is on a pipe that exists, people and points of the map are in range, and only a valve is
shut. A saved scenario that breaks one of those gives way to the sample town, and the page says so.

## The code

| In site/src | |
|-|-|
| rules/ | Plain functions with no page in them. Read network, routes, supply, zone, plan, shutdown, sparing, restoring and normal, in that order |
| desk.stet, editor.stet | The state: the scenario and its history, and the drawing tools |
| replacing.stet | Asks before another network or burst replaces the open one, or a change clears the burst |
| presses.stet | Tells the second half of a double click or tap from a new press |
| map/ | The picture. scene.stet decides how each thing looks, aim.stet what a click is on, controls.stet what it does, and framing.stet what "Show the burst" takes in |
| panels/ | The side panel, the menu and the text dialog |

The page uses Stet's look, zoomable, data_table, code_view, undo, the file button from uploads, icons,
and the widgets for dialogs, toasts, tabs, menus, tooltips, shortcuts and the combobox. It leaves out
extra/panes, since the side panel needs only one width, and has to go under the map on a phone.
