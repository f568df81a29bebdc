# Reviews

## 2027-01-09, after "A shut valve that won't open"

### What was tried

All of it on the built page, in Chromium.

- About 700 random small towns, typed in as text, with valves in every state. Each job was followed
  from the burst, through restoring, to back to normal, with a valve sticking at one step in five.
  All 2,800 or so states agreed with a separate model that tries every setting of the valves.
- Odd names and lines, and files with CRLF, a byte order mark, another encoding or the text twice.
- Double clicks and held keys, keys behind a dialog, two tabs, full storage, a save cut short, and
  replacing a job and getting it back.
- Stars, chains and meshes of 500 places and up to 1,000 pipes. No step took over 1.3 seconds.

No closing list, step, dry list or total was wrong. There's one bug, and it's in the words.

### Bug: a burst is blamed for people who are dry behind some other valve

**Input.** In the sample town, burst Dock Road between V23 and The Docks. Mark V23 shut, press "Mark
repaired", and mark V23 stuck. The Docks are listed as "Behind a shut valve". Now burst North Road
between J1 and V2, and walk to the last step.

**Right answer.** The Docks are still dry, and still because of V23. This burst cuts nobody off:
Weak spots gives its section 0 people, and with V23 open nobody is dry. README.md promised each dry
row "the right reason".

**What it did.** The panel lists The Docks as "Farther along", and the walk says "The burst is cut
off, and so is the last route to The Docks, with 720 people." An operator would tell them that the
repair brings their water back, and it doesn't. With a burst on College Walk between J4 and V11, they
can't be told from College Hill and The Heights, which that burst does cut off.

### For the owner to decide

Each of these was seen, and each follows README.md or a ticket. The worst is first.

1. **One drawing replaces another without a question.** Every blank map is "Untitled network", and
   only its text can rename it. Draw one and keep its text in a file. Draw a second on a new blank
   map, then open the file and use it. The titles match, so nothing is asked, and after a reload
   the second is gone.
2. **People stay dry after a repair, though one valve would supply them.** Make V22 `normally shut`,
   and burst Mill Lane between V13 and J5. Mark V13, V17 and V19 shut, press "Mark repaired", and
   mark V19 stuck. The order opens V13 and V17, and lists 3,750 people as dry. It doesn't say that
   they'll still be dry after those steps, or that opening V22 would supply them.
3. **A burst that only a stuck shut valve isolates is replaced without a question.** Burst Dock Road
   between V23 and The Docks, and mark V23 shut and then stuck. Click High Street between V9 and J3:
   nothing is asked. Free V23, and the order says to open it, onto the unrepaired burst.
4. **The Valve tool guesses which side of a new valve the burst is on.** Fit one on the burst's pipe,
   mid-job too, and the burst goes to the longer part without a question. The plan is then for that
   side alone, which may not be where the crew found it.
5. **Older text can drop a normal position without a question.** Keep the sample's text, make V22
   `normally shut`, mark it open during a job, and use the kept text. Nothing is asked, and after
   the repair no step closes V22.
6. **The order for going back to normal leaves out two things that a crew may need.** After a job
   that could only be isolated by stopping a source, it doesn't say to start that source again. And
   it doesn't mention a normally shut valve that's stuck open.
