# Reviews

## January 9, 2027, at e15116c
I found three bugs, all in parts that aren't proved. I found none in changing a replacement, and no proved rule failed.

**What I tried.** In scenes: the "Change" form with a second manager, a reload, a slow network, odd notes and a change of the clocks; notes, runs and tubes edited in two tabs; a double click; odd numbers, dates, elements and searches; invitations over other people's addresses; about 90 sample names; and a history of 3,000 finished runs. On the built server: a stranger, 16 moves and bookings at once, a kill and a restart, and 3,600 planned runs in one tube, where each query that I timed took under 0.1 s.

The cases below start on March 1, 2027, in UTC, with one empty tube. Runs take four hours.

### Bugs, worst first
1. **A report can be saved with a later time than its form shows, and then warns about the wrong run.**
   - Input: Ann has "First" at 10:00 and "Second" at 17:00, and neither can tolerate Pb. The tube is replaced at 14:00. At 13:58 Bo clicks "Report contamination" and enters Pb. At 14:01 he clicks "Report", with "There since" still showing 13:58.
   - Right: the report counts from 13:58, since "a report counts from the time that it gives" (NOTES.md). "First" is exposed, Ann is told, and the new tube is clean. That's what happens if Bo types the same 13:58 over the field.
   - Seen: it counts from 14:01, and Bo isn't told. "First" has no mark and no notice, the new tube holds Pb, and Ann is told that "Second" is at risk. A scene in src/reports.tests expects the time of sending, but doesn't look at what the form shows.
2. **The history's search misses an element that's next to a hyphen or a slash.**
   - Input: two replacements that have begun have the notes "Old tube was Pb-contaminated" and "Old tube had Na/K on it". Search the tube's history for "Pb", "Na" or "K".
   - Right: each finds its row. NOTES.md says that a symbol or a name finds the rows that have it as a whole word, "whatever punctuation is around that".
   - Seen: neither row is found, though "contaminated" finds the first. Likewise "lead" misses a report's "lead-lined box", and "Al" misses a run named "Al-doped NMC622" that doesn't list Al.
3. **A search for times over a year ahead says that an empty tube is full.**
   - Input: on "Reserve", enter 900 °C and 12 hours, and set "From" to March 6, 2028.
   - Right: it says that the book only runs a year ahead, as a start that's too far off is told.
   - Seen: the tube is ruled out with "It has no gap that's long enough on those days", and the advice is to try a later day or ask for a replacement. Neither can help.

### For the owner to decide
Each of these may be deliberate, and could hurt someone.
- **Should booking warn of an unconfirmed replacement?** Bo's run leaves Na, and the replacement on March 2 is unconfirmed. On March 3, Ann books a run that can't tolerate Na, to start in 15 minutes. She's told "Free and safe", and lands on a page that says "the tube is clean". "Check that the tube was replaced" is only on the schedule and under "My runs".
- **Should a formula be refused where an element is asked for?** "NiO" is taken for niobium, "TiN" for tin and "CoP" for copper, since each begins that name. A report of "NiO" was saved as Nb, so nobody would be kept from the nickel.
- **Should Enter settle a word that could be two elements?** It takes the highlighted suggestion, though NOTES.md says that such a word has to be corrected. "Ma" and Enter gave Mg, and that sample was booked into a tube that holds Mn. "sil" gives Si, and thorium's "Th" gives Tm.
- **Should the guess say when it has passed over part of a name?** "LiMn2O4 5%Al" suggests only Li and Mn, and "LiNiO2 2%W" only Li and Ni, so accepting it leaves out the dopant. It also adds carbon for "LiFePO4(800C)", and cobalt for "Co/Mn-free LiNiO2".
- **Should changes be refused while the server's clock is behind?** With the clock set back, Bo canceled a finished run, and its Na was gone from the tube for good.
- **Should names that look alike be refused?** Bo, a researcher, renamed himself to the manager's "Mia" with a Cyrillic "а". Other researchers can't tell the two apart.

## January 9, 2027, at cdc1470, a second look
I looked where the review above didn't, and found three more bugs. All are in what the page does before it sends a run or a report, and no proved rule failed. The code hasn't changed since that review, so its bugs stand too.

**What I tried.** In scenes: entering an element twice; leaving each of the planner's screens by a link, Back or a reload; unsaved notes through a move, a cancellation and someone else's sign-in; a removal that's confirmed after a run has come to need it; a report whose reply is lost across a restart; expired invitations, and ADMIN_EMAIL set to a member's address; old names of time zones, and a day with no midnight; dates at the calendar's ends; shorthand in about 25 names; and pictures at a phone's width. On the built server: a book written at df6439f, in the first saved layout, which kept its runs, report, replacement, notes and cancellation; and a journal cut to 4 KB, which it refused to open.

The cases below start on March 1, 2027, in UTC, with an empty tube, "Alumina 1". Runs take four hours.

### Bugs, worst first
1. **Entering an element that's already listed adds a different one.**
   - Input: on "Reserve", Ann names her sample "NMC811" and clicks "Add to what it leaves", which lists Li, Mn, Co and Ni. She types "Co" in "Leaves behind", presses Enter, and reserves March 2 at 09:00.
   - Right: the list stays as it is. "Co" is cobalt's symbol, and "an element is typed as its symbol" (NOTES.md). That's what happens if she presses Tab or clicks elsewhere.
   - Seen: Cu is added and saved. The tube then holds Cu, and Bo is refused March 4 for a run that can't tolerate it: "By then the tube holds Cu from Ann's “NMC811”". Once her run has begun, that can't be corrected. Likewise a second "S" adds Na, "P" adds K and "Ni" adds N. "Can't tolerate" does the same, and so does a report: "S", Enter, "S", Enter was saved as Na and S. Unlike "Ma" in the review above, these words can only mean one element.
2. **Looking at a ruled-out tube throws away the changes to a sample, with no warning.**
   - Input: a second tube, "Salty", holds Na. Ann opens "Change" on her run in Alumina 1 on March 2 at 09:00, and adds Na to "Can't tolerate". Salty now shows under "Ruled out", so she clicks its link, goes Back, and clicks "Save changes".
   - Right: Na is still listed, as it is after a look at the tubes from "Reserve", or else she's told that it's gone, as she is of a start that she had typed. NOTES.md only has a reload clear a sample.
   - Seen: Na is gone, there's no notice, and the form says "Free and safe". The save succeeds with nothing listed, and Bo can then book Na in Alumina 1 on March 1 at 20:00, ahead of her. A new name and new hours are lost in the same way, and "Run again" loses all three too.
3. **Shorthand isn't known in brackets, or before a number with a decimal point.**
   - Input: the sample names "Batch 4 (NMC811)", "Al-doped cathode (NMC622)", "C-coated cathode (NVP)" and "LMFP0.6".
   - Right: each suggests the elements in README.md's table, which says that "a number may follow". Brackets aren't among the things that it says hide a word, and "Batch 4 (LiCoO2)" does suggest Li and Co.
   - Seen: the first and the last suggest nothing, and the second only Al. The third suggests C, P and V, which looks whole but leaves out the sodium. A full stop does the same, as in "NVP.".

### For the owner to decide
- **Should a dismissal outlast the report that caused it?** Bo reports Pb, Ann dismisses the notice for her run, and Bo withdraws the report, so the mark goes. A week later Mia reports Pb for the same time. The run is marked again, but Ann, who last saw it cleared, gets no notice. That's as NOTES.md has it.
- **Should one distant booking hold a tube for a year?** Ann books an hour in February 2028 that can't tolerate Li. Until a manager cancels it or schedules a replacement before it, nobody can book lithium in that tube ahead of her, and no manager is told.
- **Should "My runs" search for elements as the history does?** There "Na" finds every run in "Alumina 1", by the letters in the tube's name, and not just the one that was exposed to Na. "sodium" finds none.
- **Should a long name wrap on a phone?** A run's page is wider than a 390-pixel screen if the name is a long formula with no spaces, as in "Li1.2Mn0.54Ni0.13Co0.13O2@Li1.3Al0.3Ti1.7(PO4)3_850C_12h_batch4". The other screens fit it.
