# Reviews

## January 9, 2027, at e15116c
I found three bugs, all in parts that aren't proved. I found none in changing a replacement, and no proved rule failed.

**What I tried.** In scenes: the "Change" form with a second manager, a reload, a slow network, odd notes and a change of the clocks; notes, runs and tubes edited in two tabs; a double click; odd numbers, dates, elements and searches; invitations over other people's addresses; about 90 sample names; and a history of 3,000 finished runs. On the built server: a stranger, 16 moves and bookings at once, a kill and a restart, and 3,600 planned runs in one tube, where each query that I timed took under 0.1 s.

The cases below start on March 1, 2027, in UTC, with one empty tube. Runs take four hours.

### Bugs, worst first
1. **A report can be saved with a later time than its form shows, and then warns about the wrong run.**
   - Input: Ann has "First" at 10:00 and "Second" at 17:00, and neither can tolerate Pb. The tube is replaced at 14:00. At 13:58 Bo clicks "Report contamination" and enters Pb. At 14:01 he clicks "Report", with "There since" still showing 13:58.
   - Right: the report counts from 13:58, since "a report counts from the time that it gives" (NOTES.md). "First" is exposed, Ann is told, and the new tube is clean. That's what happens if Bo types the same 13:58 over the field.
   - Seen: it counts from 14:01, and Bo isn't told. "First" has no mark and no notice, the new tube holds Pb, and Ann is told that "Second" is at risk. A scene in src/reports.tests expects the time of sending, but doesn't look at what the form shows.
2. **The history's search misses an element that's next to a hyphen or a slash.**
   - Input: two replacements that have begun have the notes "Old tube was Pb-contaminated" and "Old tube had Na/K on it". Search the tube's history for "Pb", "Na" or "K".
   - Right: each finds its row. NOTES.md says that a symbol or a name finds the rows that have it as a whole word, "whatever punctuation is around that".
   - Seen: neither row is found, though "contaminated" finds the first. Likewise "lead" misses a report's "lead-lined box", and "Al" misses a run named "Al-doped NMC622" that doesn't list Al.
3. **A search for times over a year ahead says that an empty tube is full.**
   - Input: on "Reserve", enter 900 °C and 12 hours, and set "From" to March 6, 2028.
   - Right: it says that the book only runs a year ahead, as a start that's too far off is told.
   - Seen: the tube is ruled out with "It has no gap that's long enough on those days", and the advice is to try a later day or ask for a replacement. Neither can help.

### For the owner to decide
Each of these may be deliberate, and could hurt someone.
- **Should booking warn of an unconfirmed replacement?** Bo's run leaves Na, and the replacement on March 2 is unconfirmed. On March 3, Ann books a run that can't tolerate Na, to start in 15 minutes. She's told "Free and safe", and lands on a page that says "the tube is clean". "Check that the tube was replaced" is only on the schedule and under "My runs".
- **Should a formula be refused where an element is asked for?** "NiO" is taken for niobium, "TiN" for tin and "CoP" for copper, since each begins that name. A report of "NiO" was saved as Nb, so nobody would be kept from the nickel.
- **Should Enter settle a word that could be two elements?** It takes the highlighted suggestion, though NOTES.md says that such a word has to be corrected. "Ma" and Enter gave Mg, and that sample was booked into a tube that holds Mn. "sil" gives Si, and thorium's "Th" gives Tm.
- **Should the guess say when it has passed over part of a name?** "LiMn2O4 5%Al" suggests only Li and Mn, and "LiNiO2 2%W" only Li and Ni, so accepting it leaves out the dopant. It also adds carbon for "LiFePO4(800C)", and cobalt for "Co/Mn-free LiNiO2".
- **Should changes be refused while the server's clock is behind?** With the clock set back, Bo canceled a finished run, and its Na was gone from the tube for good.
- **Should names that look alike be refused?** Bo, a researcher, renamed himself to the manager's "Mia" with a Cyrillic "а". Other researchers can't tell the two apart.
