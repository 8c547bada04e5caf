# Notes

## Open questions
There are none.

## Rules that must always hold

### Residue
- A tube holds every element that a run has left in it, or that was reported in it, since it was last replaced. Planned runs and replacements count just as past ones do, and so does a replacement that's unconfirmed.
- Nobody gets a reservation in a tube that will by then hold something that their sample can't tolerate.
- Nobody gets a reservation whose residue would spoil a later one, even their own.
- A planned replacement can't be removed while another person's run depends on it. A run depends on a replacement if, without it, some residue that the run can't tolerate would reach it.
- A manager may remove a replacement that only their own runs need. Those runs are canceled in the same step, after they've been shown which.
- No booking or move of a run, and no change or removal of a replacement, puts a run in harm's way, even one that's at risk already. Skipping a replacement is the only way that one run can come to spoil another.
- A run meets harm if, at any time while it runs, its tube holds something that it can't tolerate, apart from its own residue. Every such run is marked, "at risk" until it's over and "exposed" from then on, and its owner is told. No other run is.
- Neither a report nor a skip is ever refused for the runs that it harms. Unfinished ones stay booked, and are at risk until they're moved, the tube is replaced first or the report is withdrawn.
- Everyone sees that a run was exposed and to what, on its page and in the history, and its owner sees that under "My runs" too. Its page names the reports and runs that the elements came from.
- An exposed run's owner has a notice until they dismiss it, which leaves the mark. It comes back only for an element that they haven't dismissed for that run.
- A report counts from the time that it gives until the next replacement that isn't skipped. That time is the one that its form shows, even if it's left alone, and is up to 366 days before the report is made. If it was left alone and is ahead of the server's clock, the report counts from when it's sent. One that's dated just as a replacement starts counts against the new tube.
- A report never leaves its tube's history. Once it's withdrawn it stays at the time that it was made, with its author, elements and remark, and is marked "Withdrawn" with who did that, when, and any reason.
- A withdrawn report adds nothing to the tube's contents on any date, and causes no refusal, warning, mark, notice or need for a replacement. Withdrawing it again changes nothing, and it can't be brought back.

### Changing a replacement
- Only a manager changes a replacement, and only before it begins. Any manager can change its start, hours and note, within the limits of scheduling.
- A change is saved whole or not at all. It never loses a replacement or leaves two in its place, and it never brings back one that was removed.
- It stays in its tube, and has the name of the manager who last changed it. Saving it as it was changes nothing.
- Its new time may overlap its old time, but not a run or another replacement. No run is moved or canceled.
- A change that would let residue reach a run is refused, even if the run is the manager's own.
- A new value is refused for a field that another manager has changed to something else since the form was opened.

### Whether a replacement was made
- One that has begun is "Unconfirmed" until a manager marks it "Done", or "Skipped" with a reason. Nobody else can mark one, and nor can a manager before it begins.
- Done can become Skipped, and Skipped is final. Repeating a mark changes nothing.
- A skipped replacement cleans nothing on any date, and the rest of its time is free. All but the history and the warnings are as if it had never been planned.
- A skipped replacement never leaves its tube's history, which shows each replacement's mark, who gave it, when, and any reason.
- Managers have one reminder for each tube whose latest begun replacement, not counting skipped ones, is unconfirmed.
- An unfinished run that isn't at risk, but would be if all of its tube's unconfirmed replacements were skipped, warns its owner to check that the tube was replaced. They see that on its page too, for as long as it holds.
- Nobody is told "Free and safe" for a run that would get that warning. "Reserve", "Change" and "Run again" give the warning in its place. It refuses nothing, and makes no difference to the offers or their order.

### What the forms save
- A run or a report is saved with just the elements that were typed or picked, or not at all.
- In a field for elements, Enter after a typed word gives just what leaving the field gives. A suggestion is only added by a click, or by the arrow keys and Enter.
- On "Reserve", "Change" and "Run again", Back finds the sample, hours, tube and start as they were left. What's kept belongs to that form and that run alone, and saving it never overwrites a change that was made elsewhere meanwhile.

### What a sample's name suggests
- However its amounts are written, in the ways that are listed below, a formula suggests every element in it and no other, less hydrogen, nitrogen, oxygen and the noble gases.
- Nothing is listed until the researcher accepts it, and a suggestion never changes the lists of a run that's already in the book.

### Time
- A tube does one thing at a time. Runs and replacements never overlap, though one may start just as another ends.
- The past isn't rewritten. Nothing is booked for a time that has passed, and a run or a replacement that has begun can't be changed or removed. A run that's under way can be ended early, which never loses its residue or its notes. Marking a replacement, and making or withdrawing a report, are the only ways to put the past right.
- The server's clock is trusted to say what has passed.
- No run is planned in a retired tube, or hotter than its tube can stand.
- Nobody can retire a tube that has a replacement still to come, and the manager is told to remove that first. One that has begun is no obstacle.

### Who may see and do what
- A visitor sees nothing. People join by invitation.
- A **researcher** sees every tube, run, replacement and report, and who made each. They reserve in their own name, and can change, cancel or end only their own runs. They can report contamination, and withdraw their own report.
- A run's private notes are read and written by its owner alone. Not even a manager sees them.
- A **manager** can also add, edit and retire tubes, schedule, change, remove and mark replacements, withdraw any report, invite researchers and disable them. Only managers see email addresses.
- A manager can cancel someone else's planned run, as when its owner has left, but has to give a reason, which the owner is shown.
- A manager can end someone else's run that's under way, as when its tube cracks, but has to give a reason. The run stays its owner's, who is shown who ended it, when and why, until they dismiss that.
- A manager who withdraws someone else's report has to give a reason, which everyone can read in the history.
- An **admin** is a manager who also gives out roles.
- Nobody is given a name that someone else has, by renaming or by an invitation. Capitals and spaces at the ends make no difference, as with tubes' names.

## Other rules
- A run leaves its residue from the moment that it starts, whether or not anyone turned up.
- "Run again" starts from the hours that the run really took, rounded up, so they're fewer if it was ended early.
- A run may leave an element that it can't tolerate, as a doping study does. It doesn't spoil itself.
- A run's time includes heating and cooling, and is 1 to 336 whole hours. A replacement takes 1 to 72. Either has to start within 366 days.
- One person's bookings and reports aren't limited.
- A reload clears a half-entered sample. So does saving it, or "Leave it as it is".
- A link to "Change" or "Run again" starts afresh from the saved run, and drops what was kept for that form. A link to "Reserve" keeps its sample.
- The elements are those of the first six periods, from hydrogen to radon.
- An element is typed as its symbol, or as three or more letters that begin no other's name. But a word whose capitals split all of it into two or more of the book's symbols is a formula, and no element. Any word that isn't an element has to be corrected or removed before the run or the report can be saved.
- Times are shown and typed in the time zone of the person's device.
- Offers start on a quarter hour from 08:00 to 18:00, in the four weeks from the chosen day, and skip weekends unless asked. Any other time can be typed in.
- The offer that adds the fewest new elements to its tube is first, and the sooner one wins a tie.
- In a formula, x, y, z and δ are amounts, just as numbers are. So are their sums, differences and fractions, with a hyphen, a dash or a true minus. So is an n straight after a hydrate's dot, as in V2O5·nH2O. No other letter is, since it can end a symbol. Dy is dysprosium.
- P2, P3, O2 or O3 at the start of a word gives no element if a hyphen or a dash comes straight after it. But "P2-xS5" keeps its phosphorus, since a variable amount follows the dash.
- A word that's only a number followed by C, °C or K gives no element, even in brackets, and nor does "°C" by itself. But a number under 100 that's joined to a formula by a dash, a plus, a slash or a comma is an amount, as in "80Si-20C". So "LiNiO2-800C" suggests no carbon, and "LiNiO2-80C" does.
- The word or formula before "free" gives no element, whichever letters of "free" are capitals.
- A tube's contents on a date are those at the end of that day.
- A report's time that's changed and then put back counts as left alone.
- A report that's dated while a run is under way counts against that run. One that's dated just as the run ends doesn't.
- "Report what it left" makes an ordinary report, dated at the run's start. So it marks that run too, if the run can't tolerate what's reported.
- "Where it came from" and a run's page give a report the time that it counts from. The history keeps it at the time that it was made, and gives "There since" only if that's a different minute.
- A replacement is in the history as soon as it has begun, and is marked from there. One that was Done and then Skipped shows only the skip.
- A retired tube's replacements can be marked, and have a reminder, like any others.
- A warning names each skipped replacement that would have taken away something that harms the run.
- Managers hear of everyone's runs that are at risk. Only its owner is told that a run was exposed, or to check its tube.
- Dismissing a notice of exposure covers just the elements that it showed and that the run is still exposed to. A notice that comes back names only the others.
- A tube's page names the runs that need a replacement until that replacement is over.
- In a search of a tube's history, an element's symbol or name finds the rows that left it or were exposed to it, and those that have it as a whole word, whatever punctuation is around that. A withdrawn report is also found by "withdrawn", by whoever withdrew it and by the reason. A replacement is found by its mark, by whoever gave that and by the reason, and an exposed run by "exposed". Dates aren't searched.
- Under "My runs", a search of the finished runs finds an exposed one by "exposed", or by the symbols in its mark.
- A change to a replacement that's refused for the runs that it would harm names them.
- A removal is stopped if another manager has just moved the replacement, and can then be tried again.
- If two managers change different fields of a replacement, both changes are kept. The form goes on showing what it opened with, so one who's refused has to open it again.
- A run's notes go when its owner cancels it. If a manager cancels it, they go when the owner dismisses the notice. Either way, the owner is told so first.
- A retired tube keeps its history and can be brought back. Tubes are never deleted, and no two share a name.
- Someone who is disabled keeps their reservations, until a manager cancels them.
- People who are invited or disabled keep their names, and withdrawing an invitation frees its name. An address can be invited again under the name that it has.
- An admin who's added from the server's settings is never refused, and gets the first free name of "Admin", "Admin 2", "Admin 3" and so on.
- A book that was saved earlier works as it is. Its replacements that have begun are unconfirmed, and a finished run there that a report reached is exposed. Two people who share a name there can keep it exactly as it's written, or take a free one. A replacement that's planned for a retired tube there still counts, and a manager can change or remove it before it begins.
