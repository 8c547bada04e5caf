# Notes

## Open questions
There are none.

## Rules that must always hold

### Residue
- A tube holds every element that a run has left in it, or that was reported in it, since it was last replaced. Planned runs and replacements count just as past ones do.
- Nobody gets a reservation in a tube that will by then hold something that their sample can't tolerate.
- Nobody gets a reservation whose residue would spoil a later one, even their own.
- A planned replacement can't be removed while another person's run depends on it. A run depends on a replacement if, without it, some residue that the run can't tolerate would reach it.
- A manager may remove a replacement that only their own runs need. Those runs are canceled in the same step, after they've been shown which.
- No run in the book is ever spoiled by another run in the book.
- A planned replacement counts as done once its time has come, and nobody confirms it. If it was skipped, someone has to report what the old tube still holds.
- A report is never refused for the runs that it puts at risk. They stay booked, and are marked "at risk" until they're moved, the tube is replaced first or the report is withdrawn.
- A report never leaves its tube's history. Once it's withdrawn it stays at the time that it was made, with its author, elements and remark, and is marked "Withdrawn" with who did that, when, and any reason.
- A withdrawn report adds nothing to the tube's contents on any date, and causes no refusal, warning or need for a replacement. Withdrawing it again changes nothing, and it can't be brought back.

### What a sample's name suggests
- However its amounts are written, in the ways that are listed below, a formula suggests every element in it and no other, less hydrogen, nitrogen, oxygen and the noble gases.
- Nothing is listed until the researcher accepts it, and a suggestion never changes the lists of a run that's already in the book.

### Time
- A tube does one thing at a time. Runs and replacements never overlap, though one may start just as another ends.
- The past isn't rewritten. Nothing is booked for a time that has passed, and a run or a replacement that has begun can't be changed or removed. A run that's under way can be ended early, which never loses its residue or its notes.
- The server's clock is trusted to say what has passed.
- No run is planned in a retired tube, or hotter than its tube can stand.
- Nobody can retire a tube that has a replacement still to come, and the manager is told to remove that first. One that has begun is no obstacle.

### Who may see and do what
- A visitor sees nothing. People join by invitation.
- A **researcher** sees every tube, run, replacement and report, and who made each. They reserve in their own name, and can change, cancel or end only their own runs. They can report contamination, and withdraw their own report.
- A run's private notes are read and written by its owner alone. Not even a manager sees them.
- A **manager** can also add, edit and retire tubes, schedule and remove replacements, withdraw any report, invite researchers and disable them. Only managers see email addresses.
- A manager can cancel someone else's planned run, as when its owner has left, but has to give a reason, which the owner is shown.
- A manager can end someone else's run that's under way, as when its tube cracks, but has to give a reason. The run stays its owner's, who is shown who ended it, when and why, until they dismiss that.
- A manager who withdraws someone else's report has to give a reason, which everyone can read in the history.
- An **admin** is a manager who also gives out roles.
- Nobody is given a name that someone else has, by renaming or by an invitation. Capitals and spaces at the ends make no difference, as with tubes' names.

## Other rules
- A run leaves its residue from the moment that it starts, whether or not anyone turned up.
- "Run again" starts from the hours that the run really took, rounded up, so they're fewer if it was ended early.
- A run may leave an element that it can't tolerate, as a doping study does. It doesn't spoil itself.
- A run's time includes heating and cooling, and is 1 to 336 whole hours. A replacement takes 1 to 72. Either has to start within 366 days.
- One person's bookings and reports aren't limited.
- A reload clears a half-entered sample.
- The elements are those of the first six periods, from hydrogen to radon.
- An element is typed as its symbol, or as three or more letters that begin no other's name. Any other word has to be corrected or removed before the run or the report can be saved.
- Times are shown and typed in the time zone of the person's device.
- Offers start on a quarter hour from 08:00 to 18:00, in the four weeks from the chosen day, and skip weekends unless asked. Any other time can be typed in.
- The offer that adds the fewest new elements to its tube is first, and the sooner one wins a tie.
- In a formula, x, y, z and δ are amounts, just as numbers are. So are their sums, differences and fractions, with a hyphen, a dash or a true minus. So is an n straight after a hydrate's dot, as in V2O5·nH2O. No other letter is, since it can end a symbol. Dy is dysprosium.
- P2, P3, O2 or O3 at the start of a word gives no element if a hyphen or a dash comes straight after it. But "P2-xS5" keeps its phosphorus, since a variable amount follows the dash.
- A word that's only a number followed by C, °C or K gives no element, even in brackets, and nor does "°C" by itself. But a number under 100 that's joined to a formula by a dash, a plus, a slash or a comma is an amount, as in "80Si-20C". So "LiNiO2-800C" suggests no carbon, and "LiNiO2-80C" does.
- The word or formula before "free" gives no element, whichever letters of "free" are capitals.
- A tube's contents on a date are those at the end of that day.
- A report counts from when it's made, so it puts a run that's under way at risk too. One that's made after a replacement has begun counts against the new tube.
- A tube's page names the runs that need a replacement until that replacement is over.
- In a search of a tube's history, an element's symbol or name finds the rows that left it, and those that have it as a whole word, whatever punctuation is around that. A withdrawn report is also found by "withdrawn", by whoever withdrew it and by the reason.
- To move a replacement that someone depends on, the manager schedules the new one first, and then removes the old.
- A run's notes go when its owner cancels it. If a manager cancels it, they go when the owner dismisses the notice. Either way, the owner is told so first.
- A retired tube keeps its history and can be brought back. Tubes are never deleted, and no two share a name.
- Someone who is disabled keeps their reservations, until a manager cancels them.
- People who are invited or disabled keep their names, and withdrawing an invitation frees its name. An address can be invited again under the name that it has.
- An admin who's added from the server's settings is never refused, and gets the first free name of "Admin", "Admin 2", "Admin 3" and so on.
- A book that was saved earlier works as it is. Two people who share a name there can keep it exactly as it's written, or take a free one. A replacement that's planned for a retired tube there still counts, unless a manager removes it before it begins.
