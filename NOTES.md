# Notes

## Rules that must always hold

### Residue
- A tube holds every element that a run has left in it, or that was reported in it, since it was last replaced. Planned runs and replacements count just as past ones do, and so does a replacement that's unconfirmed.
- Nobody gets a reservation in a tube that will by then hold something that their sample can't tolerate, or one whose residue would spoil a later run, even their own.
- A run depends on a replacement if, without it, some residue that the run can't tolerate would reach it. A planned replacement can't be removed while another person's run depends on it. If only the manager's own runs do, they're canceled in the same step, after the manager has been shown which.
- Only a report or a skip puts a run in harm's way, and neither is ever refused for that. No booking or move of a run, and no change or removal of a replacement, does so, even to the manager's own run or to one that's at risk already.

### Runs that meet harm
- A run meets harm if, at any time while it runs, its tube holds something that it can't tolerate, apart from its own residue. Every such run is marked, "at risk" until it's over and "exposed" from then on, and its owner is told. No other run is.
- A run that's at risk stays booked, and is at risk until it's moved, the tube is replaced first or the report is withdrawn.
- Everyone sees that a run was exposed and to what, on its page and in the history, and its owner sees that under "My runs" too. Its page names the reports and runs that the elements came from.
- An exposed run's owner has a notice until they dismiss it, which leaves the mark. A dismissal covers just the elements that the notice showed and that the run is still exposed to. The notice comes back only for other elements, and names only those.

### Reports
- A report counts from the time that its form shows, even if that's left alone, until the next replacement that isn't skipped. That time is up to 366 days before the report is made. If it was left alone and is ahead of the server's clock, the report counts from when it's sent. One that's dated just as a replacement starts counts against the new tube.
- A withdrawn report counts for nothing on any date, and causes no refusal, warning, mark, notice or need for a replacement. It can't be brought back, and withdrawing it again changes nothing. Like any report, it never leaves its tube's history, where it keeps its time, author, elements and remark, and is marked "Withdrawn" with who did that, when, and any reason.

### Changing a replacement
- Any manager can change a replacement's start, hours and note until it begins, within the limits of scheduling. Its new time may overlap its old time. It stays in its tube, and has the name of the manager who last changed it. Saving it as it was changes nothing.
- A change is saved whole or not at all. It never loses a replacement, leaves two in its place or brings back one that was removed, and it moves or cancels no run.
- A new value is refused for a field that another manager has changed to something else since the form was opened. Changes to different fields are both kept.

### Whether a replacement was made
- One that has begun is "Unconfirmed" until a manager marks it "Done", or "Skipped" with a reason. It can't be marked before it begins. Done can become Skipped, and repeating a mark changes nothing.
- A skip is final. The replacement then cleans nothing on any date, the rest of its time is free, and all but the history and the warnings are as if it had never been planned. It never leaves its tube's history, which shows each replacement's latest mark, who gave it, when, and any reason.
- Managers have one reminder for each tube whose latest begun replacement, not counting skipped ones, is unconfirmed.
- An unfinished run that isn't at risk, but would be if all of its tube's unconfirmed replacements were skipped, warns its owner to check that the tube was replaced. They see that on its page too, and "Reserve", "Change" and "Run again" say it in place of "Free and safe". It refuses nothing.

### What the forms save
- A run or a report is saved with just the elements that were typed or picked, or not at all.
- In a field for elements, Enter after a typed word gives just what leaving the field gives. A suggestion is only added by a click, or by the arrow keys and Enter.
- On "Reserve", "Change" and "Run again", Back finds the sample, hours, tube and start as they were left. What's kept belongs to that form and that run alone, and saving it never overwrites a change that was made elsewhere meanwhile.

### What a sample's name suggests
- However its amounts are written, in the ways that are listed below, a formula suggests every element in it and no other, less hydrogen, nitrogen, oxygen and the noble gases.
- Nothing is listed until the researcher accepts it, and a suggestion never changes the lists of a run that's already in the book.

### Time
- A tube does one thing at a time. Runs and replacements never overlap, though one may start just as another ends.
- The past, by the server's clock, isn't rewritten. Nothing is booked for a time that has passed, and a run or a replacement that has begun can't be changed or removed. A run that's under way can be ended early, which never loses its residue or its notes. Marking a replacement, and making or withdrawing a report, are the only ways to put the past right.
- No run is planned in a retired tube, or hotter than its tube can stand.
- Nobody can retire a tube that has a replacement which hasn't begun, and the manager is told to remove that first.

### Who may see and do what
- A visitor sees nothing. People join by invitation.
- A **researcher** sees every tube, run, replacement and report, and who made each. They reserve in their own name, and can change, cancel or end only their own runs. They can report contamination, and withdraw their own report.
- A run's private notes are read and written by its owner alone. Not even a manager sees them.
- A **manager** can also add, edit and retire tubes, schedule, change, remove and mark replacements, invite researchers and disable them. Only managers see email addresses.
- With a reason, a manager can cancel someone else's planned run, end one that's under way, or withdraw someone else's report. A run's owner is shown who canceled or ended it and why, until they dismiss that. An ended run stays theirs, and they're shown when it was ended.
- An **admin** is a manager who also gives out roles.
- Nobody is given a name that someone else has, by renaming or by an invitation. Capitals and spaces at the ends make no difference, as with tubes' names.

## Other rules

### Runs and offers
- A run leaves its residue from the moment that it starts, whether or not anyone turned up.
- A run's time includes heating and cooling, and is 1 to 336 whole hours. A replacement takes 1 to 72. Either has to start within 366 days.
- "Run again" starts from the hours that the run really took, rounded up, so they're fewer if it was ended early.
- A half-entered run is cleared by a reload, by saving it, or by "Leave it as it is". A link to "Change" or "Run again" starts afresh from the saved run, and a link to "Reserve" keeps its sample.
- Offers start on a quarter hour from 08:00 to 18:00, in the four weeks from the chosen day, and skip weekends unless asked. Any other time can be typed in.
- A run's notes go when its owner cancels it. If a manager cancels it, they go when the owner dismisses the notice. Either way, the owner is told so first.
- Times are shown and typed in the time zone of the person's device.

### Elements and formulas
- The elements are those of the first six periods, from hydrogen to radon.
- In a formula, x, y, z and δ are amounts, just as numbers are. So are their sums, differences and fractions, with a hyphen, a dash or a true minus. So is an n straight after a hydrate's dot, as in V2O5·nH2O. No other letter is, since it can end a symbol. Dy is dysprosium.
- P2, P3, O2 or O3 at the start of a word gives no element if a hyphen or a dash comes straight after it. But "P2-xS5" keeps its phosphorus, since a variable amount follows the dash.
- A word that's only a number followed by C, °C or K gives no element, even in brackets, and nor does "°C" by itself. But a number under 100 that's joined to a formula by a dash, a plus, a slash or a comma is an amount, as in "80Si-20C". So "LiNiO2-800C" suggests no carbon, and "LiNiO2-80C" does.
- The word or formula before "free" gives no element, whichever letters of "free" are capitals.

### Reports and warnings
- A report's time that's changed and then put back counts as left alone.
- A report that's dated while a run is under way counts against that run. One that's dated just as the run ends doesn't.
- "Report what it left" dates the report at the run's start. So it marks that run too, if the run can't tolerate what's reported.
- "Where it came from" and a run's page give a report the time that it counts from. The history keeps it at the time that it was made, and gives "There since" only if that's a different minute.
- A warning names each skipped replacement that would have taken away something that harms the run.
- Managers hear of everyone's runs that are at risk. Only its owner is told that a run was exposed, or to check its tube.

### Tubes and replacements
- A tube's contents on a date are those at the end of that day.
- A tube's page names the runs that need a replacement until that replacement is over. It's in the history as soon as it has begun, and is marked from there.
- A change to a replacement that's refused for the runs that it would harm names them. Its form goes on showing what it opened with, so a manager who's refused for another's change has to open it again.
- A removal is stopped if another manager has just moved the replacement, and can then be tried again.
- A retired tube keeps its history and can be brought back. Tubes are never deleted, and no two share a name.

### Searches
- In a tube's history, an element's symbol or name finds the rows that left it or were exposed to it, and those that have it as a word. Words are split only at spaces, and punctuation at their ends is ignored, so "Pb" finds "(Pb)," but not "Pb-lined".
- A row there is also found by its mark, such as "exposed", "skipped" or "withdrawn", by whoever gave that mark and by their reason. Dates aren't searched.
- Under "My runs", a search of the finished runs finds an exposed one by "exposed", or by the symbols in its mark.

### People
- Someone who is disabled keeps their reservations, until a manager cancels them.
- People who are invited or disabled keep their names, and withdrawing an invitation frees its name. An address can be invited again under the name that it has.
- An admin who's added from the server's settings is never refused, and gets the first free name of "Admin", "Admin 2", "Admin 3" and so on.

### A book from an earlier version
- A finished run there that a report reached is exposed.
- Two people who share a name there can keep it exactly as it's written, or take a free one.
- A manager can change a replacement that's planned for a retired tube there, until it begins.
