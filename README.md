# What the Furnace Held

A battery lab's furnace book. It remembers which elements each tube has seen since it was last replaced, and keeps sensitive samples away from them.

- **Researchers** say what a sample leaves behind and what it can't tolerate, and are offered suitable times, with the tubes that already carry the same elements first. A run is refused if earlier residue would spoil it, or if it would spoil a later one.
- **The lab manager** adds tubes and schedules their replacements. They can change one until it begins, unless that would let residue reach a run, and can't remove one that someone else's run depends on. They mark each one that has begun as done or skipped, and a skipped one cleans nothing. With a reason, they can cancel or end anyone's run.
- **Everyone** sees the week's schedule, and what each tube holds on any date and why. Anyone can report a spill, and date it back by up to a year. A run that a report or a skip harms is marked "at risk", or "exposed" once it's over, and its owner is told in the app. No mail is sent about runs.

NOTES.md has the rules in full. Two limits are worth knowing: an unconfirmed replacement still counts as made, though those who need it are told to check, and one person's bookings and reports aren't limited.

## Typing an element
Type its symbol, or three or more letters of its name. A word that isn't one element stays in the field's list, marked, until it's corrected or removed. So does a formula, such as "NiO", "TiN" or "HF". **Only its capitals show that a word is a formula,** so "nio" still means niobium, and "NI" is refused, since it spells nitrogen and iodine.

## The guess from a sample's name
A formula in a sample's name suggests what it leaves behind, less hydrogen, nitrogen, oxygen and the noble gases. Its amounts may be variable, as in LiNi1-xCoxO2. A structure ("P2-"), a temperature ("800C") and what the sample is free of ("Co-free") are passed over.

**It's only a guess, which the researcher has to check,** since some names can't be settled:
- Any other word that spells a formula is read as one. "NFPP" suggests F and P, and misses its sodium and iron. "batch B" suggests boron, "Bay 3" barium, "800 C" carbon and "P2/O3" phosphorus.
- A word that's neither a formula nor in the table below suggests nothing, as with "YSZ" or "cobalt oxide". Nor does one that comes before "free", even in "LiCoO2 free-standing".
- A word is also passed over if it has an underscore or braces, as in "LiFePO4_800C", or a letter for an amount that the book doesn't know. So "Li1+aMn2-aO4" misses its manganese.

The book knows this shorthand. A number may follow, as in NMC811.

| Shorthand | Suggests |
|-|-|
| NMC, NCM | Li, Mn, Co, Ni |
| NCA | Li, Al, Co, Ni |
| LCO | Li, Co |
| LNO | Li, Ni |
| LMO | Li, Mn |
| LNMO | Li, Mn, Ni |
| LFP | Li, P, Fe |
| LMFP | Li, P, Mn, Fe |
| LTO | Li, Ti |
| LLZO | Li, Zr, La |
| LATP | Li, Al, P, Ti |
| NVP | Na, P, V |

## Starting it
It's written in Stet, and its tests and `stet run --watch` need Node 22.15 or later.

    ADMIN_EMAIL=you@example.com ADMIN_PASSWORD=a-long-password stet run --watch

Open http://127.0.0.1:8081 and sign in. Add tubes under Tubes, and invite the lab under People. Until mail is set up, each invitation's link is printed in the terminal. The server also starts with no settings, but nobody can sign in until it has been given an admin. Admins give out roles, and can demote or disable each other.

A name that someone else has is refused, whatever its capitals or the spaces at its ends. **Names that only look alike aren't caught,** such as "Bo" with a Cyrillic "о" or an invisible character, or "Ann Lee" with two spaces. A manager can tell them apart by their addresses under People.

    stet test --scripts    # runs the tests, and the built server with a full year of bookings
    stet prove             # proves the claims
    stet accept            # records the stored types, after they change

## What's proved
These limits apply to every rule below.
- The proofs cover the server, from the request that it gets to its reply. **The page isn't proved.** So nothing here says that it sends the elements, dates and times that you see in a form, or that it shows all that comes back.
- The proofs go by what the book says. A run leaves just the elements that it lists, and a replacement counts as made unless it's marked as skipped.
- "The past", "begun" and "over" go by the server's clock, which mustn't be set back.
- The proofs suppose that the book started out empty and that only this version has changed it. They take Stet's store and sign-in on trust, and say nothing of a request that crashes.

**Keeping samples safe.**
- No run is spoiled by another run, unless a replacement between them was skipped.
- No run is booked or moved into contamination that has been reported.
- Only a skip or a new report puts a run in harm's way. Booking or moving a run never does, and nor does changing or removing a replacement, even for a run that's at risk already.
- A planned replacement is never removed while another person's run depends on it.
- No two runs or replacements overlap in a tube, apart from skipped replacements.
- Until a run is over, its tube is in service and can take the heat. A tube that has a replacement still to come can't be retired.

**Keeping the past.**
- Nothing is booked in the past.
- A run that has begun can only be ended early, which keeps its owner, its residue and its notes.
- A replacement can be changed or removed only before it begins, and marked done or skipped only after that. The mark is saved with who gave it and when. A skip has a reason too, is kept for good and can't be undone.
- A report is saved with the time that it was made, and counts from then or from up to 366 days before. It's never edited or lost. A withdrawn one is kept for good, with who withdrew it and when, and with a reason unless that was its author.

**Who may change what.**
- Nobody reserves or reports from someone else's account.
- Only its owner changes a run. A manager may cancel it or end it early, which saves a notice with their name and a reason.
- Only a run's owner dismisses the notice that it was ended or exposed.
- Only its author or a manager withdraws a report.
- Only managers add, change or retire tubes, and schedule, change, remove or mark replacements. A replacement stays in its tube, and has the name of the manager who last changed it.
- Nobody is given a name that someone else has, though one that only looks the same is allowed.

**What's accepted.**
- A new reservation is accepted exactly when its tube and time are allowed, it overlaps nothing, nothing would spoil it and it would spoil no later run. It's saved as it was asked for. The check of a typed-in time goes by the same rule.
- A change to a replacement that nobody else has changed meanwhile is accepted exactly when the replacement is still planned and hasn't begun, its time is allowed and free, and no more residue would reach any run.
- A change to a replacement is saved as it was typed, or not at all. It leaves that one replacement in its place, and nothing else in the book changes. Saving the form as it was changes nothing.
- If two managers change one replacement, a field that the second left alone keeps the first one's value. The second can't overwrite a field that's now different from when they opened the form.
- A manager's skip is accepted exactly when the replacement has begun and there's a reason, or it's a repeat. It moves and cancels no run.
- A report that's accepted is saved in its tube with the elements that were sent, and counts from the time that was sent. If it has none, or one that was left alone and is ahead of the server's clock, it counts from when it's made. **That it's accepted is only tested.**
- For other requests, such as a move of a run, a new replacement or a dismissal, the rules above limit what can be saved. **That they're accepted, and saved as they were asked for, is only tested.**

**What you're told.**
- A tube's contents are exactly the elements that were left or reported since its last replacement, not counting a withdrawn report. That goes for any date, for the week's chart and for the start of a run.
- Every offered time can be reserved as the book then stands, and what its tube "already carries" and what "you add" are true.
- The offers that add the fewest new elements to their tube come first, and the sooner one wins a tie. **That the search finds every offer, and so the best one, is only tested.**
- A time that can be reserved is called "Free and safe" exactly when the run would also be safe with all of its tube's unconfirmed replacements skipped. Otherwise you're told to check the tube. The warnings to check a tube, and the one on a run's page, go by the same rule for each unfinished run that isn't at risk. Only its owner gets them.
- A run's page is given exactly the elements that the run can't tolerate and that a report or another run puts in its tube before it ends. The marks in the history and under "My runs" are only tested.
- The "at risk" warnings name exactly the unfinished runs that have such an element: a researcher's own, or everyone's for a manager.
- The notices of exposure name exactly such elements for a person's own finished runs, less those that they've dismissed.
- What a private note says makes no difference to any reply or refusal that someone else gets. That doesn't cover how long a reply takes, or whether a note exists.

## What's checked as each change is saved
These are tested too, but not proved. Only its owner writes or removes a note, no note is removed while its run is in the book, only a run's owner dismisses its cancellation, and only a manager sets someone else's name.

## What's only tested
- **Finding the offers.** On generated books, they're compared with what trying every quarter hour in every tube gives.
- **That other valid requests are accepted,** such as a move, a cancellation, ending a run, withdrawing a report, retiring a tube, dating a report back, or scheduling, removing and confirming a replacement. Generated steps are taken on both the real server and a plain model. That also compares each tube's count of runs, where its elements came from, its agenda, the reports in its history, who needs each replacement and which one each run's page names.
- **The reminders, and which runs, reports and skips are named as the cause of harm.** These are compared with the same model, as are the marks in the history.
- **That two managers can change different fields of a replacement, and that a removal is stopped if it has just been moved.** These have a few examples each.
- **That an earlier book opens with the same contents.** src/older_book/ has one that the version before marks wrote.
- **That a free name is accepted, and that an older book's shared names and retired tubes go on working.** These have a few examples each.
- **Who may read what,** apart from notes. Each route that isn't open to the whole lab is tried as another user, in each role and as someone who has left. A search also sends generated requests to look for a 500.
- **The rest of each reply, and everything on the page,** such as which tubes are listed, the history, the notices, which name an admin gets and the wording of a refusal. Scenes drive the real page and server, with stale screens, simultaneous calls, lost replies, time zones and restarts.
- **That the elements which you type are the ones that are sent.** Each field is given drawn elements, spelled well and badly, and has to save them all or nothing. Drawn words also have to give the same list with Enter as by leaving the field. Every way to capitalize a symbol or the start of a name is tried, to see that just the formulas are refused.
- **That a report is sent with the time that its form shows,** for drawn times of opening and sending it, and when the history gives "There since".
- **That Back finds a run's form as it was left.** Drawn walks go among the forms of two runs, by links and by Back, while the runs are also changed elsewhere.
- **Speed.** With a year of bookings, the built server has to answer the schedule's, the tubes', the runs' and the offers' queries, and move a replacement, within two seconds. A tube's history isn't timed, and nor is a book with years of finished runs.
- **The guess from a sample's name.** Tests write out random formulas, with every kind of amount and with structures, temperatures and "free" around them, and expect exactly their elements back.

## Finding your way
Start at src/timeline.stet, which has the rules about residue as plain functions. src/state.stet is what's saved, src/rules.stet what every change must obey, and src/access.stet who may do what. Each file that ends in _meaning says what its module's claims mean, and src/plain_book.tests is the tests' model. The page starts in site/src/app.stet, and share/ has the elements. src/busy_lab.tests sets up a realistic lab for screenshots.

The page uses Stet's look, data tables, MultiSelect, dialogs, menus, toasts and tooltips. These parts were left:
- extra/data_table, for the week's chart and the periodic table, which place things by time and by chemistry and have no rows to sort.
- extra/sortable, since runs are moved to a time that has to be checked, and not put in order.
- extra/zoomable, since a week fits the screen, and on a phone it scrolls with the tubes' names held still.
- range_slider, since the date slider has one thumb.

## Putting it online
Stet's pages are experimental.

**Keep the server's clock right,** as with NTP, since the book trusts it to say what has happened. If it's set back, a run that has begun can be canceled, which forgets its residue, and a report doesn't count until the clock reaches it again. If it's ahead, a replacement counts as made before anyone has made it. Either can put a sample into a tube that spoils it.

A book from an earlier version opens as it is. Its replacements that have begun are unconfirmed, so mark the latest one of each tube, which ends the warnings to check it. Look through its retired tubes, and remove any replacement that's planned for one, or it will count as made until it's skipped. Back the book up first, since the earlier version may refuse it once anyone has used something that's new, as by marking a replacement.

For a hosting service, run `stet release --verify --target x86_64-linux-gnu` and then `stet deploy docker`, which adds a Dockerfile and out/backup. Ship everything in out/, and give it these settings. `stet doc DEPLOY BACKUPS` has the rest.
- HOST=0.0.0.0 serves other machines, and PORT is 8080 by default. HOSTS lists the names that people call it by, separated by commas, such as notes.example.com or a router's nas.lan or nas.fritz.box. The server refuses any other, apart from an address or a local name such as localhost.
- STET_BEHIND_PROXY=https says that a proxy in front of it handles TLS. With no proxy, as on a local network, set it to `none`. Passwords and cookies then travel unencrypted.
- DATA is the folder that it saves in, which has to be on a disk that lasts. After the first start, set DATA_THERE=1, so that it won't start empty if that disk is missing. Back it up with `out/backup --from FOLDER --to NEW_FOLDER`, and never with cp.
- ADMIN_EMAIL and ADMIN_PASSWORD add an admin. Use an address that's yours, since its mail can reset the password. If no admin can sign in, a new address adds another.
- SMTP is the mail relay's HOST:PORT, and SMTP_LOGIN is user:password@HOST if it needs a login. MAIL_FROM is the sender's address, and SITE_URL is where a mail's links lead.
