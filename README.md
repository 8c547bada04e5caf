# What the Furnace Held

This is a battery lab's furnace book. Traces of one powder can spoil the next one that's baked in the same tube, so the book remembers which elements each tube has seen since it was last replaced, and keeps sensitive samples away from them.

Researchers say what a sample leaves behind and what it can't tolerate, and are offered suitable times, with the tubes that already carry the same elements first. A run is refused if earlier residue would spoil it, or if it would spoil a later one. The lab manager adds tubes, schedules their replacements and marks each as done or skipped. Anyone can report a spill, and see what a tube holds on any date. If a spill or a skipped replacement harms a run, its owner is told in the app. NOTES.md has the rules in full.

## Try it
The book is written in Stet, and its tests and `stet run --watch` need Node 22.15 or later. Start it from this folder:

    ADMIN_EMAIL=you@example.com ADMIN_PASSWORD=a-long-password stet run --watch

1. **Sign in** at http://127.0.0.1:8081 with that address and password.
2. **Add a tube.** Under "Tubes", click "Add a tube". Name it `Alumina 1`, say that it can stand `1200` °C, and click "Add".
3. **Reserve a run.** Under "Reserve", name the sample `NaCrO2` and click "Add to what it leaves", which lists Na and Cr. Enter `900` °C and `4` hours, choose the tube, set "Start" to tomorrow at 09:00, and click "Reserve this time".
4. **See a second run refused.** Under "Reserve", name the sample `LiCoO2` and click "Add to what it leaves". Type `Na` in "Can't tolerate" and press Enter. Fill in the rest as before, but for tomorrow at 17:00. The form says:

   > By then the tube holds Na from Admin's “NaCrO2”, which your sample can't tolerate.

5. **Schedule a replacement.** Under "Tubes", open "Alumina 1" and click "Schedule a replacement". Set "Start" to tomorrow at 14:00, and click "Schedule".
6. **Reserve the second run.** Click "Reserve this tube", which still has your sample, and set "Start" to tomorrow at 17:00. The form now says "Free and safe", so click "Reserve this time". The run's page names the replacement that it depends on.

Invite the rest of the lab under "People". Until mail is set up, each invitation's link is printed in the terminal. Admins give out roles, and can demote or disable each other.

## Listing a sample's elements
Type an element's symbol, or three or more letters that begin no other's name. Any other word has to be corrected or removed before you can save, and so does a formula such as "NiO", "TiN" or "HF". Only its capitals show that a word is a formula, so "nio" still means niobium, and "NI" is refused, since it spells nitrogen and iodine.

A formula in a sample's name suggests what it leaves behind, less hydrogen, nitrogen, oxygen and the noble gases. Its amounts may be variable, as in LiNi1-xCoxO2. A structure ("P2-"), a temperature ("800C") and what the sample is free of ("Co-free") are passed over. The book also knows this shorthand, which a number may follow, as in NMC811.

| Shorthand | Suggests |
|-|-|
| NMC, NCM | Li, Mn, Co, Ni |
| NCA | Li, Al, Co, Ni |
| LCO | Li, Co |
| LNO | Li, Ni |
| LMO | Li, Mn |
| LNMO | Li, Mn, Ni |
| LFP | Li, P, Fe |
| LMFP | Li, P, Mn, Fe |
| LTO | Li, Ti |
| LLZO | Li, Zr, La |
| LATP | Li, Al, P, Ti |
| NVP | Na, P, V |

**The suggestion is only a guess, which you have to check.**
- Any other word that spells a formula is read as one. "NFPP" suggests F and P, and misses its sodium and iron. "batch B" suggests boron, "Bay 3" barium, "800 C" carbon and "P2/O3" phosphorus.
- A word that's neither a formula nor shorthand suggests nothing, as with "YSZ" or "cobalt oxide". Nor does one that comes before "free", even in "LiCoO2 free-standing".
- A word is passed over if it has an underscore or braces, as in "LiFePO4_800C", or a letter for an amount that the book doesn't know. So "Li1+aMn2-aO4" misses its manganese.
- The guess misses shorthand in brackets, before a full stop or before a decimal, and misses "5%Al". It adds carbon for "LiFePO4(800C)" and cobalt for "Co/Mn-free".

## Other limits
- A replacement that's unconfirmed still counts as made, though those who need it are told to check the tube.
- No mail is sent about runs.
- One person's bookings and reports aren't limited.
- One distant booking can keep an element out of a tube for a year.
- A search for times over a year ahead says that a tube has no gap.
- The history's search misses an element beside a hyphen or a slash, and "My runs" searches by letters, so "Na" there finds "Alumina 1".
- A dismissal outlasts the report that caused it, so a later report of the same element brings no new notice for that run.
- A long name with no spaces overflows a run's page on a phone.
- Names that only look alike aren't caught, such as "Bo" with a Cyrillic "о" or an invisible character, or "Ann Lee" with two spaces. A manager can tell them apart by their addresses under "People".

## What's proved
These rules are proved for the server, from the request that it gets to its reply.
- **Samples are kept safe.** No run is spoiled by another unless a replacement between them was skipped, and only a skip or a new report puts a run in harm's way. A replacement is never removed while another person's run depends on it.
- **The schedule is possible.** Runs and replacements that weren't skipped never overlap in a tube, and an unfinished run's tube is in service and can take the heat.
- **The past is kept.** Nothing is booked in the past. Once a run has begun it can only be ended early, and once a replacement has begun it can only be marked. A report or a skip is never edited or lost.
- **People change only what they may.** Only its owner changes a run, though a manager may cancel or end it with a reason. Only managers change tubes and replacements, and only its author or a manager withdraws a report. Nobody is given a name that someone else has.
- **A new reservation is accepted exactly when the rules allow,** and is saved as it was asked for. So is a change to a replacement that nobody else has changed meanwhile. If another manager has, their change is never overwritten unseen. A skip is never refused for the runs that it harms.
- **What you're told about residue is true.** A tube's contents on any date are exact, and so are the harmful elements on a run's page and the warnings that a run is at risk, was exposed or needs its tube checked. "Free and safe" goes by the same rules. Every offered time can be reserved, and the offers that add the fewest new elements come first.
- **Private notes stay private.** What one says makes no difference to anyone else's replies, though that doesn't cover how long a reply takes, or whether a note exists.

The proofs go by what the book says, so a run leaves just the elements that it lists, and a replacement is made unless it's marked as skipped. They suppose that the server's clock is never set back, that the book started out empty and that only this version has changed it. They take Stet's store and sign-in on trust, and say nothing of a request that crashes.

## What's only tested
- **The whole page is only tested,** including that it sends the elements and times that you see, shows all that comes back and keeps a form for Back. So is the guess from a sample's name. Scenes drive the real page and server, with stale screens, simultaneous calls, lost replies, time zones and restarts.
- **Finding every offer, and so the best one,** is compared with trying every quarter hour in every tube.
- **That other valid requests are accepted and saved as they were asked for,** such as a move of a run or a new replacement, is compared with a plain model on generated steps. So are the reminders, the history's marks and the causes that are named for harm. The rest of each reply has examples, as does opening an earlier version's book.
- **Who may read what,** apart from notes, is tested by trying each restricted route as other users.
- **A few rules are checked as each change is saved,** and aren't proved. Only its owner writes or removes a note, a note stays while its run is in the book, only a run's owner dismisses its cancellation, and only a manager sets someone else's name.
- **Speed** is tested with a year of bookings, where the main screens' queries have to answer within two seconds. A tube's history isn't timed, and nor is a book with years of finished runs.

## Working on it
Start at src/timeline.stet, which has the rules about residue as plain functions. What's saved is in src/state.stet, what every change must obey is in src/rules.stet, and who may do what is in src/access.stet. The page starts in site/src/app.stet. AGENTS.md says what to know before you change anything.

    stet test --scripts    # runs the tests, and the built server with a full year of bookings
    stet prove             # proves the claims
    stet accept            # records the stored types, after they change

## Putting it online
Stet's pages are experimental.

**Keep the server's clock right,** as with NTP, since the book trusts it to say what has happened. If it's set back, a run that has begun can be canceled, which forgets its residue, and a report doesn't count until the clock reaches it again. If it's ahead, a replacement counts as made before anyone has made it. Either can put a sample into a tube that spoils it.

A book from an earlier version opens as it is. Its replacements that have begun are unconfirmed, so mark the latest one of each tube, which ends the warnings to check it. Look through its retired tubes, and remove any replacement that's planned for one, or it will count as made until it's skipped. Back the book up first, since the earlier version may refuse it once anyone has used something that's new, as by marking a replacement.

For a hosting service, run `stet release --verify --target x86_64-linux-gnu` and then `stet deploy docker`, which adds a Dockerfile and out/backup. Ship everything in out/, and give it these settings. `stet doc DEPLOY BACKUPS` has the rest.
- HOST=0.0.0.0 serves other machines, and PORT is 8080 by default. HOSTS lists the names that people call it by, separated by commas, such as notes.example.com or a router's nas.lan or nas.fritz.box. The server refuses any other, apart from an address or a local name such as localhost.
- STET_BEHIND_PROXY=https says that a proxy in front of it handles TLS. With no proxy, as on a local network, set it to `none`. Passwords and cookies then travel unencrypted.
- DATA is the folder that it saves in, which has to be on a disk that lasts. After the first start, set DATA_THERE=1, so that it won't start empty if that disk is missing. Back it up with `out/backup --from FOLDER --to NEW_FOLDER`, and never with cp.
- ADMIN_EMAIL and ADMIN_PASSWORD add an admin, and nobody can sign in until there's one. Use an address that's yours, since its mail can reset the password. If no admin can sign in, a new address adds another.
- SMTP is the mail relay's HOST:PORT, and SMTP_LOGIN is user:password@HOST if it needs a login. MAIL_FROM is the sender's address, and SITE_URL is where a mail's links lead.
