# Water Log

Water Log is a rafting outfitter's record of how each rapid goes at each water level. Guides log their trips. Given today's gauge reading, the page shows the manager where trouble clusters, who has run similar water lately, who could train alongside them, and what guides wrote on comparable days.

It runs in the browser, with no server, and keeps the log there. It's written in Stet, whose pages are experimental.

## Start it, and log a trip

Run this in the project's folder, and open http://127.0.0.1:8080.

    stet run --watch

A first visit shows a made-up example. These steps replace it with a log of your own.

1. Press **Start your own log**. Name the stretch `Narrows` and its rapid `Chute`, set **Trips needed** to `1`, and press **Save stretch**.
2. Type `3.2` for **Today's reading**. Today says "3.2 ft is unknown water. No trip is on record from 2.7 to 4.2 ft."
3. Press **Log a trip**. The date and the level are already filled in. Press **New guide**, the button beside the guide's name, type `Ida`, and press **Save guide**.
4. Choose the role **Trip leader**, choose **Swim** at Chute, and write `Stay left of the rock.` in the note that opens. Press **Save trip**.

Today now says "1 trip on water like 3.2 ft. Similar water is 2.7 to 4.2 ft." Its map has "1/1" for Chute at 3–4 ft, which means trouble on one run out of one, and every other level is unknown. Ida is listed under "Current at 3.2 ft", and her note is under "Written on comparable days".

Drag the gauge beside the map to see what a rise or a drop would mean. **Rapids** and **Guides** show each one level by level, and **Trips** is where you correct or delete an entry. **Setup** has each stretch's rapids and its rule for experience.

The log lives in one browser, so download a backup in Setup now and then. **Add from a backup** brings in the trips from another device, such as a guide's phone, and **Restore a backup** replaces everything.

## What's proved

These hold for any log, level and date, unless the page stops with an error. The proofs cover the answers that the rules give, and stop where an answer is drawn or a record is sent to be saved. Those about what the page may do rest on Stet's experimental model of a page.

**The crew**

- The current guides, learners, newcomers and mentors are exactly those that the rules below give, paired with the most experienced first. Each active guide is listed once, with her true numbers of trips and her last day on similar water. The rapids that she's said to have missed are exactly those that she ran on no trip that counts.
- No number of trips on other stretches, at other levels or dated after today makes anyone current.
- On Today, a ride counts just as if the trainee had logged it herself, and changes nobody else's record. It never changes who is current or a mentor.

**The river**

- The bands cover every level once, and one with a trip in it is of the outfitter's height. A reading is unknown exactly when its range or its band has no trips.
- A rapid's count at any levels, and a trip's own count, are exactly the trouble out of the runs made. A rapid is unknown exactly where there were no trips, and its square is calm exactly when it was run with no trouble.
- The clusters are exactly those that the rule gives, with their true counts. No cluster or known reading is a band's height or more from every trip.
- A rapid's page has every band, with its true numbers of boats and just its own remarks. The notes on comparable days are exactly those from that stretch and range, with the newest first.
- Each stretch's number of trips dated after today is exact.

**The forms**

- A trip is accepted exactly when it has one answer for everything, reaches a rapid, isn't dated after today, follows the rule on who may be aboard, and its people, unit and rapids are still in the log. The form finds exactly the trips that it may repeat.
- A stretch is accepted exactly when it's complete, repeats no name, and keeps the unit and rapids that its trips depend on. A guide is accepted exactly when she has a name of her own.
- Each has what was entered. A new trip starts with the clock's date, nobody aboard and no outcome, and "Mark the rest clean" changes no outcome that's filled in. A correction keeps whatever wasn't changed in the form.
- Apart from what the example, a restore or adding brings, a record is saved only as its form accepted it, or by an Undo that found the trip's unit and rapids still there.

**The log**

- Each saved trip that can be read is in the log once, and saving a record can overwrite only the one of the same kind and id.
- An accepted backup is just what its file says, with no two trips of one id, and a restore sends all of its trips to be saved. If any of them name something that's missing, the question gives their true number.
- A backup is restored, a stretch is deleted, or a log with anything saved is cleared, only after a yes. A log that the browser wouldn't open is neither downloaded nor replaced.
- A message of success comes only after a wait for the device, and the browser is never asked to keep the example.

**Adding**

- Each of the file's guides, stretches and rapids is matched to its own copy here, or else to its only namesake if it has no rival in the file. It's new exactly when it has neither a copy nor a namesake. No two of them become one here.
- Each trip is in the first group of the table below that fits, taking "Already here" and "Changed" as one. A trip that's placed says just what it did in the file, with each outcome at its own rapid.
- Exactly the new trips and the chosen ones come in, once every possible repeat is answered. None is unwanted, and none replaces ours unless that was chosen. Exactly those that were called the same run become unwanted, and deleting a single trip marks it so too.
- Every new guide and rapid that those trips need is found, and none of our guides or stretches loses anything by it.
- Only what a preview accepted is added, from a checked backup with no made-up trip. Its trips are sent to be saved exactly when the log has opened, has no made-up trip, and hasn't changed since the preview.

## What's only tested

- **Everything that's drawn is only tested,** and so is whether each screen gives the rules the right log, level, date and answers. That includes the wording, the warnings, the hatching, the gauge, the counts and rides in Guides and Trips, the search, the keyboard and the fit on a phone.
- **So is how the forms are wired:** which field feeds which answer, which names are offered, when a form complains or asks before it's lost, and when a reading is dropped or ends.
- **So is storage:** that a record reaches it before "Saved" and outlasts a reload, what happens with two tabs or a full device, and when the browser is asked to keep the log.
- **So are parts of backing up and erasing.** A download holds the whole log and is accepted, and a file that repeats the id of a guide, a stretch or a rapid is refused. A restore saves the guides, the stretches and the unwanted trips' memory, and counts the trips dated after today. Each yes is to the right question.
- **So are parts of adding.** Tests check how a rival for a name is found, why a trip can't be placed, whether it's changed or already here, and which of ours is shown beside it. They check where a new rapid goes, that new names are saved with their trips and never come unneeded, that nothing is removed, and that storage takes all or none. They also check that a deleted stretch's trips become unwanted, and that Undo makes a trip wanted again.
- **So are two things that the proofs take as given.** One is which names count as the same. The other is what kind of log it is: which trips are made up, and whether anything is saved.

Three rules are checked each time that they matter, as the page runs. A save checks that its record hasn't changed since the form or the Undo began. A yes to erasing checks that the log is still the one that was described. **Start your own log** checks that the log is still the example.

Nothing tests a browser that refuses to open its storage, a real prompt to keep the log, the colors themselves, two tabs saving in the very same moment, or any browser but Chromium.

## Rules that must always hold

1. **Experience counts only on the same stretch, and within the outfitter's range of levels.**
2. **A level with no recorded trips is unknown.** It's hatched, and never drawn as calm.
3. **Trouble is a count out of the runs actually made.** A portaged or skipped rapid is in neither number. If no boat ran it, the page says "not run", and never "0 of 0".
4. **A ride is credited to the person who was aboard, and to nobody else.** It never makes anyone current, or a mentor.
5. **A correction changes only what was changed in the form.** It keeps whatever the form didn't show.
6. **A log is the example exactly when it has a made-up trip,** even after a restore or an Undo.
7. **Adding removes no trip,** and changes none unless the manager chose the file's version.
8. **A trip never comes in twice,** however many files hold it, and never comes back once it's not wanted.
9. **A trip that comes in keeps its guide, trainee, stretch, date, level, unit, role and notes,** and each outcome stays with its own rapid.
10. **Adding never joins two guides, stretches or rapids that the file keeps apart.**

## The other rules

### Levels and trouble

- A level is a number alone, with two decimals at most, from -1,000 to 1,000,000. If anything else is typed for a reading or a trip, the page says so beside the field.
- A reading is good only for the day it's entered. A new trip starts with it, and loses it if the date is changed. Notes never go stale.
- The map is cut into bands of the outfitter's height, which start at multiples of it, and "2–3 ft" includes 2 but not 3. A reading is unknown if either its band or its range has no trips.
- Trouble is a swim, a pin or a flip, and a scrappy run isn't trouble. A cluster is one or more touching bands, each with trouble on at least a quarter of its runs, and with two mishaps or more in all. It never reaches across unknown water.
- A map that's wider than its window says so, and slides. The gauge, each row's level and the word "Unknown" stay in view, and no name is broken inside a word.

### Experience

- The outfitter chooses how far below and above the reading the range goes, how many days are recent, and how many trips make a guide current. Both ends count.
- A trip counts toward being current if the guide was in charge of a boat and ran at least one rapid, however that went. Trips as a trainee don't count. If a current guide ran some rapid on none of her trips that count, Today and Guides say so.
- A current guide is a mentor only if, on her trips that count, she ran every rapid that any current guide ran on theirs. If guides are current but none can mentor, Today says why.
- Any active guide who has run the stretch, but isn't current, could train. Each mentor is offered one of them, and those closest to being current go first. Guides who have never run the stretch are listed apart.
- A ride counts, on Today and in Guides, as if the trainee had logged that trip in the role of Trainee. Like any such trip, it breaks a tie between current guides, so it can change which mentor a learner gets. Her record follows the trip when that's corrected, deleted or brought back, and backups keep it.

### Trips

- One entry is one guide's boat. With a trainee aboard it's still one trip and one run of each rapid, and its notes are its guide's.
- A trip names one **Trainee aboard**, or "Nobody". A new trip starts with nobody, and a saved trip that names no trainee has nobody. The form offers the guides who haven't left, and whoever was already aboard. It refuses the trip's own guide, and anyone at all if the role is Trainee, which is for a trainee who rows her own boat.
- In Trips, the trainee's name is under the guide's, and a search finds it. The filters for guide and role go by the boat's own guide.
- If a trip's guide or trainee is missing from the log, the form asks for another answer, and Undo is refused. A missing trainee's ride counts for nobody.
- Two trips on one stretch and day are a **possible repeat** if they have one guide, or the guide of one is aboard the other, whichever was logged first and whatever role her own entry gives her. Two boats with the same trainee aboard aren't one. The form warns, names the people, and still allows saving.
- A trip can't be logged ahead of time. A backup or a wrong clock may still bring one, which counts on the map but isn't experience until its day. Until then, every screen warns of how many the chosen stretch has, and Trips marks each.
- A record at a rapid that the stretch no longer lists counts at no other rapid. A correction takes it as a rapid reached, so nobody has to make up an outcome.

### Names and changes

- Names are the same, in the forms and in adding, if they differ only in case, in how an accent was typed, in straight or curly apostrophes and quotes, in the kind or number of spaces where both have a gap, or in zero-width characters. Those are all that Unicode calls ignorable, such as a soft hyphen. A log that already has such a pair opens, restores and keeps both, but the form for either saves only once their names differ.
- A stretch's unit is fixed once it has trips, a rapid that a boat has reached or a guide has written about can't be removed, and a guide who leaves keeps her trips. Undo can't bring a trip back once the unit has changed, or such a rapid has gone.
- A form or an Undo is refused if its record has been changed or deleted since it began. A yes to erasing doesn't count if the log changed while the question was open.
- A half-filled form, or a preview with answers in it, asks before it's lost to Cancel, Back or a reload.
- **Start your own log** asks first if the example has been changed. Once no made-up trip is left, however they went, the log is your own in every way, though the made-up guides may stay.

### Storage and backups

- "Saved", "Added" and "Restored" show only once the device has the change.
- The browser is asked to keep the log when an outfitter starts or restores her own, or saves a change to it. It's asked once a visit at most, and never for the example, for a reading or on opening the page. Nothing waits for the answer, and Setup says whether the browser has agreed.
- A log with no stretch, or that the browser won't open, can't be downloaded.
- A backup is restored even if some trips' guide, trainee, stretch or rapid is missing. The question says how many, and counts the trips dated after today over all stretches. A trip that was edited by hand into one that the form would refuse counts once for each person that it names.
- The log remembers the trips that aren't wanted, and its backups carry that memory. A restore replaces it, and a backup that has none leaves none.

### Adding from a backup

Adding is refused if the file has made-up trips, or if the log here is the example or wouldn't open. A preview comes first, and **Add** saves all of it or nothing. It saves nothing if the log changed while the preview was open.

A stretch, guide or rapid in the file matches its own copy here, even if either was renamed, or else the one of the same name (for a rapid, on that stretch). A trainee is matched as any guide is. Where two in the file would match one here, only its own copy matches, and a name that fits two here matches neither. A record that's left over in these ways is unmatched, and isn't new. The reason names it, and says to rename it here and add again.

Any other record is new, and comes in only with a trip that needs it. A trip needs the rapids that it reached or wrote about. Two namesakes that are both new come in as two, and a new guide who has left comes in as having left. A new stretch comes whole, with no reading. A new rapid goes just after the nearest one upstream of it in the file that's here, or else first, and new rapids that follow each other keep their order. Names, grades, rules, readings, who has left and the stretch that's being looked at all stay as they are here. What the file's own log deleted changes nothing.

Each of the file's trips goes in the first group that fits.

| Group | When | What happens |
|-|-|-|
| Not wanted | It was deleted here, alone or with its stretch, and not undone, or it was called the same run. | It stays out. |
| Can't be placed | Its stretch has another unit here, its guide is also its trainee, or its guide, its trainee, its stretch or a rapid that it needs is unmatched or missing from the file. | It stays out, with the reason. Levels are never converted. |
| Already here | Its copy is here, and says the same. A rapid skipped without a note is the same as one with no record. | Nothing happens. |
| Changed | Its copy is here, but differs, if only in who was aboard. | Ours stays, unless the file's is chosen. Keeping ours isn't remembered, so the same file asks again. |
| Possible repeat | It may repeat one of our trips that the file hasn't. | "Another run" adds it, and "Same run" leaves it out for good. One must be chosen. |
| New | None of those fits. | It's added. |

- The preview's new names, and its count of trips dated after today, follow the answers so far. Each question also says what its trip would bring.
- If a possible repeat has the trainee aboard whose own entry is here, the question says that "Same run" would cost its guide the trip, and that it's better to add it and delete the trainee's entry.
- On a phone, each rapid's name is on a line above a trip's two versions, so it's broken inside a word only if that word is wider than the line.
- While a preview is open, messages show at the top of the window, clear of its buttons.

## Limits

**In adding**

- Adding goes by spelling. "Anna" isn't "Ana", and would come in as a new guide, so read the preview's new names. Nothing can join the two afterward.
- A newcomer who shares a name with someone here, even one who has left, is taken for her if the file doesn't hold both, and the preview doesn't point that out.
- A match by name isn't remembered. If either side is renamed later, the file's is new again, its trips show as changed, and a run that both logged isn't asked about.
- Adding doesn't bring back a guide, stretch or rapid that's missing or unreadable here for a trip that's already here.
- A deleted trip can come back if the log has no memory of it, because it was deleted in an older log or that record couldn't be read.
- A ride that the trainee logged too counts twice until her entry is deleted. Adding doesn't ask about it if the file holds both entries, or if it's the file's version of a changed trip that puts her aboard.

**With two tabs**

- All tabs show the same stretch.
- Each tab checks against the log as it last saw it, and a trip doesn't record its unit. So if one tab logs a stretch's first trip in the same moment that another changes its unit, 5 ft is read as 5 m.
- In the same way, Add can miss a change that another tab makes in that moment. A trip can also be left, with no warning, with a rapid that another tab has just removed, or has lost by saving the stretch as Add brought the rapid in.

**On the screen**

- The page can't be opened or reloaded without a signal.
- "Deleted" doesn't wait for the device, so it shows even if the device is full.
- **New guide** in the trip form makes her the trip's guide, even in a correction, so add a new trainee in Guides first.
- After Back, saying OK to "Leave without saving?" leaves the trip form open. A phone may not ask at a reload, or when it closes the tab by itself.
- The stretch form refuses a number that's out of range with only "This isn't valid." A band is from 0.1 to 100,000, and a margin from 0 to 1,000,000. The days are a whole number from 1 to 3,650, and the trips from 1 to 100.
- A mistyped level or reading can leave a message until it's dismissed, which on a phone can cover Save trip and Cancel.
- On a phone, the "What if" bar covers the end of a tried level's notes, and the names in Guides slide out of view.
- In high contrast, the trip form doesn't show which outcome is chosen, and the bars in Rapids and the outcomes in Trips are blank.
- Very narrow bands are slow. With 3,000 trips in bands of 1 cfs, a screen can take 8 seconds.

## Working on the code

    stet prove          # proves the claims
    stet test           # runs the tests, some of them in Chromium
    stet test --scripts # also runs the scripts in test/, on the built site
    stet release        # writes the site to site/dist

In site/src, `views/` has the screens, `example/` makes up the example, and `store`, `gauge`, `day` and `keeping` hold the state. `app.stet` claims what the page may do. The other files have the rules and their claims, with no vars or views.

| For the rules of | Read |
|-|-|
| The records | `logbook`, `levels`, `entries` and `backup` |
| Experience | `crew`, with its spec functions in `crew_spec` and its lemmas in `crew_proofs` |
| The river | `bands`, `evidence`, `familiarity`, `clusters`, `profile`, `notes` and `staff` |
| The forms | `trip_draft` with `correction`, `stretch_draft` and `guide_draft`, which all fail with `unfinished` |
| Adding | `matching` lines two logs up, `placing` puts a trip in our terms, `adding` groups the trips, and `arrivals` finds what's saved with them |

Page tests read the screens back against small logs that were worked out by hand. `views/any_log.tests` compares the screens with a plain model for random logs, and `any_adding.tests` does so for adding, with 5,000 pairs of logs. Keep each model and spec function apart from the code that it checks. The scripts in test/ read the hatching's pixels in light and dark, try each answer to keeping the log, and add 10,020 trips to a log of 10,000.

Before you write a helper for a test, look in site/src/testing. It has single records in `fixtures`, whole logs in `logs`, ways to open the page in `tabs`, what a person does in `steps`, what the page shows in `shown`, and a stand-in for the browser in `fake_keeper`.

The page uses Stet's look, data_table, sortable, dialog, toasts, tooltips, uploads, avatar and icons. It leaves these parts:

- **data_table, for the map.** The map is a chart, whose rows have to stay in order and line up with the gauge.
- **data_table and diff_view, for a trip's two versions.** On a phone, data_table makes each row a card or slides sideways, and the versions have to stay side by side. diff_view compares documents and code, and these are fields.
- **range_slider.** The range of levels is two exact margins, whose scale differs a thousandfold between feet and cfs, so they're typed.
- **combobox and menus.** The lists of guides and stretches are short, and a phone's own picker suits wet hands.
- **tabs.** Each screen and each rapid has an address, so they're links.
- **undo.** The log is many records that tabs share, and not one value. A deleted trip has Undo in its toast.
