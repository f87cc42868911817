# Water Log

A rafting log that builds a picture of each rapid at different water levels, and shows which guides have recent experience of today's conditions. It runs in the browser, with no server. It's written in Stet, whose pages are experimental and have been tried mostly in Chromium.

    stet run --watch    # serves it at http://127.0.0.1:8080
    stet prove          # proves the claims
    stet test           # runs the tests, some of them in Chromium
    stet test --scripts # also runs the scripts in test/, on the built site
    stet release        # writes the site to site/dist

## Using it

It opens on a made-up example. **Start your own log** clears that and sets up your first stretch, and asks first if you've changed the example. **A log is the example exactly when it has a made-up trip,** even after a restore or an Undo. Once none is left, however they went, the log is your own in every way, though the made-up guides may stay.

- **Log a trip** after each one: the gauge level, your role, any trainee who rode along, and how each rapid went. One entry is one guide's boat.
- **Today** takes the gauge reading, and shows who is current, who could train alongside them, and what was written on comparable days. Its map has every rapid at every level. Drag the gauge beside it to see what a rise or a drop would mean.
- **Rapids** and **Guides** show each one level by level, and **Trips** is where you correct or delete an entry.
- **Setup** has each stretch's rapids and its rule for experience. The log lives in one browser, so download a backup there now and then. **Add from a backup** brings in the trips from another device's backup, such as a guide's phone, and **Restore a backup** replaces everything.

## The rules it keeps

1. **Experience counts only on the same stretch, and within the outfitter's range of levels.** The outfitter chooses how far below and above the reading that range goes, how many days are recent, and how many trips make a guide current. Both ends count.
2. **A level with no recorded trips is unknown.** It's hatched, and never drawn as calm. The map is cut into bands of the outfitter's height, and "2–3 ft" includes 2 but not 3. A reading is called unknown if either its band or its range has no trips.
3. **Trouble is a count out of the runs actually made.** A portaged or skipped rapid wasn't run, so it's in neither number. If no boat ran it, the page says "not run", and never "0 of 0".

The brief left these open, and this is what was decided:

- Trouble is a swim, a pin or a flip. A scrappy run isn't trouble.
- A trip counts toward being current if the guide was in charge of a boat and ran at least one rapid, however that went. Trainee trips don't count. If a current guide ran some rapid on none of those trips, Today and Guides say so.
- A current guide is a mentor only if, on her trips that count, she ran every rapid that any current guide ran on theirs. If guides are current but none can mentor, Today says why.
- Any active guide who has run the stretch, but isn't current, could train. Each mentor is offered one of them, and those closest to being current go first. Guides who have never run the stretch are listed apart.
- A cluster is one or more touching bands, each with trouble on at least a quarter of its runs, and with two mishaps or more in all. It never reaches across unknown water.
- A map that's wider than its window says so, and slides. The gauge, each row's level and the word "Unknown" stay in view, and no name is broken inside a word.
- A level is a number alone, with two decimals at most, from -1,000 to 1,000,000. If anything else is typed for a reading or a trip, the page says so beside the field.
- A reading is good only for the day it's entered. A new trip starts with that reading, and loses it if its date is changed. Notes never go stale.
- A trip can't be logged ahead of time. A backup or a wrong clock may still bring one, which counts on the map but isn't experience until its day. Until then, every screen warns of how many the chosen stretch has, and Trips marks each. The question before a restore counts them over all stretches.
- A stretch's unit is fixed once it has trips, a rapid that a boat has reached or a guide has written about can't be removed, and a guide who leaves keeps her trips. A deleted trip can't be brought back by Undo once the unit has changed, or such a rapid has gone.
- Names are the same, in the forms and in adding, if they differ only in case, in how an accent was typed, in straight or curly apostrophes and quotes, in the kind or number of spaces where both have a gap, or in zero-width characters. Those are all that Unicode calls ignorable, such as a soft hyphen. A log that already has such a pair opens, restores and keeps both, but the form for either saves only once their names differ.
- **A correction changes only what was changed in the form.** It keeps whatever the form didn't show, such as a record at a rapid that the stretch no longer lists. That record counts at no other rapid, but the form takes it as a rapid reached, so nobody has to make up an outcome.
- A form or an Undo is refused if its record has been changed or deleted since it began. A yes to erasing doesn't count if the log changed while the question was open.
- A half-filled form asks before it's lost to Cancel, Back or a reload. A phone may not ask at a reload, or when it closes the tab by itself.
- The browser is asked to keep the log when an outfitter starts or restores her own, or saves a change to it. It's asked once a visit at most, and never for the example or on opening the page. A reading isn't part of the log, so it asks nothing. Nothing waits for the answer, and Setup says whether the browser has agreed.
- A backup is restored even if some trips' guide, trainee, stretch or rapid is missing, and the question says how many. A log with no stretch, or that the browser won't open, can't be downloaded.

## A trainee aboard

These always hold:

1. **Riding along never makes anyone current, or a mentor.**
2. **A ride is credited to the person who was aboard, and to nobody else.**

A trip names one **Trainee aboard**, or "Nobody", as every new trip starts and every older one has. The form offers the guides who haven't left, and whoever was already aboard. It refuses the trip's own guide, and anyone at all if the role is Trainee, which is for a trainee who rows her own boat.

The ride counts for her, on Today and in Guides, just as if she had logged that trip in the role of trainee. Trips shows her name, and a search finds it. Her record follows the trip when that's corrected, deleted or brought back, and backups keep it.

Two trips on one stretch and day are a possible repeat if they have one guide, or the guide of one is aboard the other, whichever was logged first. The form warns, names the people, and still allows saving. Adding asks. If the file's trip is the one with the trainee aboard, the question says that "Same run" would cost its guide the trip, and that it's better to add it and delete the trainee's entry.

The ticket left these open, and this is what was decided:

- Two boats with the same trainee aboard aren't a possible repeat. A trainee's entry is one whatever role it gives her.
- A boat with a trainee aboard is still one trip, and one run of each rapid. Its notes are its guide's.
- Adding from a backup treats her as it does the trip's guide: she's matched, or else comes in as new. A trip with someone else aboard, or nobody, is a changed one. A trip can't be placed if the file lacks her, if she's unmatched, or if she's also its guide.
- Rides break a tie between current guides, as other trips as a trainee do, so they can change which mentor a learner gets.
- In Trips, her name is under the guide's. The filters for guide and role go by the boat's own guide.
- If she's missing from the log, the ride counts for nobody. The form asks for another answer, and Undo is refused, as they are for a missing guide.
- A backup that was edited by hand may have a trip that the form would refuse. Restored, it counts once for each person that it names.

## Adding from a backup

These always hold:

1. **Adding removes no trip,** and changes none unless the manager chose the file's version.
2. **A trip never comes in twice,** however many files hold it, and never comes back once it's not wanted.
3. **A trip that comes in keeps its guide, trainee, stretch, date, level, unit, role and notes,** and each outcome stays with its own rapid.
4. **Adding never joins two guides, stretches or rapids that the file keeps apart.**

A stretch, guide or rapid in the file matches its own copy here, even if either was renamed, or else the one of the same name (for a rapid, on that stretch). Otherwise it's new, and comes in only with a trip that needs it. A trip needs the rapids that it reached or wrote about. A new stretch comes whole. A new rapid goes just after the nearest one upstream of it in the file that's here, or else first. Names, grades, rules, readings and who has left stay as they are here.

Where two of the file's guides, stretches, or rapids on one stretch would match one here, only its own copy matches. A name that fits two here matches neither. Such a record is unmatched, and isn't new. The reason names it, and says to rename it here and add again.

Each of the file's trips goes in the first group that fits.

| Group | When | What happens |
|-|-|-|
| Not wanted | It was deleted here, alone or with its stretch, and not undone, or was called the same run | It stays out |
| Can't be placed | Its stretch has another unit here, its guide is also its trainee, or its guide, its trainee, its stretch or a rapid that it needs is unmatched or missing from the file | It stays out, with the reason. Levels are never converted |
| Already here | Its copy is here, and says the same. A rapid skipped without a note is the same as one with no record | Nothing |
| Changed | Its copy is here, but differs | Ours stays, unless the file's is chosen |
| Possible repeat | This log has a trip on that stretch and day which the file hasn't, and they have one guide, or the guide of one is aboard the other | "Another run" adds it, and "Same run" leaves it out for good. One must be chosen |
| New | Otherwise | It's added |

The log remembers the trips that aren't wanted, and its backups carry that memory to a restore. What the file's own log deleted changes nothing here.

A preview comes first, and **Add** saves all of it or nothing. It saves nothing if the log changed while the preview was open. Adding is refused if the file has made-up trips, or the log here is the example or wouldn't open.

The ticket left these open, and this is what was decided:

- The preview's new names, and its count of trips dated after today, follow the answers given so far. Each question also says what its trip would bring.
- New rapids that follow each other in the file keep their order.
- Two namesakes in the file that are both new here come in as two.
- A new guide who has left in the file comes in as having left. A new stretch has no reading, and the stretch that's being looked at stays the same.
- Keeping our version of a changed trip isn't remembered, so the same file offers the choice again.
- On a phone, a trip's two versions have each rapid's name on a line above them, so it's broken inside a word only if that word is wider than the line.
- While a preview is open, messages show at the top of the window, clear of its buttons.
- A preview with answers in it is a half-filled form, so Cancel asks first.
- A restore replaces the memory of unwanted trips too, and an old backup has none.

## What's proved

These hold for any log, stretch, level and date, unless the page stops with an error (a panic). The proofs share four gaps:

- **The screens.** That a screen gives a rule the right log, level, date and answers, and draws what comes back, is only tested.
- **Storage.** The proofs stop where a record is "sent to be saved". That it reaches the browser's storage, and is there after a reload, is only tested.
- **Names.** Which names count as the same is only tested, on names that are typed in random ways (`logbook.tests`).
- **The kind of log.** Which trips are made up, and how the page tells that a log has nothing saved or wouldn't open, aren't proved.

**Experience** (`crew.stet`)

- The current guides are exactly the log's active guides with enough recent trips on that stretch and in that range, each in charge of a boat that ran a rapid. No number of trips on other stretches, at other levels or dated after today makes anyone current.
- Every other active guide is listed once, as a learner if she has run the stretch and as a newcomer if she hasn't. Each guide's numbers of trips, and her last day on similar water, are the true ones.
- Each list has the most experienced first. The mentors are exactly the current guides who ran every rapid that any current guide ran, on the trips that count, and they keep that order. The first learner gets the first mentor, and so on, so nobody is offered a mentor who has left, isn't current or has missed such a rapid.
- A guide is warned about exactly the rapids that she ran on none of the trips that count.
- Putting a trainee aboard, or taking her off, never changes who is current or who is a mentor.
- On Today, a ride counts just as if she had logged it herself as a trainee, and changes nobody else's record. Her rides in Guides and in Trips, and the search, are only tested.

**Unknown water**

- A reading is unknown exactly when its range or its band has no trips on that stretch. One that's called known has a trip less than a band's height away. (`familiarity.stet`)
- The map's bands cover every level once. A band with a trip in it is of the outfitter's height, and starts at a multiple of that. (`bands.stet`)
- A square's shade is calm exactly when the rapid was run with no trouble, so it's never calm for unknown water. A whole row or a bar that's unknown gets its hatching from the screen, which is only tested. (`views/figures.stet`)

**Trouble and notes**

- A rapid is unknown over a range of levels exactly when the stretch has no trips in that range. Otherwise its count is exactly the swims, pins and flips out of the runs made there, or "not run" if there were none. One trip's own count is exact too. (`evidence.stet`)
- The number of trips dated after today is exact for each stretch, so if it's 0, no square of the map rests on one. That every screen shows it, and the marks in Trips, are only tested. (`evidence.stet`)
- The clusters are exactly those that the rule gives, each with its true count. None holds a level that's a band's height or more from every trip, and a band that's bad enough by itself is always in one. (`clusters.stet`)
- A rapid's page has every band, with the true number of boats for each outcome, and just the remarks that were written on that stretch and in that band. (`profile.stet`)
- The notes on comparable days are exactly the trips with writing on that stretch and in that range, with the newest first. (`notes.stet`)

**What goes into the log**

- The trip form accepts a trip exactly when it's complete, reaches a rapid, isn't dated after today, and its guide, unit and rapids are still in the log. Anyone aboard has to be another of the log's guides, and then the role can't be Trainee. Which names are offered is only tested. (`trip_draft.stet`)
- The trip has all that was entered, including who was aboard and each rapid's outcome and note, and no other outcome that it didn't have before. (`trip_draft.stet`)
- The form finds exactly the other trips that it may repeat. Its warning is only tested. (`trip_draft.stet`)
- A new form has the clock's date, nobody aboard and no outcome filled in. "Mark the rest clean" changes no outcome that's filled in. The rule that drops today's reading from another day's trip is proved, and that the form applies it is only tested. (`trip_draft.stet`, `app.stet`)
- A correction starts with the trip's trainee, and its outcome at each of the stretch's rapids. It keeps the guide, date, level, role, trainee and notes unless they were changed in the form, and the record at every rapid whose line wasn't changed or wasn't shown. (`trip_draft.stet`)
- The stretch form accepts a stretch exactly when it's complete, repeats no name, and keeps its history: the unit if it has trips, and every rapid that a boat has run or portaged, or a guide has written about. The stretch has what was entered. (`stretch_draft.stet`)
- A trip or a stretch is saved only as its form accepted it, and Undo brings a trip back only if its unit and rapids are still there. This doesn't cover what the example, a restore or adding brings. (`app.stet`, `logbook.stet`)
- Each saved trip that can be read is in the log once, and saving a record can overwrite only the one of the same kind and id. (`entries.stet`)
- A backup that's accepted is just what its file says, and has no two trips with one id. That a downloaded backup holds the whole log, and is accepted, is only tested. (`backup.stet`)
- A backup is restored only after a yes. The question gives the true number of its trips that lack their guide, trainee or stretch, or a rapid that they reached or wrote about. Its count of trips dated after today is only tested. (`backup.stet`, `app.stet`)
- When the log is replaced, every trip of the new one is sent to be saved. That its guides and stretches are too is only tested. (`store.stet`)
- A stretch is deleted, or a log that has anything saved is cleared or replaced, only after a yes. That it's a yes to the right question is only tested. A log that the browser wouldn't open is neither downloaded nor replaced. (`app.stet`, `views/erasing.stet`)
- The browser is never asked to keep the example. When it is asked, and that it's only once, are only tested. (`app.stet`)
- "Saved", "Added" and "Restored" show only after a wait for the device. That the wait lasts until the change is stored is only tested. "Deleted" doesn't wait, so it shows even if the device is full. (`app.stet`)

**Adding from a backup**

- No two of the file's guides, of its stretches, or of one stretch's rapids become one here. (`matching.stet`)
- Each of them is matched to its own copy here, or else to the only one of the same name, unless another in the file would match that too. It's new exactly when it has neither a copy nor a namesake here. Finding such a rival is only tested, beyond the line above. (`matching.stet`)
- A trip can be placed exactly when all that it needs is in the file and isn't unmatched, its stretch has the same unit here, and its guide and trainee are different people. The reason that's given is only tested. (`matching.stet`)
- A placed trip keeps its id, date, level, role and notes. Its guide, stretch and trainee become their matches here, and if nobody was aboard, nobody is. Each outcome goes to its rapid's match, and none is added. (`matching.stet`)
- Each trip is in the first group that fits. Telling a changed trip from one that's already here is only tested, as are which of our trips is shown beside it, and what the question says. (`adding.stet`)
- Exactly the new trips and the chosen ones come in, and only once every possible repeat is answered. None of them is unwanted, and none takes the place of a trip that's here unless that was chosen. Exactly those that were called the same run become unwanted. (`adding.stet`)
- The page finds every new guide, trainee and rapid that the incoming trips need. In doing so it changes none of our guides, and each stretch keeps its name, unit, rules and rapids. That these are saved with the trips, where a new rapid goes, and that no rapid or stretch comes in unneeded, are only tested. (`matching.stet`)
- Only what a preview accepted is added, and only from a backup that was checked and has no made-up trip. Its trips are sent to be saved exactly when the log hasn't changed since the preview, has opened, and has no made-up trip. That nothing is removed, and that storage takes all of it or none, are only tested. (`app.stet`, `store.stet`)
- When a trip is deleted, the memory that it's not wanted is sent to be saved. That the same goes for a deleted stretch's trips, that Undo takes the memory back, and that a restore keeps it, are only tested. (`store.stet`)

The claims in `app.stet` rest on Stet's experimental model of a page.

## What's checked as it runs

Each save checks that its record is still as it was when the change began, and each yes to erasing that the log is still the one that was described. **Start your own log** checks that the log still has a made-up trip.

## What's only tested

Everything that's drawn, including that each screen asks the rules about the right stretch and level. Page tests read the map, the crew, the notes, the bars and the tables back against a small log that was worked out by hand (`views/small_log.tests`). They also compare Today, a rapid's page and Guides with a plain model, for random logs and rules, at the reading and at a level that's being tried (`views/any_log.tests`).

Adding is compared with a plain model for 5,000 random pairs of logs, each added and then previewed again (`any_adding.tests`). The preview's counts, names and marks, and the ticket's cases, have page tests (`views/add_preview.tests`, `views/comparison.tests`), as do shared names (`views/namesakes.tests`) and a ride that's logged twice (`views/repeats.tests`).

A ride is followed from the form through each screen, a correction, an Undo, a reload and a restore (`views/trainee_aboard.tests`), and both plain models have rides in their random logs. That a preview keeps names whole, and that no message covers its buttons, are measured in Chromium (`views/comparison.tests`).

Also only tested are the wording, the counts on the Guides screen, the staff gauge, which of a form's fields feeds which answer, the guide form, the browser's storage, two tabs at once, a full device, the question before a form is lost, when the notice of the example shows, reaching tooltips by keyboard, a reading's end at local midnight, the help for a mistyped level, the fit on a phone, and the map's slide, for 1 to 40 rapids in windows from 320 to 1280 px.

Three scripts drive the built site in Chromium. `test/hatching.mjs` reads the map's pixels, in light and dark, and checks that unknown water is hatched and unlike calm water. `test/keeping.mjs` has the browser agree to keep the log, refuse, fail, keep quiet, or have no way to be asked. `test/adding.mjs` adds a file of 10,020 trips to a log of 10,000, half of them with a trainee aboard, at 390 px, and previews those trainees' own entries from a log that's matched by name.

These aren't tested:

- What the page shows when a browser refuses to open its storage, including the reason for refusing to add. A page test can't make it refuse.
- The colors of trouble and of the outcomes. Tests see only which style those are given.
- Any browser but Chromium, and a real prompt to keep the log.

## Limits

Adding goes by spelling: "Anna" isn't "Ana", and would come in as a new guide, so read the preview's new names. A newcomer who shares a name with someone here, even one who has left, is taken for her if the file doesn't hold both. A match by name isn't remembered. If either side is renamed later, the file's is new again, its trips show as changed, and a run that both logged isn't asked about. Adding doesn't bring back a guide, stretch or rapid that's missing here for a trip that's already here. Trips that were deleted before the log began to remember them can come back, and so can one whose memory is among the records that couldn't be read.

A ride that the trainee logged too counts twice until her entry is deleted. Adding doesn't ask about it if the file holds both entries, or if it's the file's version of a changed trip that puts her aboard.

A trip doesn't record its unit, and each tab checks against the log as it last saw it. So if one tab logs a stretch's first trip in the same moment that another changes its unit, 5 ft is read as 5 m. In the same way, a trip can be left with a rapid that another tab has just removed, and Add can miss a change that another tab makes in that same moment. These races aren't tested.

The reviews in REVIEWS.md found these too, and they stay as they are for now:

- In high contrast, the trip form doesn't show which outcome is chosen, and the bars in Rapids and the outcomes in Trips are blank.
- On a phone, a mistyped level can leave a message over Save trip until it's dismissed, the "What if" bar covers the end of a tried level's notes, and the names in Guides slide out of view.
- The stretch form refuses a number that's out of range, such as bands of 0.05 m, with only "This isn't valid."
- After Back, saying OK to "Leave without saving?" leaves the trip form open.
- **New guide** in the trip form makes her the trip's guide, so add a new trainee in Guides first.
- The page can't be opened or reloaded without a signal.
- All tabs show the same stretch.

## The code

In site/src, `store.stet`, `gauge.stet`, `day.stet` and `keeping.stet` hold the state, and the other files have the rules, with no vars or views. `views/` has the screens, and `example/` makes up the example.

It uses Stet's look, data_table, sortable, dialog, toasts, tooltips, uploads, avatar and icons. These parts were left:

- **data_table, for the map.** The map is a chart, whose rows have to stay in order and line up with the gauge.
- **data_table and diff_view, for a trip's two versions.** On a phone, data_table makes each row a card or slides sideways, and the versions have to stay side by side. diff_view compares documents and code, and these are fields.
- **range_slider.** The range of levels is two exact margins, whose scale differs a thousandfold between feet and cfs, so they're typed.
- **combobox and menus.** The lists of guides and stretches are short, and a phone's own picker suits wet hands.
- **tabs.** Each screen and each rapid has an address, so they're links.
- **undo.** The log is many records that tabs share, and not one value. A deleted trip has Undo in its toast.
