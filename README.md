# Water Log

A rafting log that builds a picture of each rapid at different water levels, and shows which guides have recent experience of today's conditions. It runs in the browser, with no server. It's written in Stet, whose pages are experimental and have been tried mostly in Chromium.

    stet run --watch    # serves it at http://127.0.0.1:8080
    stet prove          # proves the claims
    stet test           # runs the tests, some of them in Chromium
    stet release        # writes the site to site/dist

## Using it

It opens on a made-up example. **Start your own log** clears that and sets up your first stretch.

- **Log a trip** after each one: the gauge level, your role, and how each rapid went. One entry is one guide's boat.
- **Today** takes the gauge reading, and shows who is current, who could train alongside them, and what was written on comparable days. Its map has every rapid at every level. Drag the gauge beside it to see what a rise or a drop would mean.
- **Rapids** and **Guides** show each one level by level, and **Trips** is where you correct or delete an entry.
- **Setup** has each stretch's rapids and its rule for experience. The log lives in one browser, so download a backup there now and then.

## The rules it keeps

1. **Experience counts only on the same stretch, and within the outfitter's range of levels.** The outfitter chooses how far below and above the reading that range goes, how many days are recent, and how many trips make a guide current. Both ends count.
2. **A level with no recorded trips is unknown.** It's hatched, and never drawn as calm. The map is cut into bands of the outfitter's height, and "2–3 ft" includes 2 but not 3. A reading is called unknown if either its band or its range has no trips.
3. **Trouble is a count out of the runs actually made.** A portaged or skipped rapid wasn't run, so it's in neither number. If no boat ran it, the page says "not run", and never "0 of 0".

The brief left these open, and this is what was decided:

- Trouble is a swim, a pin or a flip. A scrappy run isn't trouble.
- A trip counts toward being current if the guide was in charge of a boat and ran at least one rapid, however that went. Trainee trips don't count. If a current guide ran some rapid on none of those trips, the page says so.
- Any active guide who has run the stretch, but isn't current, could train. Each current guide is offered one of them, and those closest to being current go first. Guides who have never run the stretch are listed apart.
- A cluster is one or more touching bands, each with trouble on at least a quarter of its runs, and with two mishaps or more in all. It never reaches across unknown water.
- A reading is good only for the day it's entered. Notes never go stale.
- A trip can't be logged ahead of time. A stretch's unit is fixed once it has trips, a rapid that a boat has reached can't be removed, and a guide who leaves keeps her trips. A deleted trip can't be brought back by Undo once the unit has changed, or a rapid that it reached has gone.

## What's proved

For any log, stretch, level and date:

- The guides who are found current are exactly the active ones with enough recent trips, in charge of a boat, on that stretch and in that range. No number of trips on other stretches or at other levels makes anyone current. Every mentor is active and current. (`crew.stet`)
- A rapid is unknown over a range of levels exactly when the stretch has no trips in that range. Otherwise its count is exactly the swims, pins and flips out of the runs made there, or "not run" if there were none. One trip's own count is exact too. (`evidence.stet`)
- The map's bands cover every level once, and no band with a trip in it is taller than the outfitter chose. (`bands.stet`)
- A cluster's count is the true count for its range. Finding the clusters is only tested. (`clusters.stet`)
- Notes on comparable days come only from that stretch and range, and no trip there that's found to have writing is left out. Finding the writing, and its order, are only tested. (`notes.stet`)
- A trip that the form accepts isn't dated after today, and has the stretch, guide, date, level and role that were entered. That it has each rapid's outcome is only tested. (`trip_draft.stet`)

## What's only tested

Everything that's drawn, including that each screen asks the rules about the right stretch and level. Page tests read the map, the crew, the notes, the bars and the tables back against a small log that was worked out by hand (`views/small_log.tests`). Also only tested are who is offered training and in what order, the reasons given, the counts on the Guides screen, the staff gauge, the other forms, saving, two tabs at once, backups, the change of day, and the fit on a phone.

What the page does when a browser refuses to open its storage isn't tested.

## The code

In site/src, `store.stet`, `gauge.stet` and `day.stet` hold the state, and the other files have the rules, with no vars or views. `views/` has the screens, and `example/` makes up the example.

It uses Stet's look, data_table, sortable, dialog, toasts, tooltips, uploads, avatar and icons. These parts were left:

- **data_table, for the map.** The map is a chart, whose rows have to stay in order and line up with the gauge.
- **range_slider.** The range of levels is two exact margins, whose scale differs a thousandfold between feet and cfs, so they're typed.
- **combobox and menus.** The lists of guides and stretches are short, and a phone's own picker suits wet hands.
- **tabs.** Each screen and each rapid has an address, so they're links.
- **undo.** The log is many records that tabs share, and not one value. A deleted trip has Undo in its toast.
