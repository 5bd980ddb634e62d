# Resets Between Segments

A morning show's stage job list. It works out from the running order when each area of the studio can be reset, and shows which jobs a reshuffle would make impossible before anyone commits to it.

- **The producer** drags segments into order, changes their lengths and areas, or drops them to standby. Each change is previewed, and reaches the crew only when it's published.
- **The floor manager** adds each segment's setup jobs, with minutes and a stagehand, and sees whether they fit. A show can be copied to another day, and its jobs repeated.
- **Stagehands** get their own jobs in order, with times, and tick them off. During the show, their list says whether the area is on camera.

[NOTES.md](NOTES.md) has the rules, and the questions that the brief left open.

## Starting it
It's written in Stet, and needs Node 22.15 or later for its tests and for `--watch`.

    ADMIN_EMAIL=you@example.com ADMIN_PASSWORD='choose-a-long-one' stet run --watch

Open http://127.0.0.1:8081 and sign in with those, as the producer. Add the areas under Studio, and invite a floor manager and stagehands under People. `stet run` prints the mail that it would send. People can also sign up, and wait to be let in. Producers can demote or disable each other. The server starts without those two settings too, but then has no producer.

## What's proved and what's tested
    stet prove --thorough
    stet test --thorough --scripts

**Proved of every change that the server can make** (src/state.stet):
- Only a producer changes a show or its running order, and only a producer or a floor manager changes the areas.
- Only a floor manager adds, edits or deletes a job, except that an unfinished job goes if its segment is deleted.
- Only the person whose job it is ticks it or takes the tick back. A ticked job is never deleted, and keeps its title, minutes, stagehand and segment. So no reshuffle erases finished work.

Those say what can't happen. That each person can do their own part is tested.

**Proved of the planning code,** which the server and the page share (share/):
- A window runs from the end of the area's previous segment, or from the crew call, to the start of its own.
- A setup fits exactly when its jobs' total minutes fit its window, and a job is squeezed out exactly when it and those before it don't.
- No job is planned for a time when its area is on camera, and nobody is planned to do two jobs at once.
- A reshuffle never loses or repeats a segment, and its preview has every setup that wouldn't fit.

**Checked on every change, but not proved:** a job's segment exists, and so does a segment's area.

**Only tested:**
- Reading a show's times, and leaving out its standby segments, before it's planned.
- That a job gets the first free time, that a clash is reported only when there's none, and which jobs are in each person's list.
- That a segment lands where it's moved to, a preview's figures, and that publishing is refused if the preview is out of date, and changes no job.
- Which finished jobs need checking after a reshuffle.
- That outsiders see nothing. The shows, jobs and areas belong to the whole crew, so instead of giving each row an owner, their tables are private to one module, and reading them takes a `Crew` that only src/access.stet can make.
- All that the page shows, and races, lost replies and restarts.

## Finding your way
- share/ has the planning code. Start at running_order.stet, and go on to plan.stet and preview.stet.
- src/ is the server. state.stet has the data and its rules, and access.stet says who may do what. src/screens/ has the tests of the page.
- site/ is the page, which starts in site/src/app.stet.

To look at a realistic show without typing one in, this saves a picture in tmp/screenshots:

    stet eval src/main.stet 'show = demo_show(); show.open(show.producer).screenshot("order")'

The page uses Stet's look, icons, sortable list, data table, tabs, menus, dialogs, toasts and tooltips. It leaves these:
- The data table for the running order, whose rows have to be dragged, and the sortable list for a setup's few jobs, where "Do it earlier" is enough.
- The combobox, since a studio has few enough areas and stagehands for a plain select.
- extra/zoomable, since the timeline should scroll sideways with its area names in view, and not scale.
- extra/undo, since a reshuffle is a list of changes to an order that others can change too, and not a series of copies.
- Panes and shortcuts, since there's nothing to resize, and publishing should take a deliberate press.

## Putting it online
Stet's pages are experimental, and `stet doc KNOWN.pages` lists their known bugs.

For a hosting service, run `stet release --verify --target x86_64-linux-gnu` and then `stet deploy docker`, which adds a Dockerfile and out/backup. Ship everything in out/, and give it these settings. `stet doc DEPLOY BACKUPS` has the rest.
- HOST=0.0.0.0 serves other machines, and PORT is 8080 by default. HOSTS lists the names that people call it by, separated by commas, such as notes.example.com or a router's nas.lan or nas.fritz.box. The server refuses any other, apart from an address or a local name such as localhost.
- STET_BEHIND_PROXY=https says that a proxy in front of it handles TLS. With no proxy, as on a local network, set it to `none`. Passwords and cookies then travel unencrypted.
- DATA is the folder that it saves in, which has to be on a disk that lasts. After the first start, set DATA_THERE=1, so that it won't start empty if that disk is missing. Back it up with `out/backup --from FOLDER --to NEW_FOLDER`, and never with cp.
- ADMIN_EMAIL and ADMIN_PASSWORD add a producer. Use an address that's yours, since its mail can reset the password. If no producer can sign in, a new address adds another.
- SMTP is the mail relay's HOST:PORT, and SMTP_LOGIN is user:password@HOST if it needs a login. MAIL_FROM is the sender's address, and SITE_URL is where a mail's links lead.
