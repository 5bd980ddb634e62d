# Resets Between Segments

A morning show's stage job list. It works out from the running order when each area of the studio can be reset, and shows which jobs a reshuffle would make impossible before anyone commits to it.

- **The producer** drags segments into order, changes their lengths and areas, or drops them to standby. Each change is previewed, and reaches the crew only when it's published. One that would put two shows in the studio at once is refused.
- **The floor manager** adds each segment's setup jobs, with minutes and a stagehand, and sees whether they fit. A show can be copied to another day, and its jobs repeated. If a stagehand is called away, "Hand over" on the Crew tab gives their unfinished jobs to another in one step.
- **Either of them calls the show** with one large button, from "Go on air" to "End show". Every window, job time and cue then follows what really goes out. A show that nobody calls goes by the clock.
- **Stagehands** get their own jobs in order, with times, and tick them off. During the show, their list says whether the area is on camera.

[NOTES.md](NOTES.md) has the rules, and the questions that the brief left open.

## Starting it
It's written in Stet, and needs Node 22.15 or later for its tests and for `--watch`.

    ADMIN_EMAIL=you@example.com ADMIN_PASSWORD='choose-a-long-one' stet run --watch

Open http://127.0.0.1:8081 and sign in with those, as the producer. Add the areas under Studio, and invite a floor manager and stagehands under People. `stet run` prints the mail that it would send. People can also sign up, and wait to be let in. Producers can demote or disable each other. The server starts without those two settings too, but then has no producer.

Disabling or demoting someone also disables everyone whom they invited and who hasn't accepted. That has two limits, so look through People when someone leaves. People who have already accepted are left alone, and so are invitations that an earlier release saved with no sender.

## What's proved and what's tested
    stet prove --thorough
    stet test --thorough --scripts

A proof says nothing of a call that panics, and takes the store's own code on trust. No route may skip the proofs. None of them covers the page itself, so what it shows, what it sends to the server and what it passes to the planning code are only tested.

**Proved of every change that the server can make** (src/state.stet):
- Only a producer changes a show or its running order, and only a producer or a floor manager calls a show or changes the areas.
- No two shows come to share a minute of the studio that they didn't share before, by their planned times.
- No change puts a second called show on air.
- A show's record only gains one press or loses its latest, and nothing else in the show changes with it. Any other change keeps the order, areas and real times of what has gone out, and a called show's day and times. A called show isn't deleted, one that has ended gains no segment to air, and a new one has no presses.
- A show never forgets the id of a change that was published.
- An invitation is only recorded as open by a producer or a floor manager, in their own name.
- Only a floor manager adds, edits or deletes a job, except that an unfinished job goes if its segment is deleted.
- Only the person whose job it is ticks it or takes the tick back. A ticked job is never deleted, and keeps its title, minutes, stagehand and segment. So no reshuffle erases finished work.
- A tick that an earlier release saved, with no day, counts for the same day wherever its show is moved.
- If every job's segment and every segment's area existed before, they still do. They do on a new server, and rows that another release saved are checked at the start.

**Proved of single calls** (src/):
- Publishing changes no job. It's only accepted if the producer's preview is right for the show that gets saved, with the jobs as they are then. The preview is judged at the minute that it was drawn for.
- A Publish is refused if one of its changes has an id that the show has already published, and an accepted one records each id. So pressing it again never makes a reshuffle twice. That the page gives each change an id, and keeps it, is only tested.
- An accepted press adds its device's minute, or the previous press's if that's later. It's for the segment that its button named, and no other press or Back has come since. An accepted Back takes just the latest press away, and no other press or Back has come since its button was drawn. Neither changes a job.
- A handover is only accepted from a floor manager. The list that they confirmed has to be just the giver's unfinished jobs in that show, with the titles and minutes that are saved. Each becomes the taker's, and keeps everything else, including its place in its setup. No other job in any show changes, comes or goes. That a refused one saves nothing is left to the store, and who may take jobs is only tested.
- A show's board, which is what its page is sent, has the saved show, its presses, its published ids and each of its jobs, in their saved order, with the day that each tick counts for. The board never fails to say that another show is on air.
- A tick is only accepted if the job's title, minutes and stagehand are still as they were read. It records the day and the use of the area that their page says it showed, whatever has changed since.
- The five queries that read the shows or the studio answer a newcomer in the same way, whatever is saved. src/privacy.stet lists them by hand, so a new one isn't covered until it's added there.

Those would all hold of a server that refused everything. That each person can do their own part is tested.

**Proved of the planning code,** which the server and the page share (share/). It plans one show at a time, so none of this holds between shows that overrun into each other, or that an earlier release saved overlapping:
- The running order has the show's times, and just the segments that aren't on standby, in order.
- In a called show, each segment that has started has its press's minute. The one on air ends after its planned length, or at the present minute if that's later, and the rest follow by planned lengths. All that follows holds for those times too.
- From a segment's press until the following one, every cue for its area is to keep out, whatever the clock says. That's once the page has heard of the press. Which jobs show their cue is only tested: those that are unticked or marked "check it" do, unless they're on standby. So is keeping people out in a show that nobody calls.
- No cue is "Clear" if the page reports a lost connection or another show in the studio. Noticing those is only tested, and a line that dies silently can leave "Clear" showing for about 40 seconds.
- A window runs from the end of the area's previous segment, or from the crew call, to the start of its own.
- A setup has just its segment's jobs, in order. It fits exactly when their total minutes fit its window, and a job is squeezed out exactly when it and those before it don't.
- Any other job gets its stagehand's first free gap, as NOTES.md defines that, and clashes only if there's none. So nobody is told of a clash unless an earlier setup has them during that window. Another arrangement of the earlier setups might still avoid it. A gap counts even if its time has passed, so having no clash doesn't mean that there's still time for the work.
- No job is planned for a time when its area is on camera, and nobody is planned to do two jobs at once.
- A stagehand's list has each of their jobs once, apart from those on standby, and nobody else's. Those that have a time are in the order of their times. "Once" rests on no segment being in a show twice, which is checked and not proved.
- A reshuffle never loses or repeats a segment, and keeps each title, length and area that the producer didn't alter. It doesn't drop or put back a segment that they didn't touch. The order that it leaves is only tested, even for the segments that they didn't move.
- A preview has every setup that wouldn't fit, with the right minutes. A setup that would fit is never called squeezed, and one that would newly lose a job always is.
- A preview names just the jobs that would be squeezed out, the unfinished ones that would newly clash, and the finished ones that would newly need checking, leaving out standby. Each clash and each job to check is named once, given that no job or segment is in the show twice.
- Given the jobs before and after a handover, its warning names just the unfinished ones that would clash and didn't before, whoever had them. That the page works out the same "after" as the server saves is only tested.
- A finished job is marked "check it" exactly when its show isn't on the day that it was ticked for, its segment has changed area since the tick, or another segment has got into that area ahead of it. The page leaves the mark off while the job is on standby.

**Checked on every change, but not proved:** no segment is in a show twice, and only those in charge set someone else's name.

**Only tested:**
- That a segment or a job lands where it's moved to, that a segment is dropped, put back or edited as asked, and that a new one goes at the end.
- Where a job with no time comes in a list, which segment a window is said to follow, and that a preview is in the show's order with no setup twice. Plans, previews and a handover's warning are also compared with a slow plan that goes minute by minute, on generated shows.
- That a change which shares no new minute is accepted, and which show a refusal names. Both are compared with a count of every minute, on generated shows. That a board names every show that overlaps it, and no other, is tested in the same way.
- When "Go on air" is accepted, the minutes over or under, that a reshuffle which leaves the record alone isn't refused for it, where a segment is put back on air, and which show is named as on air. The other cues of a called show are compared with the slow plan.
- Who can take a handover, and that a change to anything but its jobs doesn't stop it. The same goes for the page stopping one confirmation after the jobs have changed on the screen.
- The list of shows, copying a show and repeating its jobs, the limits, and that no two areas have the same name.
- Who may let people in, and invitations, including withdrawing one that has jobs. That a link stops working, and its invitee is disabled, just when its latest sender is disabled or demoted is tested on generated histories and in races.
- That a press on a job which has changed on the screen is stopped once, on generated mornings, and that a trial closes if its doubtful Publish was saved, on generated trials.
- That a visitor sees nothing, that a newcomer learns nothing of the crew or by trying to write, and that only those in charge see email addresses. The shows, jobs and areas belong to the whole crew, so instead of giving each row an owner, their tables are private to one module, and reading them takes a `Crew` that only src/access.stet can make.
- Races. Four people act on one show at once, and two of them call it, in generated ways, and some order of their calls has to explain every reply.
- That data from three earlier releases opens, with its overlaps, its ticks and its invitations, and that shows from before calling was added count as uncalled.
- The page, including its "is on air" and "may not be ready" notices, and lost replies and restarts. [REVIEWS.md](REVIEWS.md) has the bugs that are known in it.

## Finding your way
- share/ has the planning code. Start at running_order.stet, and go on to plan.stet and preview.stet. calling.stet has the presses, cues.stet what a stagehand is told, and handover.stet what a handover would do. first_gap.stet and preview_proof.stet spell out what their claims mean.
- src/ is the server. state.stet has the data and its rules, and access.stet says who may do what. overlaps.stet keeps shows apart, presses.stet calls them, and invitations.stet knows who invited whom. src/screens/ has the tests of the page, and src/old_release/ three small stores that earlier releases saved, for them to start on.
- site/ is the page, which starts in site/src/app.stet. trial.stet has an unpublished reshuffle, and changed_jobs.stet stops a press on a job that has changed.

To look at a realistic show without typing one in, this saves a picture in tmp/screenshots:

    stet eval src/main.stet 'show = demo_show(); show.open(show.producer).screenshot("order")'

The page uses Stet's look, icons, sortable list, data table, tabs, menus, dialogs, toasts and tooltips. It leaves these:
- The data table for the running order, whose rows have to be dragged, and the sortable list for a setup's few jobs, where "Do it earlier" is enough.
- The combobox, since a studio has few enough areas and stagehands for a plain select.
- extra/zoomable, since the timeline should scroll sideways with its area names in view, and not scale.
- extra/undo, since a reshuffle is a list of changes to an order that others can change too, and not a series of copies.
- Panes and shortcuts, since there's nothing to resize, and publishing or calling a show should take a deliberate press.

## Putting it online
Stet's pages are experimental, and `stet doc KNOWN.pages` lists their known bugs.

For a hosting service, run `stet release --verify --target x86_64-linux-gnu` and then `stet deploy docker`, which adds a Dockerfile and out/backup. Ship everything in out/, and give it these settings. `stet doc DEPLOY BACKUPS` has the rest.
- HOST=0.0.0.0 serves other machines, and PORT is 8080 by default. HOSTS lists the names that people call it by, separated by commas, such as notes.example.com or a router's nas.lan or nas.fritz.box. The server refuses any other, apart from an address or a local name such as localhost.
- STET_BEHIND_PROXY=https says that a proxy in front of it handles TLS. With no proxy, as on a local network, set it to `none`. Passwords and cookies then travel unencrypted.
- DATA is the folder that it saves in, which has to be on a disk that lasts. After the first start, set DATA_THERE=1, so that it won't start empty if that disk is missing. Back it up with `out/backup --from FOLDER --to NEW_FOLDER`, and never with cp.
- ADMIN_EMAIL and ADMIN_PASSWORD add a producer. Use an address that's yours, since its mail can reset the password. If no producer can sign in, a new address adds another.
- SMTP is the mail relay's HOST:PORT, and SMTP_LOGIN is user:password@HOST if it needs a login. MAIL_FROM is the sender's address, and SITE_URL is where a mail's links lead.
