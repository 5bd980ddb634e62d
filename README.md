# Resets Between Segments

This is a web app for the crew of a live morning show. An area of the studio, such as the kitchen, can only be reset while the cameras are elsewhere. The app works out those windows from the running order, lists each stagehand's jobs, and shows which setups a reshuffle would squeeze out before anyone commits to it.

- **The producer** drags segments into order, changes their lengths and areas, or drops them to standby. Each change is previewed, and reaches the crew only when it's published.
- **The floor manager** adds each segment's setup jobs, with minutes and a stagehand, and sees whether they fit. They can repeat the jobs in a copy of the show, or hand one stagehand's unfinished jobs over to another.
- **Either of them calls the show** with one large button, from "Go on air" to "End show". Every window, job time and cue then follows what really goes out. A show that nobody calls goes by the clock.
- **Stagehands** get their own jobs in order, with times, and tick them off. During the show, each job has a cue, which says whether its area is on camera.

[NOTES.md](NOTES.md) has the rules in full.

## A first show
The app is written in Stet, and needs Node 22.15 or later for its tests and for `stet run --watch`. This starts an empty server, with you as its producer:

    ADMIN_EMAIL=you@example.com ADMIN_PASSWORD='choose-a-long-one' stet run

1. Open http://127.0.0.1:8080, and sign in with that address and password.
2. Under **Studio**, add the areas Kitchen and Sofa.
3. Under **People**, invite Fran (fran@example.com) as a floor manager, and Sam (sam@example.com) as a stagehand. The terminal prints each mail instead of sending it.
4. Under **Shows**, press "New show" and then "Create show". That makes "Morning show", which is on air at 07:00 tomorrow.
5. Add three segments: Pancakes (5 minutes, Kitchen), Chat (10, Sofa) and Curry (5, Kitchen).
6. In a private window, open the link in Fran's mail, choose a password, and sign in as Fran. Open the show, press "Add a job" beside Curry, and give Sam "Clear the hob", for 6 minutes. The kitchen is free during Chat, so Curry says "Needs 6 min, has 10".
7. Back in the producer's window, drag Curry above Chat.

Curry would now follow Pancakes at once, so the preview says:

    1 setup gets squeezed out
    Curry
    Needs 6 min, and would have 0 instead of 10.
    Clear the hob · Sam, 6 min

Press "Publish" to send that order to the crew anyway, or "Discard" to keep the old one.

People can also sign up by themselves, and wait to be let in under People. Producers can demote or disable each other.

## What's proved and what's only tested
    stet prove --thorough
    stet test --thorough --scripts

A proof covers every input, but it says nothing of a call that panics, and it takes the store's own code on trust. The proofs are about the server, and about the planning code that the page shares with it. Three things are only tested throughout:
- **The page is only tested.** That covers what it shows, what it sends and what it passes to the planning code, including after a lost reply or a restart.
- **That each person can do their part is only tested,** since the proofs about the server would hold of one that refused everything.
- **Races and old data are only tested.** Four people act on one show at once, in generated ways, and data from three earlier releases has to open.

### Each person does only their own part
**Proved:** Only a producer changes a show or its running order. Only a floor manager adds, edits or deletes a job, though an unfinished one goes with its segment. Only a job's own stagehand ticks or unticks it. Only a producer or a floor manager calls a show, changes the areas, or is recorded as sending an invitation, and that's in their own name. The five queries listed in src/privacy.stet tell a newcomer nothing of the shows or the studio.

**Only tested:** A visitor sees nothing, a newcomer learns nothing in any other way, and only those in charge see email addresses or let people in. An invitation ends when it's withdrawn, or when its sender is disabled or demoted. That only those in charge set someone else's name is checked on every change.

### The windows and job times can be trusted
These are about one show at a time, whether it's called or not. They say nothing of two shows that overlap.

**Proved:** A show's page is sent its saved segments, presses and jobs. A window runs from the end of the area's previous segment, or from the crew call, to the start of its own. A setup fits exactly when its jobs' minutes fit that window, and the jobs that run past it are the ones squeezed out. Any other job gets its stagehand's first free gap, as NOTES.md defines that, and clashes only if earlier setups leave none. No job is planned while its area is on camera, and nobody is planned to do two at once. A stagehand's list has each of their jobs once, apart from standby, and nobody else's. Those that have a time are in that order.

**Only tested:** Tests cover where a job with no time comes in a list, and which segment a window is said to follow. They also compare plans with a slow one that goes minute by minute. The proof of "once" rests on no segment being in a show twice, which is checked on every change.

### A reshuffle does what its preview said
**Proved:** A preview has every setup that wouldn't fit, with the right minutes. It never calls one that fits squeezed, and always does if one would newly lose a job. It names just the jobs that would be squeezed out, newly clash or newly need checking, and names a clash or a check once, given that no job or segment is there twice. Publish is only accepted if the preview is still right, for the minute that it was drawn for. It changes no job, and loses or repeats no segment. It keeps each title, length and area that the producer didn't alter, and drops or puts back no segment that they didn't touch. A show never accepts a change's id in two Publishes.

**Only tested:** Tests cover the order that a reshuffle leaves, and that each edit does what was asked. The page gives each change an id and keeps it, so that pressing Publish again doesn't repeat a reshuffle.

### Finished work is never lost
**Proved:** A ticked job is never deleted, and keeps its title, minutes, stagehand and segment. No change leaves a job without its segment, or a segment without its area. A tick is only accepted if the job's title, minutes and stagehand are as they were read, and it records the day and the use of the area that the page sent. The job needs a check exactly when its show is on another day, its segment has changed area, or another has got into that area ahead of it. An old tick that has no day always counts for the same one.

**Only tested:** The screens mark such a job "check it", and give the right reasons. A press on a job that has changed on the screen is stopped once.

### A handover moves just what was shown
**Proved:** It's only accepted from a floor manager, and only if the list that they confirmed is just the giver's unfinished jobs in that show, as they're saved. Each becomes the taker's and keeps everything else, and no other job changes. Given the jobs before and after, the warning names just the unfinished ones that would newly clash.

**Only tested:** Tests cover who can take the jobs, that a refused handover saves nothing, and that the page works out the same "after" as the server saves.

### Nobody is sent into shot
**Proved:** An accepted press is for the segment that its button named, and an accepted Back takes away just the latest press. Neither is accepted if another has come since, or changes a job. Nothing else alters the order, areas or real times of what has gone out, deletes a called show, or changes its day or times. The plan follows the presses, and runs on with the clock while a segment overruns. From a segment's press until the following one, every cue for its area is to keep out, whatever the clock says, once the page has heard of the press. No cue is "Clear" if the page reports a lost connection or another show in the studio.

**Only tested:** Tests cover noticing those two things, which jobs show a cue, the other cues, and keeping people out in a show that nobody calls. They also cover when "Go on air" is accepted, the minutes over or under, and the "is on air" and "may not be ready" notices.

### One show has the studio at a time
**Proved:** No change makes two shows share a minute that they didn't share before, by their planned times, or puts a second called show on air. A show's page is always sent word that another is on air.

**Only tested:** A change that shares no new minute is accepted, and each refusal and banner names the right show. Tests also cover the list of shows, copying one, the limits on sizes, and that no two areas have the same name.

## Known limits
**Back up before you upgrade,** since an earlier release may refuse to start on data that a newer one has saved.

During a show:
- If a device's line dies silently, its jobs can go on saying "Clear" for about 40 seconds.
- One press from a device whose clock is fast freezes every countdown, until the real time catches up.
- A job can be planned for minutes that have already gone. So a handover on air can give someone more work than they have time for, with no warning.
- A show that nobody ends keeps the next one from going on air, even on a later day, until someone presses "End show".
- "Back" doesn't ask first, even for a show that ended days ago, and that show's real end can't be restored. If the only press is taken back after the planned end, "Go on air" isn't offered again.
- After a press that "may or may not have been saved", the next press can be refused once with "Your earlier try was saved". That one did nothing, so press again.
- A show that's on air past midnight loses its card on the first screen, and is only in the table.

Jobs:
- A "check it" mark goes if the change that brought it is undone, even if the area was reset for something else meanwhile.
- If a job is marked "check it" and its stagehand has left, nobody can clear the mark or hand the job over. A job that's added to redo it counts against the window as well.
- If someone's jobs change while the floor manager's own earlier save is slow, an open handover shows the new figures, but doesn't stop to say so.
- A new crew call can squeeze a setup without warning, if a job is added as it's being saved. The panel then says so.

People:
- Disabling or demoting someone leaves alone those who have already accepted their invitations, and invitations that an earlier release saved with no sender. So look through People when someone leaves.
- The Crew tab, which is what gets printed, doesn't say who has left. Nor does the preview that puts their job back from standby.
- Two stagehands with the same name look the same in a list. Two areas can too, if one is spelled with a letter from another alphabet.

Screens:
- On a phone that's held sideways, a preview's warnings can't be read, though Publish still shows. Hold it upright.
- A long show title with no spaces makes the page wider than a phone.
- If all of a show's jobs are on standby, Crew and Setups can say that it has none.

## Finding your way
- share/ has the planning code. Start at running_order.stet and show.stet, and go on to plan.stet and preview.stet. calling.stet has the presses, cues.stet what a stagehand is told, and handover.stet what a handover would do. first_gap.stet and preview_proof.stet spell out what their claims mean.
- src/ is the server. state.stet has the data and its rules, and access.stet says who may do what. overlaps.stet keeps shows apart, presses.stet calls them, and invitations.stet knows who invited whom.
- site/ is the page, which starts in site/src/app.stet. Each tab draws a `Morning`, from morning.stet. trial.stet has an unpublished reshuffle, and changed_jobs.stet stops a press on a job that has changed.
- src/screens/ has the tests of the page, and src/helpers/ the sample shows and helpers that tests share. src/old_release/ has three small stores that earlier releases saved, for tests to start on.

`stet run --watch` serves the page at http://127.0.0.1:8081, and follows your edits. The links in printed mail still say 8080, so change that to 8081.

To look at a realistic show without typing one in, this saves a picture in tmp/screenshots:

    stet eval src/main.stet 'show = demo_show(); show.open(show.producer).screenshot("order")'

The page uses Stet's look, icons, sortable list, data table, tabs, menus, dialogs, toasts and tooltips. It leaves these:
- The data table for the running order, whose rows have to be dragged, and the sortable list for a setup's few jobs, where "Do it earlier" is enough.
- The combobox, since a studio has few enough areas and stagehands for a plain select.
- extra/zoomable, since the timeline should scroll sideways with its area names in view, and not scale.
- extra/undo, since a reshuffle is a list of changes to an order that others can change too, and not a series of copies.
- Panes and shortcuts, since there's nothing to resize, and publishing or calling a show should take a deliberate press.

## Putting it online
Stet's pages are experimental, and `stet doc KNOWN.pages` lists their known bugs.

For a hosting service, run `stet release --verify --target x86_64-linux-gnu` and then `stet deploy docker`, which adds a Dockerfile and out/backup. Ship everything in out/, and give it these settings. `stet doc DEPLOY BACKUPS` has the rest.
- HOST=0.0.0.0 serves other machines, and PORT is 8080 by default. HOSTS lists the names that people call it by, separated by commas, such as notes.example.com or a router's nas.lan or nas.fritz.box. The server refuses any other, apart from an address or a local name such as localhost.
- STET_BEHIND_PROXY=https says that a proxy in front of it handles TLS. With no proxy, as on a local network, set it to `none`. Passwords and cookies then travel unencrypted.
- DATA is the folder that it saves in, which has to be on a disk that lasts. After the first start, set DATA_THERE=1, so that it won't start empty if that disk is missing. Back it up with `out/backup --from FOLDER --to NEW_FOLDER`, and never with cp.
- ADMIN_EMAIL and ADMIN_PASSWORD add a producer, and without them a new server has none. Use an address that's yours, since its mail can reset the password. If no producer can sign in, a new address adds another.
- SMTP is the mail relay's HOST:PORT, and SMTP_LOGIN is user:password@HOST if it needs a login. MAIL_FROM is the sender's address, and SITE_URL is where a mail's links lead.
