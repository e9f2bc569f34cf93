# Which Version Was Taught

This is a lesson register for woodwork teachers who share one set of lesson plans, and who reach each lesson in different weeks. When one of them finds a mistake in a plan, it tells them which classes have already learned it that way, and keeps reminding each teacher until they have put it right.

The teachers sign in to it in a browser. One account is the head of department's, who invites the others and may also teach.

## The words it uses
### Plans
- The **manual** has the numbered lessons, and each lesson has a plan that any teacher can edit.
- Each edit is saved as a new, numbered **revision**, with its author and a note that says why. The old ones stay in the lesson's history.
- A revision is a **correction** if its author flags the old wording as wrong. Otherwise it's an **improvement**, which nobody has to act on.
- A mistake may not have been there from the start, so a correction says which revision the plan was **wrong since**.
- A correction **covers** the revisions that had the mistake. If revision 5 is wrong since revision 3, it covers revisions 3 and 4. It also covers any earlier one that reads the same as either of those.
- A **bar** in a plan's margin shows a passage that has changed, and has the number of the revision that changed it. A correction's bar is red.

### Classes
- The **register** is a grid of lessons and classes. When a class has had a lesson, its teacher **marks** it taught there.
- The mark **pins** the class to the revision that it received, and later edits never move that pin.
- A correction covers a class that learned a revision which it covers. The class then **owes** the correction.
- Its teacher **goes over** the correction with the class and records that, which is called a **catch-up**. The class has then learned the correction's wording too, so it will owe any later correction of that.
- Each class has a **logbook**, which lists its marks and catch-ups, and who made them or took them back.
- A class that has finished can be **archived**, which takes it out of the register and keeps its record.

### Second thoughts
- To **reassess** a revision is to change whether it's a correction, or which revision it's wrong since. That makes no new revision, and doesn't get in the way of anyone's edit.
- Turning a correction into an improvement **withdraws** it. A class that no longer owes a correction because it was reassessed is **let off**.
- To **restore** a revision is to issue its wording again, as a new revision. If a correction covers that wording, the form warns you, and has a box that you can tick to withdraw the correction too.
- An edit is **outdated** if someone has revised the lesson since you began it. It's refused once, so that you can read their change, and what you typed is kept.

NOTES.md has the exact rules.

## Trying it
This example takes one class through the main job. It uses a sample department, and keeps its data in a folder of its own, since revisions can never be deleted.

1. **Start the app.** Run this in the project's folder, and wait until it prints "Open http://127.0.0.1:8081". The first build can take a minute or two.

       DATA=tmp/trial ADMIN_EMAIL=you@example.com ADMIN_PASSWORD='a long password' stet run --watch

   Open that page, and sign in with the email address and password in the command. You are the head of department, and the register is empty.
2. **Load the sample.** Type `a long password` as the password for the sample teachers, and press "Load the sample". The register now has eight lessons and six classes.
3. **Become a teacher.** Sign out from the menu at the top right, and sign in as ruth@example.com with that password. The count beside Corrections is 3, because Ruth's classes already have three to go over. Her colleagues are dev@example.com and moira@example.com.
4. **Mark a class taught.** In the row for lesson 6, Lap joints, press "Mark taught" under 7A. The form suggests today and revision 1, so press "Pin to this revision". The cell now shows "Rev 1" and today's date.
5. **Issue a correction.** Open Manual, then Lap joints, and press "Revise". Change step 3 to `Saw the shoulder on the waste side of the line, and stop at the gauge mark.` Under "What changed, and why", type `Sawing too deep weakens the lap.` Choose "Yes, this is a correction", and the form says "So far, that's 7A." Press "Issue revision". The lesson is now at revision 2, and step 6.3 has a red bar.
6. **See who owes it.** The count beside Corrections has gone up to 4. Open Corrections, and the first entry is yours, with the words that you added. It lists only 7A, as "To go over", because no other class has had the lesson.
7. **Go over it.** Press "Go over…" beside 7A to see what to tell the class, and then press "We've gone over it". The count is 3 again, and the correction has moved to the Settled tab. In the register, 7A's cell for lesson 6 says "Caught up", and is still pinned to "Rev 1".

To run the example again, stop the app and delete tmp/trial.

For a real register, start the app with a fresh `DATA` folder and your own address and password, and don't load the sample. Invite your teachers from People, in the menu at the top right. Under `stet run`, their links are printed in the server's log until mail is set up. Inviting people online needs a mail relay (see Putting it online).

## Limits
### Corrections and restores
- "Withdraw these corrections too" is all or nothing, and is disabled if one of them is a colleague's. Restore with it unticked and withdraw your own with Reassess, or ask the head, who may withdraw them all.
- That box only withdraws the corrections that cover the restored revision. One that's wrong since a later revision is still owed, though its wording has left the plan. Its author or the head can withdraw it with Reassess.
- A correction doesn't cover a later revision that brings its wrong wording back. A class that's taught that revision owes nothing, its page doesn't say that it has been corrected, and restoring it gives no warning. When you put the wording right again, issue that as a correction that's wrong since that revision.
- A correction that's undone, and then restored as an improvement, gets a plain bar for the restore and not its red one. The classes that owe it are still told so, and the correction's own revision still shows the red bar.
- A restore that's a correction covers the restored revision after all if a later one reads the same. The form names the classes that would owe it, so choose a later "wrong since" if it names one wrongly.
- A class is still told to go over a correction that has itself been corrected, and is "Caught up" in whichever order it does them. Go over the oldest first, or teach the newest wording and then record both.
- The register doesn't try to tell which passage was wrong. Going over a revision counts as learning all of its wording, so a class may be listed under a correction for a catch-up on another step. If there's nothing to teach it, just record it as gone over.
- A catch-up has no Undo once it shows only in the logbook, as when its correction has been withdrawn, though it can still make the class owe a later one. If it was a mistake, the class's teacher can take back the lesson's mark on the class's page, and mark it again with the same revision and day. That removes all of the class's catch-ups for the lesson, so they then record the real ones again. Any others that showed only in the logbook can't be recorded again.

### Typing
- Typing that adds, moves or removes a step is refused twice if you come back to it after a colleague has added one. Nothing is lost: the second refusal brings their step into the form, and the third press issues both.
- If a colleague removes a step that you had changed while you're away from the editor, all of your typing is only listed, though the notice says that it's kept below. Copy it into the form, and discard the list.
- A click outside a dialog closes it without asking, and its note or reason is lost. After a refusal, press the dialog's button again without clicking beside it, and copy a long note first.
- Over plain HTTP, as on a local network, a second tab of an editor takes over the first one's typing, and Cancel there erases it from both. Edit a lesson in one tab, or serve the register over HTTPS.
- An edit that only adds a blank line is saved, but its comparison says "No wording differs", so say what you did in the note. A space at the end of a title, an aim or a caution shows in a comparison, though it gets no bar, and can be ignored.

### People
- Inviting people online needs a mail relay, and so does resetting a password. Without one, the released server refuses with "This site can't send email yet". Set SMTP, MAIL_FROM and SITE_URL (see Putting it online).
- An invitation from before senders were recorded still works if its sender had already been demoted by then, or disabled and enabled again. After upgrading, look at who is "Invited" in People, and delete any that you don't expect.
- Letters of different alphabets count as different, even if they look the same. So "Ruth Okafor" with a Cyrillic "а" is accepted beside the Latin one. The head can tell the two apart by their addresses in People, and ask for the name to be changed or disable the account.

### Size
- The history has no size limit, and the register, Corrections, each lesson's history and each class's page all fetch every correction. Those screens were seen to fail for everyone at about 1,300 corrections of the longest plan, and still worked at 800. That would be for good, since revisions are never removed. Forty lessons with 200 corrections and 60 classes come to 3 MB. Keep backups, and start a new register in a fresh `DATA` folder long before you near that.
- A correction that's wrong since after a class's revision makes the server compare that class's plan with every later one. With 800 revisions of the longest plan and 60 classes, that took 0.9 s, and such a reassessment took 2.5 s. If each class had also gone over 400 of them, those took 1.5 s and 2.8 s.
- Nothing limits how many corrections one restore withdraws, but a request gets 10 s of processor time. With the longest plan and 60 classes, 10 took 0.01 s and 600 took 7 s, and 800 were refused with nothing saved. If they were all wrong since after the classes' revision, 100 took 4 s and 200 were refused. Some then have to be withdrawn with Reassess first.
- Nothing limits how often a revision is reassessed. Its entries are saved together, and are all sent with it. After 1,000 with the longest reasons, the next took 30 ms, and they came to 2 MB.
- Nothing limits how many names someone goes through, and each new name is compared with all of their colleagues'. With 9,000 of the longest, a rename took 0.6 s.

## What's proved and what's tested
A proof shows that something holds in every case, while a test only tries examples.

**It's proved that the server keeps an honest record.** A past revision never changes, and a class's pin doesn't move while its mark stands. Only a class's own teacher can mark it taught or caught up. The server lists exactly the classes that owe each correction, and a class never stops owing one without a line in its logbook. The server also refuses an edit that says it was made from an outdated revision.

**Almost everything that you see in the browser is only tested.** That includes the bars, the comparisons, keeping what you typed, and knowing which revision your typing began from. Signing in, invitations and loading the sample are tested too, and not proved.

The rest of this part is the exact account.

### Proved of every change
These rules, which src/rules.stet runs from the files in src/rules/, are proved of every change except loading the sample. That calls `skip_proof`, so it's only checked as it runs, and tested. package.stet lets no other file do so.
- A past revision is never changed or removed, and a new one leaves no gap in the numbers. A first revision is never a correction, and any other correction is wrong since an earlier revision.
- A reassessment is never changed or removed. It's of a revision after the first, changes its flag or its "wrong since", and records what they were before.
- Only a revision's author or the head of department can move its "wrong since" later, or withdraw its flag.
- A revision that says it restores another has exactly that one's wording.
- Only a class's own teacher can mark it taught or caught up, or take either back.
- A mark pins a revision that exists, and the pin doesn't move while the mark stands.
- A catch-up is only recorded for a correction that covers the class. A change that records one records no other, and touches no other mark.
- A class is never removed. Only the head of department can change a colleague's class, or hand one over.
- Each mark, catch-up, undoing, letting off, hand-over, archiving and return to the register adds an entry to that class's logbook that says so. No entry records something that didn't happen, and none is changed or removed.
- A class only stops owing a correction in a way that its logbook records: it goes over it, it's let off it, or its teacher takes back the mark or the catch-up that made it owe it.
- Every revision, reassessment, mark, catch-up and logbook entry has the caller's account and the present time.
- An invitation's sender is never recorded as anyone but the caller. That each invitation is given one is only tested.
- Only the head of department can set someone else's name.
- Nobody is given a name that reads like another account's, or that has characters which can't be seen. Which names those are is only tested, and a name from before these rules stays until it's changed.
- When someone who has joined changes their name, the old one is remembered for good, and nobody else is given one that reads like it. Names that were given up before this rule aren't known.

The rules about whose class it is, whose account and time are recorded, and one catch-up at a time have an exception for the sample. In an empty register, the head may write a history in the names of accounts that the same change creates, and mark those accounts' classes.

### Proved of the calls that the page makes
These are proofs about the server. What the page sends to it, and how the page draws the answers, are only tested.

Here a correction covers revisions as it now stands, after any reassessments. It never covers one after its own, even one that restores the wrong wording. A class has learned the revision that it was taught, and each one that it has gone over.
- **Revising, and restoring with the box unticked,** are accepted exactly when they have a note, say that they were made from the newest revision, and change its wording. Spaces at either end of a passage don't count, though spaces and blank lines inside it do, and a correction has to be wrong since an earlier revision. They add one revision, with the wording, note, flag and "wrong since" that the teacher chose, and change no mark.
  - The new revision clears no correction, and such a restore changes nothing else. That revising withdraws no flag is only tested.
  - The page merges typing that's taken up again later with the newest revision, so it first asks the server whether the revision that the typing began from is the newest. That's refused exactly when it isn't, and saves nothing. That the page asks, and knows which revision to name, is only tested.
- **Restoring with the box ticked** adds the same revision, and withdraws just the corrections that the page names, with the note as their reason. Each class that owed one is let off it with a logbook line. No class is let off any other, and no pin or catch-up changes.
  - It's accepted exactly when an unticked restore would be, the form has seen as many reassessments as the lesson has, and each correction is named once, covers the restored revision and is one that this teacher may withdraw.
  - Counting the reassessments is only tested, and so is that the page names the corrections that it warned of. That a refused call saves nothing rests on the store, and is tested with crashes and disk faults.
- **Reassessing** is accepted exactly when it's of a revision after the first, the form has seen all of that revision's reassessments, and it changes the flag or "wrong since" in a way that this teacher may. It saves the choice and the reason, and changes no revision, pin or catch-up. It lets classes off no other correction, and only the author or the head can let them off this one.
- **The classes that would owe a correction** are exactly those that it would cover and that haven't gone over it. The names that a form then shows, of who begins to owe it and who is let off, are only tested.
- **Marking a class taught** is accepted exactly when it's the teacher's own class, it has no mark for that lesson, the revision exists and the day is possible in some time zone. That rules out a future day, and one before the revision was written, unless it's the first. It saves the revision and the day that were named.
- **Going over a correction** that a class owes is always accepted from its own teacher. It clears just that correction, for just that class. The class has then learned its wording, so it begins to owe any correction of that which it hasn't gone over.
- **Taking back a catch-up** makes that correction owed again if it still covers the class, and ends only what the class owed because of that catch-up alone. **Taking back a mark** removes that mark with its catch-ups, and no other.
- **The list of corrections** has every revision that's now a correction, with its "wrong since", and nothing else. Under each are exactly the classes that it covers, with the revision that each received, the day, and whether it still owes it. If a class is there only because of its catch-ups, the earliest one that's covered is named.
- **The register, and the marks beside a lesson,** have every class that isn't archived. There and on a class's own page, each mark has its real pin, exactly the corrections that the class owes, and exactly those that cover the class and have been gone over.
- **Renaming a class or handing it over** changes no mark, and takes no class out of the register. A hand-over goes to the teacher who was chosen.
- **Archiving a class or returning it** is accepted exactly from its teacher or the head, whatever it owes, and changes no mark.
- **The count beside Corrections** is never 0 while one of the teacher's current classes owes one. Its exact value is only tested.
- **A lesson's history** has every revision in order, as it was saved, with its latest assessment and every reassessment, under people's present names.

Several of these assume that the saved rows are valid (src/valid.stet). A new build checks the rows before it starts, and it's proved that passing those checks is enough.

These proofs cover the function that answers each call, for calls that don't panic or run out of time or memory (see Limits). The two calls that restore are proved to do the same as the functions in src/restoring.stet, which have the claims. The proofs trust Stet's store, and stop short of signing in and HTTP.

The one proof on the page is of which tab a correction belongs under. It's under Settled exactly when no class that's listed with it owes it, and under Still to go over exactly when a class that isn't archived does.

### Only checked on every change
- Once someone has joined, only they can change their name.
- An unused invitation's recorded sender is a head who isn't disabled.

### Only tested
All the rest: signing in, who may read what, who may invite and disable people, which invitations are withdrawn or refused, that only the head sees email addresses, the order of lists, the wording that's shown with a correction, who is shown as having flagged it, how the history says it was issued, the warnings about corrected wording, the reason for refusing a catch-up, the contents and the logbook as they're shown, the count in the question before archiving, a taught day's year, the bars and the comparisons, keeping and discarding what was typed, and everything else on the page.
- src/model.tests compares generated steps with a plain model of the rules.
- src/races.tests has people act at once on the real store, in over a hundred runs for each race. Four more races go through the whole server, and get only ten or twenty orders each.
- site/src/bars.tests checks the bars of generated histories, in which steps are reworded, moved, restored and added again.
- src/people.tests compares generated invitations and changes of role with a model, and src/two_tabs.tests has a teacher use the editor in two tabs.
- src/access.tests finds each export by itself, and fails if a visitor or a disabled teacher can use one that isn't for signing in or choosing a password.
- src/corrections.tests checks that no reply about lessons or classes grows faster than the history.
- src/old_registers.tests opens src/old_register/, which is the sample as it was saved before corrections had a "wrong since", and src/corrected_register/, which is from before catch-ups counted.
- src/sample.tests follows the example in Trying it.
- Others try outdated screens, typing that's taken up again later, lost replies, restarts and disk faults.

## The code
The server is in src/, the page is in site/src/, and share/ has the types and functions that both use. No table is private, since every teacher may read them all.

| To find | Read |
|-|-|
| What's saved | src/state.stet |
| The rules that every change must pass | src/rules.stet, and the file for each subject in src/rules/ |
| Who may do what | src/access.stet |
| Which corrections cover a class, and which it owes | src/coverage.stet |
| The terms that the claims use | src/valid.stet |
| Revising, reassessing and restoring | src/revisions.stet, src/reassessments.stet and src/restoring.stet |
| Marks and catch-ups | src/marks.stet and src/corrections.stet |
| How people's names are kept apart | src/names.stet |
| When the editor refuses outdated typing | site/src/outdated_typing.stet |
| Where the bars go | site/src/bars.stet, which follows each passage with tracing.stet and finds moved steps with moves.stet |

Most other files in src/ export the calls that the screens make. A file's tests are in the .tests file of the same name, and the tests of a screen are with the calls that it makes. The editor's typing has src/typing.tests, src/discarding.tests and src/two_tabs.tests, and the store's rules have src/state.tests.

`stet test` runs the tests, and needs Node 22.15 or later and Chromium. `stet prove` checks the proofs. After changing a saved type, run `stet accept`.

The page uses Stet's look, data_table, diff_view, sortable, dialogs, menus, tabs, toasts and tooltips. It leaves out combobox, since its few choices are short enough for a plain select. Revisions are chosen with radio buttons, so that their notes can be read without searching. Lists of lessons, classes and people use the look's `list`, as they have no columns to sort.

## Putting it online
For a hosting service, run `stet release --verify --target x86_64-linux-gnu` and then `stet deploy docker`, which adds a Dockerfile and out/backup. Ship everything in out/, and give it these settings. `stet doc DEPLOY BACKUPS` has the rest.
- HOST=0.0.0.0 serves other machines, and PORT is 8080 by default. HOSTS lists the names that people call it by, separated by commas, such as notes.example.com or a router's nas.lan or nas.fritz.box. The server refuses any other, apart from an address or a local name such as localhost.
- STET_BEHIND_PROXY=https says that a proxy in front of it handles TLS. With no proxy, as on a local network, set it to `none`. Passwords and cookies then travel unencrypted.
- DATA is the folder that it saves in, which has to be on a disk that lasts. After the first start, set DATA_THERE=1, so that it won't start empty if that disk is missing. Back it up with `out/backup --from FOLDER --to NEW_FOLDER`, and never with cp.
- ADMIN_EMAIL and ADMIN_PASSWORD add a head of department. Use an address that's yours, since its mail can reset the password. If no head can sign in, a new address adds another. Heads can demote or disable each other.
- Nobody can be invited without a mail relay. SMTP is its HOST:PORT, and SMTP_LOGIN is user:password@HOST if it needs a login. MAIL_FROM is the sender's address, and SITE_URL is where a mail's links lead.
