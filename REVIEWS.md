# Reviews
These are as they were written. The questions have since been settled, and README.md's Limits has whatever still applies.

## 2027-01-08, of 4fb536d
Four bugs, all on the page. None loses saved data, and none was found in what the server saves or in who may do what.

### Bugs, worst first
Each starts from a freshly loaded sample.

**1. Wrong wording that has been restored is flagged in the margin as its own correction.**
- Input: Moira restores lesson 5's revision 1 as an improvement, with the box unticked. Ruth opens lesson 5.
- Right answer: the caution has no bar, or a plain one for revision 3. The page's key says that a bar "marks a change since revision 1, and has the number of the revision that made it", and revision 2 didn't write this wording. It removed it.
- What it did: "Steady the work with your free hand while you pare", which revision 2 corrected because it puts a hand in front of the chisel, has a red flagged bar, "Corrected in revision 2". Beside it 7A has "1 to go over", so a teacher would take the unsafe caution for the one to teach. The card on what the bars mark says "No wording differs". The ticket's case 2 does the same to step 3.3.

**2. A double click saves outdated typing that has been taken up again.**
- Input: Ruth opens Revise on lesson 2, changes step 1, types a note and clicks Manual. Dev issues a correction to step 3. Ruth goes back, chooses Improvement, and double-clicks "Issue revision".
- Right answer: nothing is saved, and she's left with the refusal and Dev's change (SPEC.md, and NOTES.md on typing that's taken up again). That's what a double click does if she never left the editor, and in the restore and reassess forms.
- What it did: it issued revision 5, merged with Dev's, and left the editor before the refusal could be read. Seen in a scene, and in 4 of 6 tries with a mouse in Chromium at desktop sizes, with the clicks 80 or 200 ms apart.

**3. Outdated typing is saved with no refusal and no notice, if another tab has opened the newer revision.**
- Input: Ruth leaves lesson 2's editor open and untouched in a background tab. Ten minutes later Dev corrects step 3. She opens the same editor in a second tab, and leaves it. The network drops. In the first tab, which still shows revision 3, she changes step 1, types a note, and closes the tab. Online again, she opens the editor, chooses Improvement and presses "Issue revision" once.
- Right answer: it's refused once and Dev's change is shown, since her typing began from revision 3 (the same rules).
- What it did: it showed no notice, and the first press issued revision 5, merged with Dev's. Seen in a scene, and in the same scene in Chromium.

**4. Typing that adds a step is refused twice when it's taken up again.**
- Input: Ruth adds a step 7 to lesson 2, types a note and clicks Manual. Dev adds a step of his own and issues it. Ruth goes back, chooses Improvement and presses "Issue revision".
- Right answer: it's refused once, the form then has both people's changes, and it can be issued (NOTES.md).
- What it did: after the first refusal the form still lacked Dev's step. The second press was refused too, and brought it in. The third saved both.

### For the owner to decide
These follow README.md and NOTES.md, but could hurt someone.
- **Should a correction cover a later revision that brings its wrong wording back?** After the restore in bug 1, Dev marks 8B taught from revision 3, and then restores revision 2 as an improvement. 7A and 8B had the same unsafe caution word for word, but only 7A is listed. Revision 1's page says that its wording has been corrected, and revision 3's doesn't. Restoring revision 1 gives the warning and the box, while restoring revision 3 gives neither, so the mistake can come back unwarned.
- **Should a ticked restore also withdraw a correction whose wording it removes, though it doesn't cover the restored revision?** Ruth makes lesson 2's revision 3 wrong since revision 2. The head restores revision 1 with the box ticked, and only revision 2 is warned of and withdrawn. 7A, 7B and 8A are still told to go over revision 3, which is no longer in the plan. That's what the ticket set out to stop.
- **Is it enough to list typing that can't be put back?** Ruth changes steps 1 and 3 of lesson 2 and leaves, and Dev removes step 3. When she returns, the notice says "Your typing is kept below", but all of it, even step 1 and the note, is only listed for her to copy.
- **Should the history have a limit?** With 1,400 corrections of the longest plan, the list of corrections was refused for lack of memory, and the register needs it. That's for good, and any one teacher could cause it.
- **Should look-alike letters count as the same?** Dev could rename himself "Ruth Okafor" with a Cyrillic "а", and the history shows people's present names.

### What else was tried, and held
- **The built server:** a visitor, a colleague's class and correction, extreme numbers, eight ticked restores at once, one sent four times, two heads demoting each other, a kill and a restart, a second server on the same folder, and a journal cut short, which it refuses to open.
- **The forms:** lost replies, reloads, an ended session, a phone's width, odd days and addresses, a class added or archived under an open dialog, and a colleague's change under each of the mark, restore and reassess forms. Two tabs with typing, and one teacher removing a step that another has changed.
- **The comparisons:** changes of only punctuation, case or spacing, and lines that move between parts of a plan. All showed but an added blank line, which is saved as a revision whose entry says "No wording differs".
- **The page's proved rule** on the three tabs, through archiving, going over and undoing. README.md's way round a catch-up that has no Undo also works.
- **Size:** with 40 lessons and 60 classes, the register took 2.8 s in Chromium. With 100 revisions, a plan of 15 steps opened in 0.2 s, and the longest plan in 18 s. Withdrawing 900 corrections at once was refused with nothing saved, as README.md says.

Not tried: a real mail relay, backups, and any browser but Chromium.

## 2027-01-08, second review, of d3372b0
The code is as the first review found it, and its findings aren't repeated. Two more bugs, both small and on the page. Neither loses data, and none was found in the server.

### Bugs, worst first
Each starts from a freshly loaded sample, and was seen both in a scene and in Chromium with the built server.

**5. A step whose wording never changed is shown in the manual as removed, and as corrected.**
- Input: Ruth revises lesson 2, and removes step 6 by mistake. She puts it back with "Add a step", in the same words and the same place. She changes step 5, and issues that as a correction. She opens lesson 2 and chooses "Changes since rev 3".
- Right answer: only step 2.5 has a bar. The page's key says that a bar "marks a change", and the card on what the bars mark lists step 5 alone.
- What it did: it drew three red bars, "Corrected in revision 4". One is on 2.5, one on the unchanged 2.6, and one on a struck-out line between them, "Removed: Hatch the waste, and have a partner check before you cut." So the page says that a correction removed a check which is still in the plan.

**6. Outdated typing is saved with no refusal and no notice, if the editor has been opened at another spelling of its address.**
- Input: Ruth opens Revise on lesson 2, changes step 1, types a note and clicks Manual. Dev corrects step 3. Ruth opens /lessons/2/revise/, with a slash at the end, and leaves it untouched. She opens /lessons/2/revise, chooses Improvement and presses "Issue revision" once.
- Right answer: it's refused once and Dev's change is shown (SPEC.md, and NOTES.md on typing that's taken up again). That's what happens without the visit in between.
- What it did: it showed no notice, and the first press issued revision 5, merged with Dev's. /lessons/02/revise does the same. It's the harm of bug 3, with one tab and no outage, but it takes an address that's typed by hand.

### For the owner to decide
Nothing in SPEC.md, README.md or NOTES.md rules these out, but they could hurt someone.
- **Should disabling a head end the invitations that they sent?** Gil, a head, invites a second address of his own as a head, and is then disabled. The link still works, and its new account demoted the head who had disabled him. Until it's used, the invitation is listed in People and can be deleted.
- **Should a class be told to go over a correction that has itself been corrected?** Dev corrects step 3 of lesson 3 again, in revision 3, and goes over that with 7B. 7B still owes revision 2, whose dialog offers the wording that's now known to be wrong, and says only that the plan "has been revised again since". After that 7B is "Caught up", though the last thing it learned was wrong.
- **Should a restore that's a correction begin as "wrong since revision 1"?** Dev restores lesson 3's revision 1 as a correction, with the box ticked, and leaves that choice alone. The form says that 7B will be let off, and also that the new correction will appear against it. 7B is then told to go over the very wording that it was taught.
- **Should a click outside a dialog throw its typing away?** A restore is refused as outdated, with its note kept. One click beside the dialog closes it without asking, and the note is gone when it's opened again.
- **Is it all right that tabs share their typing on a local network?** Over plain HTTP, which README.md offers, a second tab of an editor takes over the first one's typing, and Cancel there erases it from both. At the loopback address the first tab keeps it.
- **Should the register be usable with no mail relay?** The released server then refuses every invitation, with "This site can't send email yet", and refuses to print mail if other machines can reach it. README.md's "Until mail is set up, their links are printed in the server's log" holds for `stet run`, and it doesn't say that a relay is needed online.

### What else was tried, and held
- **Two editors at once:** 60 combinations of moving, adding, removing and rewording steps, with the first teacher staying in the editor or leaving it. No change was lost or overwritten unasked. Bug 4's second refusal also comes when her typing only moves or removes a step, and he adds one.
- **Refusals:** reloading or typing on at each stage of a clash, a second revision after "Keep mine", an edit that failed offline, a full device, and two teachers taking turns at one browser. Also forms left for 15 minutes after a colleague's change, and a "wrong since" that a colleague's flag disables under an open form.
- **Accounts and mail,** through a small relay on the loopback address: a refused address, an outage with a kill, a link used twice, invitations that were sent again, withdrawn or disabled, and restarts after the first head was demoted or ADMIN_EMAIL changed. README.md's steps for inviting someone under `stet run --watch` work.
- **In Chromium:** double clicks on Undo, Remove, Disable and the role buttons, marking by keyboard, the time zones 14 hours ahead and 11 behind, eight tabs at once, and the print styles. In scenes, a page that's open for 10 hours or through a restart still announces a correction.
- **Size and odd text:** with the longest plan, a key in the editor took under 0.1 s. With 3,000 lines in its passages all changed, its history opened in 2.5 s. Markup, emoji and extreme step ids came through whole. A space added at the end of a title, an aim or a caution shows in a comparison, though it gets no bar and can't be saved alone.

Not tried: backups, since `stet deploy docker` needs a tool that isn't installed here, a relay with TLS or a login, and any browser but Chromium.
