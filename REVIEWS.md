# Reviews

## 2027-01-08, of 4fb536d
Four bugs, all on the page. None loses saved data, and none was found in what the server saves or in who may do what.

### Bugs, worst first
Each starts from a freshly loaded sample.

**1. Wrong wording that has been restored is flagged in the margin as its own correction.**
- Input: Moira restores lesson 5's revision 1 as an improvement, with the box unticked. Ruth opens lesson 5.
- Right answer: the caution has no bar, or a plain one for revision 3. The page's key says that a bar "marks a change since revision 1, and has the number of the revision that made it", and revision 2 didn't write this wording. It removed it.
- What it did: "Steady the work with your free hand while you pare", which revision 2 corrected because it puts a hand in front of the chisel, has a red flagged bar, "Corrected in revision 2". Beside it 7A has "1 to go over", so a teacher would take the unsafe caution for the one to teach. The card on what the bars mark says "No wording differs". The ticket's case 2 does the same to step 3.3.

**2. A double click saves outdated typing that has been taken up again.**
- Input: Ruth opens Revise on lesson 2, changes step 1, types a note and clicks Manual. Dev issues a correction to step 3. Ruth goes back, chooses Improvement, and double-clicks "Issue revision".
- Right answer: nothing is saved, and she's left with the refusal and Dev's change (SPEC.md, and NOTES.md on typing that's taken up again). That's what a double click does if she never left the editor, and in the restore and reassess forms.
- What it did: it issued revision 5, merged with Dev's, and left the editor before the refusal could be read. Seen in a scene, and in 4 of 6 tries with a mouse in Chromium at desktop sizes, with the clicks 80 or 200 ms apart.

**3. Outdated typing is saved with no refusal and no notice, if another tab has opened the newer revision.**
- Input: Ruth leaves lesson 2's editor open and untouched in a background tab. Ten minutes later Dev corrects step 3. She opens the same editor in a second tab, and leaves it. The network drops. In the first tab, which still shows revision 3, she changes step 1, types a note, and closes the tab. Online again, she opens the editor, chooses Improvement and presses "Issue revision" once.
- Right answer: it's refused once and Dev's change is shown, since her typing began from revision 3 (the same rules).
- What it did: it showed no notice, and the first press issued revision 5, merged with Dev's. Seen in a scene, and in the same scene in Chromium.

**4. Typing that adds a step is refused twice when it's taken up again.**
- Input: Ruth adds a step 7 to lesson 2, types a note and clicks Manual. Dev adds a step of his own and issues it. Ruth goes back, chooses Improvement and presses "Issue revision".
- Right answer: it's refused once, the form then has both people's changes, and it can be issued (NOTES.md).
- What it did: after the first refusal the form still lacked Dev's step. The second press was refused too, and brought it in. The third saved both.

### For the owner to decide
These follow README.md and NOTES.md, but could hurt someone.
- **Should a correction cover a later revision that brings its wrong wording back?** After the restore in bug 1, Dev marks 8B taught from revision 3, and then restores revision 2 as an improvement. 7A and 8B had the same unsafe caution word for word, but only 7A is listed. Revision 1's page says that its wording has been corrected, and revision 3's doesn't. Restoring revision 1 gives the warning and the box, while restoring revision 3 gives neither, so the mistake can come back unwarned.
- **Should a ticked restore also withdraw a correction whose wording it removes, though it doesn't cover the restored revision?** Ruth makes lesson 2's revision 3 wrong since revision 2. The head restores revision 1 with the box ticked, and only revision 2 is warned of and withdrawn. 7A, 7B and 8A are still told to go over revision 3, which is no longer in the plan. That's what the ticket set out to stop.
- **Is it enough to list typing that can't be put back?** Ruth changes steps 1 and 3 of lesson 2 and leaves, and Dev removes step 3. When she returns, the notice says "Your typing is kept below", but all of it, even step 1 and the note, is only listed for her to copy.
- **Should the history have a limit?** With 1,400 corrections of the longest plan, the list of corrections was refused for lack of memory, and the register needs it. That's for good, and any one teacher could cause it.
- **Should look-alike letters count as the same?** Dev could rename himself "Ruth Okafor" with a Cyrillic "а", and the history shows people's present names.

### What else was tried, and held
- **The built server:** a visitor, a colleague's class and correction, extreme numbers, eight ticked restores at once, one sent four times, two heads demoting each other, a kill and a restart, a second server on the same folder, and a journal cut short, which it refuses to open.
- **The forms:** lost replies, reloads, an ended session, a phone's width, odd days and addresses, a class added or archived under an open dialog, and a colleague's change under each of the mark, restore and reassess forms. Two tabs with typing, and one teacher removing a step that another has changed.
- **The comparisons:** changes of only punctuation, case or spacing, and lines that move between parts of a plan. All showed but an added blank line, which is saved as a revision whose entry says "No wording differs".
- **The page's proved rule** on the three tabs, through archiving, going over and undoing. README.md's way round a catch-up that has no Undo also works.
- **Size:** with 40 lessons and 60 classes, the register took 2.8 s in Chromium. With 100 revisions, a plan of 15 steps opened in 0.2 s, and the longest plan in 18 s. Withdrawing 900 corrections at once was refused with nothing saved, as README.md says.

Not tried: a real mail relay, backups, and any browser but Chromium.
