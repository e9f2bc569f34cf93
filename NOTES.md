# Notes

## Open questions
- Should a correction get its red bar back if its own wording is restored after it was undone? Say that revision 3 restores revision 1 over the correction in revision 2, and revision 4 restores revision 2 as an improvement. The ticket says that the corrections in between no longer give a red bar, so for now it's a plain one for revision 4. The classes that owe revision 2 are still told so.

## Rules that must always hold
Who may see and do what:
- A visitor sees nothing but the sign-in form. Nobody joins without an invitation.
- Every teacher can read every plan, its history and every class's record, and can add, revise and restore plans.
- Any teacher can flag an improvement as a correction, or move a correction's "wrong since" earlier. Only the revision's author or the head of department can move it later, or withdraw the flag, even by a restore.
- Only a class's own teacher can mark it taught or caught up, or take either back. The head of department can't do it for them.
- A teacher adds, renames and archives their own classes. The head of department can rename or archive anyone's, and only they can hand a class to another teacher, which its logbook records.
- Only the head of department invites and disables people, sees their email addresses, and loads the sample.
- Nobody joins by an invitation whose sender has since been disabled or demoted.

Plans:
- A past revision is never changed or removed.
- Each revision records who saved it and when. Nobody can save anything in a colleague's name.
- Nobody takes, or is invited under, a name that reads like a colleague's, or that has characters which can't be seen. Once someone has joined, only they can change their name.
- Nobody is given a name that reads like one that a colleague has had since joining.
- A lesson's revisions are numbered from 1 with no gaps, so the wording before each edit is always there.
- Restoring a revision adds a new one, with exactly the old wording.
- A restore and its withdrawals are saved together, or none of them is.
- A restore never withdraws a correction that its form didn't show, or any when the box is unticked.
- An edit made from an outdated copy is refused. What was typed is kept, and the colleague's change is shown.
- Typing that began from an outdated revision is never saved until it has been refused, the colleague's change has been shown, and its author has pressed again. A double click counts as one press.
- A red bar never marks a passage that has gone back to what that correction replaced.
- A reassessment changes no past revision, and is itself never changed or removed. It records who made it, when, from what to what, and why.

Classes:
- Marking a lesson taught pins the class to the revision that it received, and no later edit or reassessment moves the pin.
- A correction is wrong since an earlier revision. It covers that one, every later one before its own, and any still earlier one that reads the same as one of those.
- A correction covers a class that's pinned to a revision that it covers, or that has gone over one, whether before the correction or after. Merely owing that revision isn't enough.
- A class owes exactly the corrections that now cover it and that it hasn't gone over, whenever it was marked.
- A class never stops owing a correction without a line in its logbook that says who ended it.
- Going over one correction never clears another.
- A correction is never shown as settled while any class owes it.
- A class is never removed. It never leaves the register, or returns to it, without its logbook saying who did that.
- Whatever is marked or taken back adds a line to the class's logbook that says so. A line records only what happened, and is never changed or removed.

The sample:
- It loads only into a register that has no lessons and no classes. It's the one change that may write a history in other people's names, and only in those of the accounts that it creates.

## Other rules
- There's a head of department, who may also teach. They may hand a class to themselves, since that's logged.
- A new lesson takes the next number and keeps it. Lessons aren't deleted or renumbered.
- Every edit needs a note that says why, and has to change some wording. Spaces at either end of a passage don't count, but those inside it do, and so do blank lines.
- The author of an edit or a restore has to say whether it's a correction, and if so since which revision the plan was wrong. The restore form begins at the revision after the restored one, and the Revise form at revision 1. Corrections from before this was asked are wrong since revision 1.
- Any revision but the first can be reassessed, any number of times. That needs a reason, with a note's limits, and has to change the flag or "wrong since". It makes no revision, and no open edit outdated.
- The form disables the choices that only the author or the head may make, and says who that is. Someone else who flagged it can't withdraw their own flag.
- A reassessment is refused once if that revision has been reassessed since the form was opened, even if it's now back as it was. The reason and the choices are kept, and the colleague's entries are shown.
- Beforehand, a form names the classes that would begin to owe a correction or be let off it, including archived ones. A class that has gone over it is neither.
- Everything follows a revision's latest assessment, and the history also shows how it was issued and each reassessment. Corrections are ordered by when each last became one, so moving "wrong since" doesn't reorder them.
- A correction that was flagged afterwards is shown with who last flagged it and why.
- A class that's let off a correction that it owed gets a logbook line, even if it's archived, and isn't shown as caught up. Going over it is then refused, with who let the class off and why, and a dialog for that stays open to say so.
- A class that was let off before catch-ups counted owes the correction again if it went over a revision that's covered. Its logbook keeps the line.
- A catch-up is kept while the correction doesn't cover the class, but shows only in the logbook, and has no Undo. The class has still learned that wording, so later corrections of it cover the class. It's shown as caught up again if it's covered again.
- A class that's listed under a correction, or among those to go over, only because of a catch-up has that beside its pin, as in "went over rev 2". If several count, it's the earliest revision.
- Taking a catch-up back ends whatever the class owed only because of it, with no logbook line but the usual one. Its other catch-ups stay. Going over such a correction is then refused, with who took the catch-up back.
- If a restore brings back a revision that a correction covers, the teacher is warned and may go on, and a class that's then taught it owes nothing until there's another.
- Under those warnings is one box, "Withdraw these corrections too", which always starts unticked. Ticked, the restore also withdraws each of their flags, as a reassessment by whoever restored, with the note as its reason. Pins and catch-ups stay, and the new revision is of the kind that was chosen.
- While that box is ticked, the form names the classes that would be let off, each once and including archived ones, or says that none would be.
- The box is disabled if the teacher may not withdraw one of those corrections, and the form says who may. If it was ticked before that one came, it stays ticked, and the restore is refused until it's unticked.
- A ticked restore is also refused once if any revision of the lesson has been reassessed since the form was opened, even if that has taken away the last warning, and the box with it. The note and the choices are kept, and the new revisions and reassessments are shown.
- The bars know a step by its wording first, so one that's removed and added again in the same words, or typed again further down to make room, is the same step.
- A step that's rewritten in place shows once, as changed, and so does a title, an aim or a caution of one line. If little of its wording stays, the whole of the old and the new are shown. One that's both moved and thoroughly rewritten may show as removed and added.
- A class has one mark for each lesson. Its teacher says which revision it received, which needn't be the newest.
- The revision that was in use on the day is suggested, or an older one if that's open. Otherwise, if the plan was revised on that day, the teacher has to choose. Their choice stands if they then change the day, unless that revision hadn't been written by it.
- A mark can't be for a future day, or for a day before its revision was written. A first revision is excepted from that last, since it may have been in use on paper. The server allows for any time zone.
- A taught day is shown with its year, unless that's the present year where the reader is.
- A teacher can take back a mark. Its catch-ups, and the corrections that it owed, go with it.
- A lesson that's open doesn't change when a colleague revises it. It says that it has been superseded, and that it has been corrected if a correction covers it.
- Unless the reader chooses, the bars mark what has changed since the oldest revision that a class in the register was taught, or else since the previous one.
- A passage that reads as in the revision compared with, and hasn't moved, has no bar. Any other's bar names the newest correction that changed it, or failing that the newest revision that did.
- When a revision takes a passage back to any earlier wording, the corrections since it last read that way no longer give it a red bar. Other rewording doesn't hide a correction. A move only counts while the step is still on its new side of one that it passed.
- After an outdated edit is refused, the form has both people's changes, and asks which to keep where they overlap. It can then be issued.
- Typing that's taken up again later is refused once if the plan has been revised since the revision that its tab showed when it began, even after a sign-out. If that isn't known, it counts as the first, and if the device has several tabs' typing for the lesson, all of it counts as being as old as the oldest. The note is kept and discarded with the plan's typing, and is shown to nobody else. The choice of correction or improvement, and "wrong since", aren't kept through a sign-out.
- Discard takes away any refusal, and starts the editor afresh from the newest revision. Any later one gets the next edit refused once. Starting afresh waits until the device has no other unsaved typing for the lesson, such as another tab's, which takes the place of what was discarded.
- An archived class leaves the register and the counts. Its corrections still show on its own page and under each correction, and one that only archived classes owe is under "Left with archived classes".
- A class can be archived while it owes corrections, and the question beforehand says how many. Archiving or returning it adds no logbook line if nothing changes, and archivings from before they were logged have none.
- Two classes may have the same name.
- People's names are compared by their letters, accents and digits, ignoring case. An invitation holds its name until it's withdrawn, or sent again under another. If the name of a sample teacher or of a head from ADMIN_EMAIL is taken, or has been, it gets a number.
- Disabling or demoting a head withdraws each unused invitation that they were the last to send, or whose sender isn't known, which frees its name and address. Reinstating them brings none back. Someone who is only invited as a head has sent none, so changing them withdraws none.
- An invitation whose sender isn't known is refused while a head is disabled, and is withdrawn if that head is enabled. Sending it again makes it work.
- Someone may go back to a name that they've had. Names that were given up before they began to be remembered are free. The history shows people's present names.
- A class is only handed to someone who can sign in.
