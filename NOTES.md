# Notes
README.md explains the words that these rules use, and lists the program's limits.

## Rules that must always hold
### Who may do what
- A visitor sees nothing but the sign-in form. Nobody joins without an invitation, or by one whose sender has since been disabled or demoted.
- Every teacher can read every plan, its history and every class's record, and can add, revise and restore plans.
- Any teacher can flag an improvement as a correction, or move a correction's "wrong since" earlier. Only the revision's author or the head of department can move it later, or withdraw the flag, even by a restore.
- Only a class's own teacher can mark it taught or caught up, or take either back. The head can't do it for them.
- A teacher adds, renames and archives their own classes. The head can rename or archive anyone's, and only they can hand a class to another teacher.
- Only the head invites and disables people, sees their email addresses, and loads the sample.
- Nobody can save anything in a colleague's name. The sample is the one exception: it loads only into a register that has no lessons and no classes, and writes only in the names of the accounts that it creates.

### Names
- Nobody takes, or is invited under, a name that has characters which can't be seen, or that reads like one that a colleague has or has had since joining.
- Once someone has joined, only they can change their name.

### Plans
- A past revision is never changed or removed, and records who saved it and when. A lesson's revisions are numbered from 1 with no gaps, so the wording before each edit is always there.
- A reassessment changes no revision, and is itself never changed or removed. It records who made it, when, from what to what, and why.
- Restoring a revision adds a new one, with exactly the old wording. It withdraws no correction that its form didn't show, and none if the box is unticked. It's saved together with its withdrawals, or not at all.
- An edit that began from an outdated revision is never saved until it has been refused, with what was typed kept and the colleague's change shown, and its author has pressed again. A double click counts as one press.
- A red bar never marks a passage that has gone back to what that correction replaced.

### Classes
- Marking a lesson taught pins the class to the revision that it received, and no later edit or reassessment moves the pin.
- A correction is wrong since an earlier revision. It covers that one, every later one before its own, and any still earlier one that reads the same as one of those.
- A correction covers a class that's pinned to a revision that it covers, or that has gone over one, whether before the correction or after. Merely owing that revision isn't enough.
- A class owes exactly the corrections that now cover it and that it hasn't gone over, whenever it was marked. Going over one never clears another, and none is shown as settled while any class owes it.
- A class is never removed. Its logbook says who marked it or took anything back, who ended its owing a correction, who handed it over, and who took it out of the register or returned it. A line records only what happened, and is never changed or removed.

## Other rules
### Revising
- A new lesson takes the next number and keeps it. Lessons aren't deleted or renumbered.
- The author of an edit or a restore has to say whether it's a correction. "Wrong since" begins at revision 1 in the Revise form, and at the revision after the restored one in the restore form. Corrections from before this was asked are wrong since revision 1.
- Typing is as old as the revision that its tab showed when it began, even if it's taken up again later or after a sign-out. If that isn't known, it counts as the first, and several tabs' typing for one lesson all counts as being as old as the oldest. Outdated typing is refused once. The form then has both people's changes, and asks which to keep where they overlap.
- The note is kept and discarded with the plan's typing, and is shown to nobody else. The choice of correction or improvement, and "wrong since", aren't kept through a sign-out.
- Discard takes away any refusal, and starts the editor afresh from the newest revision, so any later one gets the next edit refused once. If the device has other unsaved typing for the lesson, that takes the place of what was discarded, and starting afresh waits until it has gone too.

### Reassessing and restoring
- A reassessment needs a reason, with a note's limits. The form disables the choices that only the author or the head may make, and says who that is. Someone else who flagged a revision can't withdraw their own flag.
- Before a correction is issued, reassessed or withdrawn by a restore, the form names the classes that would begin to owe it or be let off it, each once and including archived ones, or says that there are none. A class that has gone over it is neither.
- Everything follows a revision's latest assessment, and the history also shows how it was issued. A correction that was flagged afterwards is shown with who last flagged it and why. Corrections are ordered by when each last became one, so moving "wrong since" doesn't reorder them.
- The restore form warns of each correction that covers the restored revision, and the teacher may go on. Under the warnings is one box, "Withdraw these corrections too", which always starts unticked. If the teacher may not withdraw one of them, the form says who may. A tick from before that one came stays, and the restore is refused until it's unticked.
- A reassessment is refused once if its revision has been reassessed since the form was opened, and a ticked restore if any of the lesson's has. That holds even if things are now back as they were, or the last warning has gone and the box with it. What was typed and chosen is kept, and the colleague's entries are shown.

### Marks and catch-ups
- A class has one mark for each lesson, and its teacher says which revision it received. The one that was in use on the day is suggested, or an older one if that's open. Otherwise, if the plan was revised on that day, the teacher has to choose. Their choice stands if they then change the day, unless that revision hadn't been written by it.
- A taught day is shown with its year, unless that's the present year where the reader is.
- A class that's let off a correction isn't shown as caught up. Going over it is then refused, with who let the class off and why, and a dialog for that stays open to say so.
- A catch-up shows only in the logbook while its correction doesn't cover the class, and shows as caught up again if it's covered again.
- A class that's listed with a correction only because of a catch-up has that beside its pin, as in "went over rev 2". Taking the catch-up back adds no logbook line but the usual one, and going over that correction is then refused, with who took it back.
- An archived class leaves the register and the counts, and the question beforehand says how many corrections it owes. Those still show on its own page and under each correction, and one that only archived classes owe is under "Left with archived classes". Archiving or returning a class adds no logbook line if nothing changes.
- Two classes may have the same name. A class is only handed to someone who can sign in, and the head may hand one to themselves.

### Bars and comparisons
- A lesson that's open doesn't change when a colleague revises it. It says that it has been superseded, and that it has been corrected if a correction covers it.
- Unless the reader chooses, the bars mark what has changed since the oldest revision that a class in the register was taught, or else since the previous one.
- A passage that reads as in the revision compared with, and hasn't moved, has no bar. Any other's bar names the newest correction that changed it, or failing that the newest revision that did.
- When a revision takes a passage back to any earlier wording, the corrections since it last read that way no longer give it a red bar. Other rewording doesn't hide a correction. A move only counts while the step is still on its new side of one that it passed.
- The bars know a step by its wording first, so one that's removed and added again in the same words, or typed again further down to make room, is the same step.
- A step that's rewritten in place shows once, as changed, and so does a title, an aim or a caution of one line. If little of its wording stays, the whole of the old and the new are shown. One that's both moved and thoroughly rewritten may show as removed and added.

### People
- Names are compared by their letters, accents and digits, ignoring case. Someone may go back to a name that they've had, and an invitation holds its name until it's withdrawn, or sent again under another. If the name of a sample teacher or of a head from ADMIN_EMAIL is taken, or has been, it gets a number.
- Disabling or demoting a head withdraws each unused invitation that they were the last to send, or whose sender isn't known, which frees its name and address. Reinstating them brings none back. Someone who is only invited as a head has sent none, so changing them withdraws none.
- An invitation whose sender isn't known is refused while a head is disabled, and is withdrawn if that head is enabled. Sending it again makes it work.
