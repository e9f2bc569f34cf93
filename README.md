# Which Version Was Taught

A lesson register for woodwork teachers who share one set of plans. It reads like a workshop manual, with numbered lessons and revision bars in the margin. Marking a lesson taught pins the class to the revision that it received, and each later correction appears against that class until its teacher has gone over it. NOTES.md has the rules.

## Starting it

    ADMIN_EMAIL=you@example.com ADMIN_PASSWORD='a long password' stet run --watch

Open http://127.0.0.1:8081, and sign in with those as the head of department. Then do one of these:
- **Try it.** Choose a password and press "Load the sample". Sign in with it as ruth@example.com, dev@example.com or moira@example.com. Revisions are never deleted, so use a fresh `DATA` folder for your real register.
- **Use it.** Invite your teachers from People, in the account menu. Until mail is set up, their links are printed in the server's log.

`stet test` runs the tests. It needs Node 22.15 or later and Chromium. After changing a saved type, run `stet accept`.

## What's proved and what's tested
These are checked on every change (src/rules.stet). They're also proved for every mutation except loading the sample, which calls `skip_proof`, and so is only checked and tested.
- A past revision is never changed or removed, and a new one leaves no gap in the numbers.
- A revision that says it restores another has exactly that one's wording.
- Only a class's own teacher can mark it taught or caught up, or take either back.
- A mark pins a revision that exists, and the pin doesn't move while the mark stands. A catch-up is only recorded for a later correction.
- Each change to a mark adds an entry to the class's logbook, and no entry is changed or removed. What the entry says is only tested.
- Only the head of department can change a colleague's class, or hand one over.
- Every revision, mark, catch-up and logbook entry has the caller's name and the present time.

The rules about whose class it is and whose name is recorded have one exception, for the sample. In an empty register, the head may write a history for people who didn't yet have an account.

These are proved of one function each:
- `State.outstanding` lists every later correction that a class hasn't gone over, and nothing else. That the screens show its answer is only tested.
- `revisions.append` refuses an edit that's based on a superseded revision, and never takes one of that lesson's corrections off that list. It saves any edit of the newest revision that changes the wording. Comparing the wording, and passing it the revision that the teacher saw, are only tested.

All the rest is only tested: signing in, who may read what, dates, the bars and the comparisons, keeping what was typed after a refusal, and everything else on the page. The tests include people acting at once, outdated screens, lost replies, restarts and disk faults.

## The code
Start at src/state.stet for the data, src/rules.stet for its rules, and src/access.stet for who may do what. The other files in src/ export what the screens in site/src/ call, and share/ has the types that both use. No table is private, since every teacher may read them all.

The page uses Stet's look, data_table, diff_view, sortable, dialogs, menus, tabs, toasts and tooltips. It leaves out combobox, since its few choices are short enough for a plain select. Lists of lessons, classes and people use the look's `list`, as they have no columns to sort.

## Putting it online
For a hosting service, run `stet release --verify --target x86_64-linux-gnu` and then `stet deploy docker`, which adds a Dockerfile and out/backup. Ship everything in out/, and give it these settings. `stet doc DEPLOY BACKUPS` has the rest.
- HOST=0.0.0.0 serves other machines, and PORT is 8080 by default. HOSTS lists the names that people call it by, separated by commas, such as notes.example.com or a router's nas.lan or nas.fritz.box. The server refuses any other, apart from an address or a local name such as localhost.
- STET_BEHIND_PROXY=https says that a proxy in front of it handles TLS. With no proxy, as on a local network, set it to `none`. Passwords and cookies then travel unencrypted.
- DATA is the folder that it saves in, which has to be on a disk that lasts. After the first start, set DATA_THERE=1, so that it won't start empty if that disk is missing. Back it up with `out/backup --from FOLDER --to NEW_FOLDER`, and never with cp.
- ADMIN_EMAIL and ADMIN_PASSWORD add a head of department. Use an address that's yours, since its mail can reset the password. If no head can sign in, a new address adds another. Heads can demote or disable each other.
- SMTP is the mail relay's HOST:PORT, and SMTP_LOGIN is user:password@HOST if it needs a login. MAIL_FROM is the sender's address, and SITE_URL is where a mail's links lead.
