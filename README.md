# Magnet Seats

A web app for the labs that share a magnetic resonance scanner. There are more labs than voting seats, so the seats rotate each month, and heavy users get them more often. Any lab can propose a motion and comment. If the manager sets a discussion period, a motion can be revised and amended before the vote. The labs that were seated on the day it opened vote, and everyone sees the result. NOTES.md has the rules, and any open questions.

## Starting it

    ADMIN_EMAIL=you@example.com ADMIN_PASSWORD=choose-a-password stet run --watch

Open http://127.0.0.1:8081 and sign in with those. The overview leads you through setting up: add the labs, publish a seat plan, and invite each lab's people. People can also join by themselves, and see nothing until a manager puts them in a lab. Mail is printed in the terminal. It needs Node 22.15 or later.

A manager runs the labs, the seats and the settings, and retires a lab that has left from the Labs screen. An admin also gives roles, and can demote or disable any other admin. Managers are trusted: they decide who speaks for each lab, and under what name.

## What's proved
`stet prove` shows these for every input. A lab is "seated" in a month if a motion that's opened then gives it a vote. "Manager" includes admins, and "signed and dated" means saved under the account that did it, with the time.

**The rotation** (src/rota.stet and src/schedule.stet, with the proofs in fairness, turns and waiting.stet):
- The plan in force is the latest that has started. Each month, every one of its seats goes to a lab, and no lab holds two. A seated lab may still have nobody in it to vote.
- While one plan is in force, every lab in a group is seated equally often over a full rotation, whichever calendar month it's counted from.
- Over their full rotations, a heavy lab sits for a larger share of the months than a light one. Each plan is checked for that as it's made, and refused if it fails.
- However often the plan changes, no lab is seated while one ahead of it in the queue waits, and two labs that stay in a group are never more than one turn apart. That rests on each new plan keeping the queue's order, which is proved as it's saved.

**The result** (src/motion.stet):
- A motion passes exactly when more than half of all its seats vote yes.
- A pass, a rejection or a withdrawal stands whatever the clock says.
- Until it has a result, it's in discussion before voting starts, and open after. It has a result by its deadline, or as soon as it can't pass.
- It isn't rejected while its yes votes and the seats that haven't voted could make a majority, and it doesn't lapse before its deadline.
- A motion that has passed or been rejected ended at the first moment when the votes dated up to then were enough to decide it. One that lapsed ended at its deadline, and a withdrawn one at its withdrawal or, if that has no time, as its opening day began.
- While it's open, the rules let anyone in one of its seated labs vote, unless they've voted on it for another lab. After a pass or a rejection, they still let a lab cast its first vote, until the deadline.

**The discussion** (src/facility.stet, wording.stet and amendment.stet):
- A motion gets the days of discussion that are set when it's saved, and one more only if those would end within 24 hours.
- Until the lock, a withdrawal or a vote, the rules let the proposing lab revise its motion, up to 20 versions, and answer a waiting amendment. They let any other lab offer up to five amendments. They refuse everyone else.
- An answered amendment keeps its answer as its state. An unanswered one is out of date once another version is made. Otherwise it's waiting, until the lock, a withdrawal or a vote.

**Every change that the server can save** (src/rules.stet and src/history.stet):
- The seats of a month that has begun never change, except in the first plan's month, before any motion.
- In a new plan, the labs that stay in a group keep their order, ahead of any that are new to it.
- A motion opens with that day's seats, of which there's at least one. It has no votes and isn't withdrawn. Voting starts as its discussion ends, or at once if it has none, and closes at the end of the voting period's last day. Its seats, proposer, first wording, lock, start and deadline never change, and it's never deleted.
- A vote is cast only by someone in that lab, between the start and the deadline, and not by someone who has voted on the motion for another lab. It carries the time at which it was cast.
- Every vote on a motion is on the same wording, and is cast over 24 hours after each of its revisions, even if the clock is set back.
- Only someone in the proposing lab makes a new version, before the lock, a withdrawal or any vote. It's signed and dated, there are at most 20, and none is altered or lost.
- An amendment is offered by someone in another lab, to the current version, before the lock, a withdrawal or any vote. It's signed and dated, and a lab has at most five on a motion. It's never edited or deleted.
- Only someone in the proposing lab answers an amendment, once, while it's waiting. Accepting it makes exactly its text the next version, and no other version is credited to it.
- No vote or withdrawal changes a result, and no vote is changed once there is one. Only someone who is in its own lab at the time withdraws a motion.
- A new withdrawal is signed and dated. That record is never changed, and none is added to an older withdrawal.
- Only a manager changes the labs, who is in them, the settings, the plan or an existing account's name. Nobody turns another's mail on or off.
- Only a manager retires a lab. A retirement has the facility's day, which never changes, and is never undone.
- Nobody is ever in a retired lab. The server also tests that when it starts on another build's data.
- A retired lab has no seat from the next month on, and publishing or canceling a plan never brings it back. It keeps any seat that it has in the month of its retirement, unless that's the first plan's month and no motion has been opened.
- Only a manager or someone in a lab comments. A motion or a comment is saved under its writer's own account, and nobody deletes another's comment. A comment is saved with the version that's current.
- No account has more than 20 motions or 100 comments from one day.

**What the server is sent, and sends back** (the claims on its exports, and src/privacy.stet):
- If a motion or a vote is accepted, what's saved is the wording or the choice that was sent. A vote or a withdrawal changes the motion that it names, and no other.
- A motion comes with the lock, start and deadline that its form showed, and is saved only with those. It's sent back for its dates only if they're no longer right, and then nothing is saved or queued for mail. That the form sends the dates that it showed is only tested.
- A revision or an amendment is saved as it was sent, and only if it changes something and names the current version as its base. That the page names the version that was edited is only tested.
- A vote comes with the warning that its voter confirmed, such as "This vote passes the motion", and is saved only if that's true. The voter is asked again only if it's false, and then nothing is saved. That the page sends the warning that it showed is only tested.
- Renaming someone changes nobody else's name. Only an admin renames another manager or an admin.
- A retirement comes with the motions that its manager was shown. It's saved only if they're exactly those without a result on which the lab has a seat, each with its current title and whether the lab has voted. That the page shows that list, and sends the one that it showed, is only tested.
- Retiring a lab changes no other lab, moves nobody who is in another, and touches no motion. That each group then keeps its other labs and its number of seats is proved of the plan that's worked out, but saving that plan is only tested.
- The calendar, the overview and the labs list mark exactly the labs that are seated. The labs list has every lab, with the day of any retirement, and its first turn from this month on. If it gives no turn, the lab has none to come.
- Each lab that's sent for the roll call, the overview's seats or "Who would vote" is said to be retired exactly when it is. Where the page draws that mark is only tested.
- The server's list of motions leaves none out. Whoever is sent a motion gets its current title, its own result, when it ended, its counts of votes, and its real lock, start and deadline by the facility's clocks. Its screen is sent the current wording.
- Whoever opens a version or an amendment is sent its own text, and that of the version that it changes.
- Everyone who reads a withdrawn motion is sent who withdrew it and on which of the facility's days. If that wasn't saved, none is made up.
- The check on who may be mailed about a motion allows exactly those who are in a lab, have accepted their invitation, aren't disabled and want mail. Which mail each of them gets is only tested.
- Someone who is neither in a lab nor a manager learns nothing by asking for the labs, seats, motions, versions, amendments, comments or settings. They get the same refusal whatever is saved, from each of the 13 queries that privacy.stet lists.

**The overview's "Recent results"** (site/src/motion_lists.stet):
- Of the motions that it's given, it picks five, or all if there are fewer. They go from the latest to end, with the higher number first on a tie, and none that's left out ended later. That it's given every motion with a result is only tested.

### Where the proofs stop
- They take on trust the store's own code, sign-in and the time zone data, and say nothing of a call that panics.
- They're about the changes that this build makes, and not rows that another saved.
- They take the time from the machine. If its clock is set back past a deadline or the first of a month, a lapsed motion is open again, and that month's plan can be changed, after which a later plan may not keep the queue's order. If it's set back past a lock, a motion with no vote can be revised again. Votes are ordered by their times, so one that's cast after the clock is set back can change when a motion is taken to have ended, though never its result.
- They're about accounts, and not people. Two people can share a name, and a manager can rename an account or put it in any lab, including their own.
- They cover only the parts of a reply that are listed above. The roll call of how each lab voted, the comments, which labs the proposal form lists, the calendar's groups and counts of turns, and the names of labs and people are only tested, apart from who withdrew a motion. So is all that the page draws, including which open motions the overview shows, their order and the times of their deadlines.

## What's checked as it runs
A change that fails one of these isn't saved.
- A new motion's deadline is still to come, and any discussion leaves its first wording 24 hours to stand.
- A plan has only real labs, and those that are new to a group join it in the order that they were added.
- No two labs have the same name.

## What's only tested
- That an allowed query is answered, that an allowed plan, motion, revision, amendment, answer, vote, withdrawal, rename or retirement is accepted, and that a published plan has the groups and seats that were chosen. src/agreement.tests takes random steps over many months, and compares the server with a plain model of NOTES.md.
- That a revision or an amendment is saved only once when a reply is lost, and that its writer keeps their text when it's refused.
- Who a version or an amendment is shown to be by, the marking of what it adds and removes, and the overview's count of amendments to answer.
- That a vote or a motion is saved only once, through races, lost replies and crashes, and that a late copy of its request doesn't save a vote that was sent back for its warning, a motion for its dates or a retirement for its motions.
- That someone whose motion is sent back is told why, keeps their text and sees the new terms.
- That a retirement is saved whole or not at all through a crash or a race, isn't reported as failed when its reply is lost, and mails nobody. That its confirmation names the lab's people, and is refused if they've changed.
- That the manager's overview names or counts each lab in the rotation that nobody can sign in for.
- That the first warning which a voter is offered is true of the votes so far.
- That a plan's preview matches what's published, and the next turn that the overview gives.
- Finding the facility's date. No zone's clocks turn the date back, close a new motion, or leave its first wording under 24 hours, from 2027 to 2056.
- That visitors are refused, that an outsider learns nothing from any other export, and that only managers see email addresses. The tables are private, and a query gets the facility's rows through a `Viewer`.
- Roles, invitations, disabled accounts, the rest of the mail, and everything on the page.

Run the tests with `stet test --thorough --scripts`. A few need Chromium, and test/longest_discussion.py needs Python.

## Finding your way
- src/ is the server. Start with rota, schedule, motion, wording and amendment.stet, which are plain functions. state.stet has what's saved, rules.stet how that may change, and access.stet who may see and do what. Most other files export what a screen calls.
- site/ is the page, which starts in site/src/app.stet.
- A retirement saves a plan for next month without the lab, so the seats still follow from the plans alone. plans.stet tells that plan from a change that a manager can cancel.
- src/model.tests is the plain model. Change it when a rule changes, and don't let it call the server's code.
- src/tour.tests builds a busy facility, for looking at the screens.
- After changing a saved type, run `stet accept`. test/old_store and test/store_before_discussion have data from earlier releases, which tests open.

The page uses Stet's look, data table, diff view, dialogs, toasts, menus and combobox. It leaves out extra/sortable on purpose, since the order of a queue isn't the manager's to choose. A person's lab is picked with a plain select and not the combobox, since the list is short. The ring and the vote bars are drawn by hand, since there's no part for charts.

## Putting it online
Stet's pages are experimental, and `stet doc KNOWN.pages` lists their known bugs.

For a hosting service, run `stet release --verify --target x86_64-linux-gnu` and then `stet deploy docker`, which adds a Dockerfile and out/backup. Ship everything in out/, and give it these settings. `stet doc DEPLOY BACKUPS` has the rest.
- HOST=0.0.0.0 serves other machines, and PORT is 8080 by default. HOSTS lists the names that people call it by, separated by commas, such as notes.example.com or a router's nas.lan or nas.fritz.box. The server refuses any other, apart from an address or a local name such as localhost.
- STET_BEHIND_PROXY=https says that a proxy in front of it handles TLS. With no proxy, as on a local network, set it to `none`. Passwords and cookies then travel unencrypted.
- DATA is the folder that it saves in, which has to be on a disk that lasts. After the first start, set DATA_THERE=1, so that it won't start empty if that disk is missing. Back it up with `out/backup --from FOLDER --to NEW_FOLDER`, and never with cp.
- ADMIN_EMAIL and ADMIN_PASSWORD add an admin. Use an address that's yours, since its mail can reset the password. If no admin can sign in, a new address adds another.
- Joining, invitations and news of motions need mail. SMTP is the mail relay's HOST:PORT, and SMTP_LOGIN is user:password@HOST if it needs a login. MAIL_FROM is the sender's address, and SITE_URL is where a mail's links lead.
