# Magnet Seats

Magnet Seats is a web app in which the labs that share a magnetic resonance scanner decide its policies. There are more labs than voting seats, so the seats rotate each month, and heavy users get them more often. Any lab can propose a motion and comment on one. If the manager sets a discussion period, a motion can be revised and amended before the vote. The labs that were seated on the day it opened then vote, and everyone sees the result.

A manager runs the labs, the seats and the settings, and retires a lab that has left. An admin is a manager who also gives roles. Managers are trusted: they decide who speaks for each lab and under what name, and may put any account in any lab, including their own. People can be invited or join by themselves, and a newcomer sees nothing until a manager puts them in a lab.

SPEC.md is the owner's brief, and NOTES.md has the rules in full.

## From an empty server to a motion that has passed
You need Stet, and Node 22.15 or later. Start the app from this folder:

    ADMIN_EMAIL=you@example.com ADMIN_PASSWORD=choose-a-password stet run

It saves in the folder data/, which it makes, and prints its mail in the terminal in place of sending it.

1. Open http://127.0.0.1:8080, and sign in as `you@example.com` with the password `choose-a-password`.
2. Go to **Labs**, and press **Add labs**. Add `Ames`, `Bell` and `Cruz` in that order, and press **Done**.
3. Go to **Seat plan**. Mark Ames as **Heavy** and the other two as **Light**, give each group 1 seat, and press **Publish now**. Ames and Bell are seated this month, and Cruz takes Bell's seat next month.
4. Go to **People**. Press **Choose a lab** in your own row, pick Ames, and press **Save**.
5. Press **Invite someone**. Enter the name `Bo` and the address `bo@example.com`, pick Bell, and press **Send invitation**.
6. Go to **Motions**, and press **Propose a motion**. Enter the title `Quiet hours` and the wording `No scans after ten.`, and press **Open for voting**.
7. Press **Vote yes**, and then **Cast the vote**. The screen says "It needs a yes from 2 of its 2 seats, and has 1 so far."
8. Open the link in Bo's invitation, which is in the terminal. Choose a password of at least 8 characters, press **Set password** and **Sign in with it**, and sign in as `bo@example.com`.
9. Press **Read and vote**, **Vote yes** and **Cast the vote**. The motion is now marked **Passed**.

## What's proved, and what's only tested
In short, it's proved that the seats rotate fairly, that a motion passes only with a majority of its own seats, and that the server can't save a vote for the wrong lab or, while its clock is right, rewrite a result. What the page draws and sends, what each mail says, signing in, and recovering from a crash are only tested. So is the fact that an allowed request is accepted.

    stet prove --thorough
    stet test --thorough --scripts

The first command checks the proofs, and the second runs the tests. A few tests need Chromium, and one needs Python.

### Proved
These hold for every input, and for every change that the server can save. Here "manager" includes admins, and "signed" means saved under the account that did it, with the time.

**Seats**
- Each month, every seat of the plan in force goes to a lab, and no lab holds two.
- While one plan is in force, every lab in a group is seated equally often over a full rotation. A heavy lab sits for a larger share of the months than a light one, because each plan is checked for that as it's made.
- However often the plan changes, the labs that stay in a group keep their order, ahead of any that are new to it, and are never more than one turn apart.
- The seats of a month that has begun never change, except in the first plan's month, before any motion.

**Motions and votes**
- A motion opens with that day's seats, no votes, and the periods of discussion and voting that are set, with one more day only if the discussion would end within 24 hours. It's saved only with the dates that the form sent, and is sent back for them only if they're no longer right. Its seats, proposer, first wording and dates never change, and it's never deleted.
- A motion passes exactly when more than half of all its seats vote yes. It isn't rejected while its yes votes and the seats that haven't voted could make a majority. It doesn't lapse early, and has a result by its deadline.
- A vote is signed, and is cast only by someone in that lab, between the start and the deadline. Nobody votes for two labs on one motion.
- A vote is saved as it was sent, and only if the warning that came with it, such as "This vote passes the motion", is true.
- No vote or withdrawal changes a result, and no vote is changed once there is one. Only someone in the proposing lab withdraws a motion, and a new withdrawal is signed for good.

**Wording and comments**
- Only the proposing lab makes a new version or answers an amendment, and only another lab offers one. Each is signed, is saved as it was sent, and comes before the lock, a withdrawal or any vote.
- No version or amendment is altered or lost, and an answer is final. Accepting an amendment makes exactly its text the next version.
- Every vote on a motion is on the same wording, and comes over 24 hours after each revision.
- Only a manager or someone in a lab comments, under their own account, and nobody deletes another's comment.
- Nobody goes over the limits on versions, amendments, motions or comments.

**Labs and people**
- Only a manager changes the labs, who is in them, the settings, the plan or an existing account's name. Only an admin renames another manager or an admin, and nobody turns another's mail on or off.
- A lab is retired only if the request lists exactly the unfinished motions on which it has a seat. A retirement is never undone, and changes no other lab and no motion.
- Nobody is ever in a retired lab. It has no seat from the next month on, and no plan brings it back.

**The server's replies**
- Someone who is neither in a lab nor a manager gets the same refusal, whatever is saved, from each of the 13 queries that src/privacy.stet lists.
- The calendar, the overview and the list of labs mark exactly the labs that are seated. The list has every lab, with its next turn and the day of any retirement. A lab on a roll call, on the overview or under "Who would vote" is said to be retired exactly when it is.
- The list of motions leaves none out. Each comes with its current title, result, counts of votes and dates, and with the moment that it ended. A motion, a version or an amendment that's opened comes with its own text, and a withdrawal with the signature that was saved.

**The page and the mail**
- Of the motions that it's given, "Recent results" picks the five that ended last, in order.
- The check on who may be mailed about a motion allows exactly those who are in a lab, have accepted their invitation, aren't disabled and want mail.

### Where the proofs stop
- They take on trust the store's own code, signing in and the time zone data. They say nothing of a call that panics, or of rows that another build saved.
- They take the time from the machine. If its clock is set back, a lapsed motion can be open again, an open one can be back in discussion, one with no vote can be revised again, and a month's plan can be changed again, after which a later plan may not keep the queue's order. A vote that's cast then can change when a motion is taken to have ended, though never its result.
- They're about accounts, and not people. A seated lab may have nobody in it to vote.

### Checked on every change, but not proved
A change that fails one of these checks isn't saved.
- A new motion's deadline is still to come, and any discussion leaves its first wording 24 hours to stand.
- A plan has only real labs, and those that are new to a group join it in the order that they were added.
- No two labs have the same name.

### Only tested
- The server accepts what's allowed, and saves the groups and seats that were chosen, or that a retirement leaves. src/agreement.tests takes random steps over many months, and compares the server with a plain model of NOTES.md.
- Races, lost replies and crashes don't save anything twice or in part. A late copy of a request doesn't save a vote that was sent back for its warning, a motion for its dates, or a retirement for its motions.
- The page sends back the dates, the warning, the version or the list of motions that it showed. It draws what it's sent, and keeps a writer's text when they're refused.
- The rest of each reply is right, such as names, comments, how each lab voted, the first warning that a voter is offered, a plan's preview and the labs that the proposal form lists.
- Each mail has the right text, and goes to the right people at the right time.
- Visitors are refused, an outsider learns nothing from any other export, and only managers see email addresses. Roles, invitations and disabled accounts work as NOTES.md says.
- No zone's clocks turn the date back, close a new motion, or leave its first wording under 24 hours, from 2027 to 2056.
- Data from earlier releases still opens, and its queued mail goes out.

## Finding your way
- src/ is the server. Start with rota, schedule, motion, wording and amendment.stet, which are plain functions. state.stet has what's saved, rules.stet says how that may change, and access.stet says who may see and do what. Most other files export what a screen calls.
- fairness, turns, waiting, history and privacy.stet have only proofs.
- site/ is the page, which starts in site/src/app.stet. share/ has the few things that both sides use.
- A retirement saves a plan for next month without the lab, so the seats still follow from the plans alone. plans.stet tells that plan from a change that a manager can cancel.
- Tests take their starting points from src/scenes.tests, and their shared steps from src/helpers.tests. src/tour.tests follows the example above, and builds a busy facility for looking at the screens.
- src/model.tests is the plain model. Change it when a rule changes, and don't let it call the server's code.
- `stet run --watch` shows each edit as you make it, at http://127.0.0.1:8081. The links in its mail say 8080, so change that to 8081 before you open one.
- After changing a saved type, run `stet accept`. The folders in test/ have data from earlier releases, which tests open.

The page uses Stet's look, data table, diff view, dialogs, toasts, menus and combobox. It leaves out extra/sortable on purpose, since the order of a queue isn't the manager's to choose. A person's lab is picked with a plain select and not the combobox, since the list is short. The ring and the vote bars are drawn by hand, since there's no part for charts.

## Putting it online
Stet's support for web pages is still experimental.

Run `stet release` to build the server into out/. For a hosting service, run `stet release --verify --target x86_64-linux-gnu` and then `stet deploy docker`, which adds a Dockerfile and out/backup. Not every copy of Stet can run that last command. Ship everything in out/, and give it these settings.
- HOST=0.0.0.0 serves other machines, and PORT is 8080 by default. HOSTS lists the names that people call it by, separated by commas, such as seats.example.com. The server refuses any other, apart from an address or a local name such as localhost.
- STET_BEHIND_PROXY=https says that a proxy in front of it handles TLS. With no proxy, as on a local network, set it to `none`. Passwords and cookies then travel unencrypted.
- DATA is the folder that it saves in, which has to be on a disk that lasts. After the first start, set DATA_THERE=1, so that it won't start empty if that disk is missing. Back it up with `out/backup --from FOLDER --to NEW_FOLDER`, and never with cp.
- ADMIN_EMAIL and ADMIN_PASSWORD add an admin. Use an address that's yours, since its mail can reset the password. If no admin can sign in, a new address adds another.
- Joining, invitations and news of motions need mail. SMTP is the mail relay's HOST:PORT, and SMTP_LOGIN is user:password@HOST if it needs a login. MAIL_FROM is the sender's address, and SITE_URL is where a mail's links lead.
