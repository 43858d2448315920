# Magnet Seats

A web app for the labs that share a magnetic resonance scanner. There are more labs than voting seats, so the seats rotate each month, and heavy users get them more often. Any lab can propose a motion and comment. The labs that were seated on the day it opened vote, and everyone sees the result. NOTES.md has the rules, and the questions that the brief left open.

## Starting it

    ADMIN_EMAIL=you@example.com ADMIN_PASSWORD=choose-a-password stet run --watch

Open http://127.0.0.1:8081 and sign in with those. The overview leads you through setting up: add the labs, publish a seat plan, and invite each lab's people. People can also join by themselves, and see nothing until a manager puts them in a lab. Mail is printed in the terminal. It needs Node 22.15 or later.

A manager runs the labs, the seats and the settings. An admin also gives roles, and can demote or disable any other admin. Managers are trusted: they decide who speaks for each lab.

## What's proved
`stet prove` shows these for every input.

**The rotation,** under any one plan (src/rota.stet, src/fairness.stet and src/schedule.stet):
- Within a group, every lab is seated equally often over a full rotation, whichever month it's counted from. Over any run of months, no lab is more than one turn ahead of another.
- Every seat is filled each month, and no lab holds two.
- A heavy lab sits for a larger share of the months than a light one. That rests on a check of each plan as it's made.

**The result** (src/motion.stet):
- A motion passes exactly when more than half of all its seats vote yes.
- It isn't rejected while enough seats are left to pass it, and doesn't lapse before its deadline. While it's open, the voting rule refuses nobody in one of its seated labs, unless they've voted on it for another lab.

**Every change that the server can save** (src/rules.stet):
- A motion opens with the seats that the schedule gives for that day. Its seats, wording and deadline never change.
- A vote is cast only by someone in that lab, before the deadline, and not by someone who has voted on the motion for another lab.
- No vote or withdrawal changes a result. Only its own lab withdraws a motion.
- Only a manager changes the labs, who is in them, the settings or the plan. Once there's a motion, or a month has gone by, a plan can only start in a later month.
- Nobody proposes or comments in another's name, or deletes another's comment.

The last group takes the store's own code on trust.

## What's only tested
- Finding the facility's date and a motion's deadline, which plan is in force, and how many months it has run.
- That a new plan carries on each queue. That's also checked at every change.
- That outsiders can't read anything, and that only managers see email addresses. The tables are private, and reading the facility's rows takes a `Viewer`. `State.viewer`, which gives one to a caller, is proved to refuse anyone who is neither in a lab nor a manager.
- That an allowed vote or motion is saved, and only once, through races, lost replies and crashes.
- The mail, and everything on the page.

Run the tests with `stet test --thorough --scripts`. A few need Chromium.

## Finding your way
- src/ is the server. Start with rota, schedule and motion.stet, which are plain functions. state.stet has what's saved, rules.stet how that may change, and access.stet who may see and do what. Most other files export what a screen calls.
- site/ is the page, which starts in site/src/app.stet.
- src/tour.tests builds a busy facility, for looking at the screens.
- After changing a saved type, run `stet accept`.

The page uses Stet's look, data table, dialogs, toasts, menus and combobox. It leaves out extra/sortable on purpose, since the order of a queue isn't the manager's to choose. A person's lab is picked with a plain select and not the combobox, since the list is short. The ring and the vote bars are drawn by hand, since there's no part for charts.

## Putting it online
Stet's pages are experimental, and `stet doc KNOWN.pages` lists their known bugs.

For a hosting service, run `stet release --verify --target x86_64-linux-gnu` and then `stet deploy docker`, which adds a Dockerfile and out/backup. Ship everything in out/, and give it these settings. `stet doc DEPLOY BACKUPS` has the rest.
- HOST=0.0.0.0 serves other machines, and PORT is 8080 by default. HOSTS lists the names that people call it by, separated by commas, such as notes.example.com or a router's nas.lan or nas.fritz.box. The server refuses any other, apart from an address or a local name such as localhost.
- STET_BEHIND_PROXY=https says that a proxy in front of it handles TLS. With no proxy, as on a local network, set it to `none`. Passwords and cookies then travel unencrypted.
- DATA is the folder that it saves in, which has to be on a disk that lasts. After the first start, set DATA_THERE=1, so that it won't start empty if that disk is missing. Back it up with `out/backup --from FOLDER --to NEW_FOLDER`, and never with cp.
- ADMIN_EMAIL and ADMIN_PASSWORD add an admin. Use an address that's yours, since its mail can reset the password. If no admin can sign in, a new address adds another.
- Joining, invitations and news of motions need mail. SMTP is the mail relay's HOST:PORT, and SMTP_LOGIN is user:password@HOST if it needs a login. MAIL_FROM is the sender's address, and SITE_URL is where a mail's links lead.
