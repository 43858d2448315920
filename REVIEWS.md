# Reviews

## January 9, 2027, at cc1ff8c
Two small bugs, both on the page. I found no wrong seat, vote or result, no lost data, and no way to see or change what isn't yours.

**Tried on the built server:** visitors and newcomers, managers acting on their equals and on admins, repeated and disabled invitations, odd names and zones, odd and longest text through a mail relay, and a relay that refuses or defers one reader. With 300 labs and 280 motions: nine labs voting at once, a kill and a restart, and a retirement sent again afterwards. The lists took 28 ms at most. A second server on the same data waits, and a journal that's cut short is refused.

**Tried on the page, partly in Chromium:** forms that were open while labs, plans, versions or settings changed, Back and reload with text typed or a vote being confirmed, changes of only spaces or lines, the longest diffs, odd addresses and filters, the night that the clocks go forward, retiring a lab of 41 people on a phone, and 1,800 random steps.

The cases below start on March 1, 2027, in UTC. Ames, Bell and Cruz are heavy, with two seats, and Diaz, Eng, Fox, Gray and Hale are light, with two.

### Bugs
1. **"Open for discussion" can put a draft straight to the vote, with no warning.**
   - Input: the discussion period is 7 days. Someone in Fox fills in the proposal form, which says "Until the wording locks, your lab can revise it and other labs can offer amendments." Their connection drops, and a manager sets the period to 0. They press "Open for discussion", and the connection comes back. It also happens if the setting is saved while a slow request is on its way.
   - Right answer: nothing is saved, and they're told that the terms have changed, as they are when the seats have. They agreed to a draft that could still be revised, and a pass can't be undone.
   - What it did: the motion opened for voting at once, with no "Revise" and no message. It closes on March 15, where the form said March 22.
2. **"Recent results" can leave out the most recent result.**
   - Input: Hale opens motions 1 to 6 on March 1, and 2 to 6 pass that day. Motion 1 passes on March 11. Open the overview.
   - Right answer: motion 1 is among the recent results, since it's the latest by ten days. The spec says that everyone sees the result, and none is mailed.
   - What it did: it listed motions 6 to 2. Motion 1 left "Open motions", and was nowhere on the overview, though the Motions screen has it. Five later motions that were withdrawn hide it too.

### For the owner to decide
NOTES.md or README.md allows each of these, but it could hurt someone. I saw each happen.
- **Retiring a seated lab can block every motion for the rest of the month.** With one seat in each group, held by Ames and Diaz, I retired Diaz. A new motion then needed 2 of 2, and lapsed with Ames's yes. The proposal form lists Diaz under "Who would vote", and neither that, the overview nor the roll call says that it's retired. This is the first open question in NOTES.md.
- **A lab that has left can't always be retired.** After Hale, retiring Gray is refused, since light labs would sit as often as heavy ones. Its people can go on acting for it until the manager takes them out, or changes the plan and retires it. This is the second open question.
- **A retired lab's motion still invites amendments,** and the form says "Hale can accept or decline it", though nobody can.
- **One day of discussion can leave minutes to amend.** A motion that opened at 23:58 was locked three minutes later. So a proposer can avoid amendments by choosing the time.
- **A manager can replace any seated lab's vote on an open motion.** The admin put themselves in Ames, and turned its no into a yes. The roll call names the admin, but doesn't show that there was an earlier vote.
- **A clock that's set back can turn a lapse into a pass.** A motion had lapsed at 00:10. With the clock an hour back, one more yes passed it.
- **Making a lab heavy can delay its turn.** Fox was due to sit in April as a light lab. Made heavy from April, it joined the back of that queue, and waits until May.
- **Two labs can look as if they have the same name.** "Fox" with a zero-width space in front, as pasted text may have, was accepted beside "Fox".

## January 9, 2027, second review, at 0e2cfa0
One more small bug, on the page. I found no wrong seat, vote or result, no lost saved data, and no way to see or change what isn't yours. The code hasn't changed, so the two bugs above still stand.

**Tried on the released server:** data made by the build from before retirements, an upgrade, and going back, which is refused once a lab is retired and loses nothing. Races between two admins demoting each other, a demotion and that person's next change, disabling and placing someone, and accepting and withdrawing an invitation. ADMIN_EMAIL set to a disabled admin, a member and an invited address. Running with no mail settings, and then with them.

**Tried in scenes, partly in Chromium:** typed text through links, a closed tab, an ended session and a change of lab. Another account signing in from a second tab while a vote is being confirmed. Sending again after replies were lost for minutes, at once and two days later. Two managers editing the plan and the settings, and labs renamed under an open invitation form. Diffs of signs, numbers, markup, Chinese and moved paragraphs. Blank-looking names and titles, browsers in other languages and zones, expired invitations, pages left open over a lock or a deadline that isn't at midnight, a relay that's down for days, and dark mode on a phone.

**Not tried:** backups and the Dockerfile, since `stet deploy docker` doesn't run with this copy of Stet.

The cases start as those above do.

### Bugs
1. **After a change of time zone, the overview's "Open motions" gives a closing day without its time, which can read as 23 hours too late.**
   - Input: Hale opens motion 1 on March 1, with 14 days to vote, and Ames votes no. The manager changes the zone from UTC to Europe/Berlin. Ames opens motion 2 on March 2, and looks at the overview.
   - Right answer: motion 1 "closes at 1:00 AM on Mar 16", as its own screen says. NOTES.md says that after a change of zone the deadline is shown as a time of day.
   - What it did: it listed both as "closes Mar 16". For motion 2 that means the end of the day. At 9:00 that morning in Berlin, Ames could vote on motion 2, but was told that voting on motion 1 had closed. The overview gives the time only to a seated lab that hasn't voted yet.

### For the owner to decide
NOTES.md and README.md don't rule these out, but they could hurt someone. I saw each happen.
- **Retiring a lab can sink an open motion from an earlier month, and the confirmation doesn't say so.** A motion that opened on March 30 had two yes votes and one no, and was waiting for Diaz. On April 2 the confirmation for Diaz said "It will hold no seat from now on", and didn't mention the motion. Diaz stayed on its roll call with nobody to vote, and it lapsed.
- **A lab whose only invitation has expired looks as if it has someone to vote.** Ames was seated, and its one person had been invited eight days before. Her link was refused, and so was joining by herself. The People screen still said "Invited", and the manager's overview didn't count Ames among the labs with nobody to vote.
- **Nobody can remove a comment once its author's account is disabled.** The admin was told "Only its author can delete a comment." So abuse or a patient's details stay up, unless the author is let back in and deletes them.
- **Mail that can't be sent for over three days is given up.** With the relay down for four days from just before voting started, Ames wasn't sent "Voting has started" once it was back, though the motion was still open. After two days down, it was.
- **An unsent revision or amendment can drop out of sight.** Someone types a revision and closes the tab or follows a link, and a colleague then makes a new version. "Revise" now opens without their text, and with no notice. An amendment does the same after a link, though going Back to the old form still finds it.
