# Notes

## Open questions
- Should a motion be sent back if the time zone is changed while it's on its way, and its days still read the same? Its lock, start and deadline would be hours from those that its form meant, so it is, though the form then looks as it did. A second press opens it.

## Rules that always hold
Those about time take the server's clock on trust.

### Who may see and do what
| | Visitor | Newcomer, in no lab | Someone in a lab | Manager or admin |
|-|-|-|-|-|
| See labs, seats, motions, versions, amendments, votes and comments | no | no | yes | yes |
| Comment | no | no | yes | yes |
| Propose a motion | no | no | yes | only if they're in a lab |
| Vote | no | no | if the lab holds one of the motion's seats | the same |
| Withdraw or revise a motion, or answer an amendment to it | no | no | their own lab's | the same |
| Offer an amendment | no | no | to another lab's motion | the same |
| Add or retire labs, place people, plan seats, change settings | no | no | no | yes |
| Change a name | no | no | no | their own, and that of anyone they may disable |
| See email addresses | no | no | no | yes |

Only an admin gives out roles. A manager may disable a member, and an admin anyone but themselves.

### Seats
- Within a group, every lab is seated equally often over a full rotation.
- Every month, each of a group's seats is filled, and no lab holds two.
- A heavy user is seated more often than a light one. A seat plan is refused unless a heavy lab sits for a larger share of the months.
- Nobody jumps the queue. When the plan changes, the labs that stay in a group keep their order, and a lab that's new to it joins the back.
- The seats of a month that has begun never change. The one exception is setting up: in the month of the first plan, until the first motion is opened, a new plan replaces it at once.
- A lab is never deleted, so the record can always name it.

### Retired labs
- Only a manager retires a lab, and a retirement is saved whole or not at all. It's never undone, and its day never changes.
- A lab is retired only after the manager was shown every unfinished motion on which it has a seat.
- Nobody is ever in a retired lab.
- A retired lab holds no seat in any month that begins after its retirement, whatever is published or canceled.

### Motions
- A motion belongs to the labs seated on the day it opened, even if the month or the plan changes.
- A motion passes only with a yes from more than half of all its seats. A tie fails, and abstaining or staying silent doesn't help it.
- Only someone in a lab can cast that lab's vote, and nobody votes for two labs on one motion, even if a colleague has since replaced their first vote.
- Nobody votes before voting starts, after the deadline, or on a withdrawn motion.
- Every vote on a motion is on the same wording, which after a discussion has stood unchanged for at least 24 hours.
- A saved vote did what its voter was last told that it would do.
- Once a motion has a result, that result never changes.
- No motion that's left out of "Recent results" ended later than one that's in it.
- Every new withdrawal is recorded under the account that made it, with its time, and that record never changes.
- A saved motion has the dates that its writer was last shown.
- A motion's seats, proposer, lock, start and deadline never change, and it's never deleted.
- Only someone in the proposing lab changes a motion's wording, and no version is ever altered or lost.
- A motion that's withdrawn or has a vote is never revised, even if the clock is set back.
- An amendment is never edited or deleted, and its answer is final. Accepting one makes exactly its text the next version.
- A motion, a version, an amendment or a comment is always saved under its writer's own account, and only its author can delete a comment.

## Other rules that a user would notice
- Each group is a queue. On the first of the month, the labs at the front take the seats, and then go to the back. A first queue is in the order that the labs were added.
- A change to the labs or the seats starts on the first of next month, and the queue carries on. The rotation that was cut short isn't made up, but the labs that have waited longest still go first.
- A lab that changes group joins the back of its new one, however long it has waited. So one that's moved every month may never sit.
- A lab that's in neither group holds no seat, but can still propose and comment.
- A group that has labs has at least one seat, and no more seats than labs.
- Days and months are those of the facility's time zone, which is UTC until the manager sets it. A change of zone is refused during the hours when it would change the month.
- Anyone whom a manager has put in a lab speaks for it, and they share its one vote. Managers are trusted with that, and may put any account in any lab, including their own.
- Votes aren't secret. Everyone at the facility sees how each lab voted, and who cast its vote.
- The voting period is 14 days unless the manager changes it. A motion that has no result by then has lapsed.
- The discussion period is from 0 to 30 days, and is 0 until a manager changes it. A motion that's opened at 0, or was saved before there was such a period, takes votes at once and can't be revised or amended.
- Any other motion is in discussion through its opening day plus that period, and voting starts as the next day begins. If the clocks go forward and that would leave under 24 hours, it gets one more day, and the proposal form shows the later dates. Meanwhile people can comment and its lab can withdraw it, but nobody is asked to vote. Its wording locks 24 hours before voting starts.
- Voting closes at the end of the last day, which is the opening day plus the days of discussion and the voting period. If the time zone is changed meanwhile, the lock, the start and the deadline stay at the same moments, which are then shown as times of day.
- Wherever a deadline is shown that isn't at the end of the facility's day, its time is given too. The overview lists open motions with the first to close at the top.
- A motion is saved only with the lock, start and deadline that its form showed when the button was pressed. Otherwise nothing is saved or mailed, and its writer is told that the terms have changed, keeps their text and sees the new ones.
- Until the lock, anyone in the proposing lab can revise the title and wording. That makes the next version, up to 20 in all.
- Until the lock, anyone in another lab can offer an amendment, which is a new title and wording. A lab may offer five on a motion, whatever becomes of them. One to version 20 can be offered and declined, but not accepted.
- An amendment waits until the proposing lab accepts or declines it. It's out of date once any other version is made, and otherwise not taken up at the lock or a withdrawal. It can't then be answered.
- A revision or an amendment is refused if it changes nothing, or was written against a version that's no longer current. Any difference counts as a change, even a space. Its writer is told why and keeps what they typed, and can read the newer version and carry on from that, which replaces only a field that they hadn't changed.
- Each version and amendment shows who wrote it, for which lab, on which day, and what it adds and removes. An amendment also shows its state and who answered it, and a version that came from one credits both labs.
- A comment belongs to the version that was current when it was saved, and says which once there's a later one. Lists, mail and "Propose again" use the current version.
- A motion passes as soon as it has its majority, and is rejected as soon as too few seats are left to give it one.
- A pass, a rejection or a withdrawal stands if the server's clock is set back. A lapse, the start of voting and the start of a month are worked out from the time, so they follow the clock. So does the lock, until there's a vote.
- A voter is told that their vote can still be changed, passes the motion, rejects it, or only goes on the record. If another lab's vote has made that false, nothing is saved, and they're told so and asked again under the right warning.
- A lab can change its vote until there's a result. After that, a seated lab that hasn't voted can still put its vote on the record, until the deadline.
- A motion can be withdrawn until it has a result. To reword one that can't be revised, withdraw it and propose it again.
- A withdrawn motion's screen says who withdrew it, for which lab and on which day. Like the roll call, it goes by the person's present name and the facility's present time zone. A withdrawal that was saved with no such record names only the lab.
- "Recent results" has the five motions that ended last, with the latest first, and the higher number first on a tie. The Motions screen goes by number.
- A motion ends at the vote that decides it, at its withdrawal, or at its deadline if it lapses. A vote that only goes on the record doesn't move that. A withdrawal with no saved time counts from the start of the day that its motion opened, in the facility's present time zone.
- No motion can be opened before there's a seat plan.
- Everyone in a lab but its author is mailed a new motion, and told when voting starts if it's in discussion. An amendment is mailed to the people of the proposing lab, if it's still waiting when the mail goes out.
- When voting starts after a discussion, the people of the motion's seated labs are mailed the final wording. Two days before it closes, those of each seated lab that hasn't voted get a reminder, if that's later than the start.
- Nothing is mailed about a motion that has a result, or to someone who has turned mail off, is disabled or hasn't accepted their invitation.
- Comments stay open after a motion closes.
- One person can open 20 motions in a day, counting any that are withdrawn, and write 100 comments, not counting any that they delete. The day for comments is UTC's.
- A motion's screen shows the newest 100 comments, and the earlier ones on request.
- Someone who joins by themselves chooses their name, and someone who is invited has the one in their invitation. After that it's changed only on the People screen, and the new name shows on their past votes, motions, versions, amendments and comments.
- A name has up to 100 characters and isn't blank. Two people may share one.
- Inviting someone again before they've accepted sends a new link, and gives them the name, lab and role that are in the form.
- The manager's overview names each lab in the rotation that has people, none of whom has accepted their invitation, whether or not its link has expired. It counts those that have nobody. A lab is in the rotation if it isn't retired, and is seated now or has a turn to come.
- Disabling someone's account takes them out of their lab, and they can't be put in one until it's enabled. Their votes and comments stay.
- No two labs have the same name, whatever its case, even if one is retired.
- A manager retires a lab from the Labs screen, after a confirmation that names it and its people. Retiring it a second time does nothing, and isn't an error.
- The confirmation gives the number and current title of each motion without a result on which the lab has a seat, oldest first, and whether it has voted. It says that those seats still count, with nobody to cast or change their votes.
- If that list, or the lab's name, people or seat, has changed when the manager confirms, nothing is saved, and they're told why.
- A retired lab leaves its queue when a new plan would start, which is at once while setting up. The labs behind it move up, and each group keeps its number of seats.
- A lab that's retired while it's seated keeps that seat until the month ends, with nobody to cast its vote, and the confirmation says so. Motions that open in the rest of the month count that seat too.
- A retirement is refused, with the reason, if the plan can't work without the lab. So is canceling a waiting change, if the plan that would go on can't work without the labs that have been retired.
- A change to the plan that's waiting goes ahead without a retired lab. A retirement isn't itself shown as a change that's waiting, and can't be canceled.
- A retired lab's people are in no lab, including any who haven't accepted their invitation. Their accounts, roles and invitations stay, and nobody is mailed about it.
- A retired lab isn't offered in the seat plan, or when placing or inviting someone. Placing or inviting someone into it is refused, even from a form that was open with it chosen. A plan form that was open is sent back to be checked, and is then published without it.
- The Labs screen lists retired labs after the others, each with the facility's day of its retirement, which stays if the time zone is changed. A manager can still edit their details.
- A retired lab is marked as retired on the roll call of any motion without a result, under "Who would vote", and among this month's seats on the overview. Its seat still counts there.
- A retired lab's motions, votes, amendments and comments stay under its name. Its unfinished motions run their course, and so do those on which it has a seat, though nobody can act for it.
