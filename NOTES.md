# Notes

## Rules that always hold
Those about time take the server's clock on trust.

### Who may see and do what
| | Visitor | Newcomer, in no lab | Someone in a lab | Manager or admin |
|-|-|-|-|-|
| See labs, seats, motions, versions, amendments, votes and comments | no | no | yes | yes |
| Comment | no | no | yes | yes |
| Propose a motion | no | no | yes | only if they're in a lab |
| Vote | no | no | for their own lab, if it holds one of the motion's seats | the same |
| Withdraw or revise a motion, or answer an amendment to it | no | no | their own lab's | the same |
| Offer an amendment | no | no | to another lab's motion | the same |
| Add or retire labs, place people, plan seats, change settings | no | no | no | yes |
| Change a name | no | no | no | their own, and that of anyone they may disable |
| See email addresses | no | no | no | yes |

Only an admin gives out roles. A manager may disable a member, and an admin anyone but themselves.

### Seats
- Within a group, every lab is seated equally often over a full rotation.
- Every month, each of a group's seats is filled, and no lab holds two. So a group that has labs has at least one seat, and no more seats than labs.
- A heavy user is seated more often than a light one. A seat plan is refused unless a heavy lab sits for a larger share of the months.
- Nobody jumps the queue. When the plan changes, the labs that stay in a group keep their order, and a lab that's new to it joins the back, however long it has waited in the other.
- The seats of a month that has begun never change, so a new plan starts on the first of next month. The one exception is setting up: in the month of the first plan, until the first motion is opened, a new plan replaces it at once.

### Retired labs
- A lab is never deleted, so a retired lab's motions, votes, amendments and comments stay under its name.
- A retirement is saved whole or not at all. It's never undone, and its day never changes, even with the time zone.
- A lab is retired only after the manager was shown its name, its people, any seat that it keeps this month, and every unfinished motion on which it has a seat. If any of that has changed when they confirm, nothing is saved, and they're told why.
- Nobody is ever in a retired lab. Its people, including any who haven't accepted their invitation, are left in no lab, and placing or inviting someone into it is refused.
- A retired lab leaves its queue when a new plan would start, and holds no seat from then on, whatever is published or canceled. Until then it keeps its seat, which counts on every motion that has it, with nobody to cast its vote. The confirmation says so, and the lab is marked as retired among this month's seats on the overview, under "Who would vote", and on the roll call of any motion without a result.

### Motions
- A motion belongs to the labs seated on the day it opened, even if the month or the plan changes.
- A motion passes only with a yes from more than half of all its seats. A tie fails, and abstaining or staying silent doesn't help it.
- A motion is saved only with the lock, start and deadline that its form showed when the button was pressed. If they have moved, even by a change of time zone that leaves their days reading the same, it's sent back. Nothing is then saved or mailed, and its writer is told that the terms have changed, keeps their text and sees the new dates.
- A motion's seats, proposer, lock, start and deadline never change, and it's never deleted.
- Nobody votes for two labs on one motion, even if a colleague has since replaced their first vote.
- Nobody votes before voting starts, after the deadline, or on a withdrawn motion.
- A saved vote did what its voter was last told that it would do: that it can still be changed, passes the motion, rejects it, or only goes on the record. If another lab's vote has made that false, nothing is saved, and they're told so and asked again under the right warning.
- Once a motion has a result, that result never changes. A pass, a rejection or a withdrawal stands even if the clock is set back.
- A motion can be withdrawn until it has a result. Every new withdrawal is recorded under the account that made it, with its time, and that record never changes. The motion's screen gives that person, their lab and the day in the facility's present time zone, or only the lab if it was saved with no such record.
- "Recent results" has the five motions that ended last, with the latest first, and the higher number first on a tie. A motion ends at the vote that decides it, at its deadline if it lapses, or at its withdrawal. A withdrawal with no saved time counts from the start of the day that its motion opened, in the facility's present time zone.

### Wording and comments
- Every vote on a motion is on the same wording, which after a discussion has stood unchanged for at least 24 hours. So the wording locks 24 hours before voting starts, and a motion that's withdrawn or has a vote is never revised, even if the clock is set back.
- No version is ever altered or lost.
- An amendment is never edited or deleted, and its answer is final. Accepting one makes exactly its text the next version.
- A motion, a version, an amendment or a comment is always saved under its writer's own account, and only its author can delete a comment.

## Other rules that a user would notice

### Labs and seats
- Each group is a queue. On the first of the month, the labs at the front take the seats, and then go to the back. A first queue is in the order that the labs were added.
- A rotation that a new plan cuts short isn't made up, so a lab that changes group every month may never sit.
- A lab that's in neither group holds no seat, but can still propose and comment.
- No two labs have the same name, whatever its case, even if one is retired.
- Days and months are those of the facility's time zone, which is UTC until the manager sets it. A change of zone is refused during the hours when it would change the month.
- The manager's overview names each lab in the rotation that has people, none of whom has accepted their invitation, whether or not its link has expired. It counts those that have nobody. A lab is in the rotation if it isn't retired, and is seated now or has a turn to come.

### Retiring a lab
- The confirmation lists the unfinished motions oldest first, each with its number, its current title and whether the lab has voted. Retiring a lab a second time does nothing, and isn't an error.
- The labs behind a retired one move up, and each group keeps its number of seats. A change to the plan that's waiting goes ahead without it. The retirement isn't itself shown as a change that's waiting, and can't be canceled.
- A retirement is refused, with the reason, if the plan can't work without the lab. So is canceling a waiting change, if the plan that would go on can't work without the labs that have been retired.
- A retired lab's people keep their accounts, roles and invitations, and nobody is mailed about it. Its own unfinished motions run their course.
- A retired lab isn't offered in the seat plan, or when placing or inviting someone. A plan form that was open is sent back to be checked, and is then published without it.
- The Labs screen lists retired labs after the others, each with the facility's day of its retirement. A manager can edit their details.

### People
- The people of a lab share its one vote.
- Someone who joins by themselves chooses their name, and someone who is invited has the one in their invitation. A name has up to 100 characters and isn't blank, and two people may share one. It's changed on the People screen, and the new name shows on all that they've done.
- Inviting someone again before they've accepted sends a new link, and gives them the name, lab and role that are in the form. Withdrawing the invitation removes the account, and ends its links.
- Disabling someone's account takes them out of their lab, and they can't be put in one until it's enabled. Their votes and comments stay.

### Opening a motion
- No motion can be opened before there's a seat plan, or if the labs that its form names have changed, or been renamed, since its writer saw them.
- The discussion period is from 0 to 30 days, and is 0 until a manager changes it. A motion that's opened at 0, or was saved before there was such a period, takes votes at once and can't be revised or amended.
- Any other motion is in discussion through its opening day plus that period, and voting starts as the next day begins. If the clocks go forward and that would leave under 24 hours, it gets one more day.
- The voting period is 14 days unless the manager changes it. Voting closes at the end of the opening day plus both periods, and a motion that has no result by then has lapsed.
- A lock, a start or a deadline that isn't at the facility's midnight, as after a change of time zone, is shown with its time of day. The overview lists open motions with the first to close at the top, and those in discussion by the day that voting starts, and then by number.

### Revisions and amendments
- Until the lock, a revision makes the next version of the title and wording, up to 20 in all.
- Until the lock, a lab may offer five amendments to a motion, whatever becomes of them. Each is a new title and wording. One to version 20 can be offered and declined, but not accepted.
- An amendment waits until the proposing lab accepts or declines it. It's out of date once any other version is made, and otherwise not taken up at the lock or a withdrawal. It can't then be answered.
- A revision or an amendment is refused if it changes nothing, or was written against a version that's no longer current. Any difference counts as a change, even a space. Its writer is told why and keeps what they typed, and can read the newer version and carry on from that, which replaces only a field that they hadn't changed.
- Each version and amendment shows who wrote it, for which lab, on which day, and what it adds and removes. An amendment also shows its state and who answered it, and a version that came from one credits both labs.
- Lists, mail and "Propose again" use the current version.

### Votes
- Votes aren't secret. Everyone at the facility sees how each lab voted, and who cast its vote.
- A motion passes as soon as it has its majority, and is rejected as soon as too few seats are left to give it one.
- A lab can change its vote until there's a result. After that, a seated lab that hasn't voted can still put its vote on the record, until the deadline.

### Comments and daily limits
- Comments are open during a discussion and after a motion closes. Each belongs to the version that was current when it was saved, and says which once there's a later one.
- A motion's screen shows the newest 100 comments, and the earlier ones on request.
- One person can open 20 motions in a day, counting any that are withdrawn, and write 100 comments, not counting any that they delete. The day for comments is UTC's.

### Mail
- Everyone in a lab but its author is mailed a new motion, and told when voting starts if it's in discussion. An amendment is mailed to the people of the proposing lab, if it's still waiting when the mail goes out.
- When voting starts after a discussion, the people of the motion's seated labs are mailed the final wording. Two days before it closes, those of each seated lab that hasn't voted get a reminder, if that's later than the start.
- Nothing is mailed about a motion that has a result, or to someone who has turned mail off, is disabled or hasn't accepted their invitation.
