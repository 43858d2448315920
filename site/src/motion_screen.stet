// One motion, with its roll call.
import icons { Icon }
import locale
import widgets/dialog
import ../../share/outcome { Outcome }
import ../../src/amendments
import ../../src/comments
import ../../src/motions { Details, SeatRow, Summary }
import ../../src/proposing
import ../../src/versions
import ../../src/voting
import ./amendment_screen { AmendmentList }
import ./ballot_box { BallotBox }
import ./comment_list { CommentList }
import ./layout { RetiredBadge, Shell }
import ./motion_parts
import ./motion_parts { OutcomeBadge, TallyBar }
import ./timetable { TimetableList }
import ./version_screen { VersionList }
import ./words

const comments_at_a_time = 100

// `shown` is how many of the newest comments to show.
view MotionScreen(
  number: Int,
  edit shown: Size = comments_at_a_time,
) at "/motions/{number}" in Shell {
  live motion = await Server.motions.one(number)
  live offer = await Server.voting.offer(number)
  live remarks = await Server.comments.on_motion(number, @shown)
  live all_versions = await Server.versions.list(number)
  live all_amendments = await Server.amendments.list(number)
  live summary = @motion.summary

  <title>{@summary.title}</title>
  <header>
    <hgroup>
      <h1>{@summary.title}</h1>
      <p>
        "Motion {number}, proposed by {@summary.lab} ({@motion.author}) on {locale.date(@summary.opened_on, :long)}"
      </p>
    </hgroup>
    if @motion.may_withdraw {
      <button on.click={await withdraw(@summary)}>"Withdraw"</button>
    }
    if @motion.may_propose_again {
      <a class="button" href="/propose?again={number}">"Propose again"</a>
    }
  </header>
  <div class="with-aside motion">
    <div class="stack">
      if @summary.timetable is some(timetable) and @summary.outcome is not :withdrawn {
        <TimetableList timetable={timetable} deadline={@summary.deadline}/>
      }
      <CurrentWording motion={@motion}/>
      <BallotBox motion={@summary} offer={@offer}/>
    </div>
    <aside class="stack"><Standing motion={@motion}/></aside>
    <div class="stack record">
      if @summary.timetable is not none {
        <AmendmentList number={number} rows={@all_amendments}/>
        <VersionList number={number} rows={@all_versions}/>
      }
      <CommentList
        number={number}
        version={@motion.version}
        remarks={@remarks}
        total={@summary.comments}
        on.show_earlier={@shown = @remarks.size + comments_at_a_time}
      />
    </div>
  </div>
}

view CurrentWording(motion: Details) {
  live number = motion.summary.number

  <div class="card stack">
    if motion.summary.timetable is not none {
      <div class="row">
        <strong class="current-version">"Version {motion.version}"</strong>
        if motion.revision_refusal is none {
          <a class="button end" href="/motions/{@number}/revise?base={motion.version}">"Revise"</a>
        }
        if motion.amendment_refusal is none {
          <a class="button end" href="/motions/{@number}/amend?base={motion.version}">
            "Offer an amendment"
          </a>
        }
      </div>
    }
    <p class="written wording">{motion.wording}</p>
  </div>
}

fn withdraw(motion: Summary) {
  effect = if motion.outcome is :in_discussion {
    "It won't be voted on"
  } else {
    "Voting stops for good"
  }

  is_sure = await dialog.confirm(
    "Withdraw this motion?",
    detail: "{effect}. It stays in the record, with its votes and comments.",
    accept: "Withdraw it",
    is_destructive: true,
  )

  if is_sure { await Server.proposing.withdraw(motion.number) }
}

view Standing(motion: Details) {
  live summary = motion.summary

  <div class="card stack standing">
    <div class="row">
      <h2>"The vote"</h2>
      <span class="end"><OutcomeBadge outcome={@summary.outcome}/></span>
    </div>
    <TallyBar tally={@summary.tally} is_large={true}/>
    <p class="verdict">
      {motion_parts.verdict(@summary, motion.withdrawn)}
      if @summary.outcome is :open { " {motion_parts.deadline_of(@summary)}." }
    </p>
    <ul class="list roll-call" aria-label="Roll call">
      for seat in motion.seats {
        <SeatVote seat={seat} outcome={@summary.outcome}/>
      }
    </ul>
    <small class="muted">
      "These labs were seated in {words.month_and_year(@summary.opened_on.year_month())}, when the motion opened."
    </small>
  </div>
}

view SeatVote(seat: SeatRow, outcome: Outcome) {
  <li>
    <div>
      <span class.mine={seat.is_mine}>{seat.lab}</span>
      if seat.vote is some(vote) {
        <small>"{vote.voter}, {locale.date(vote.cast_on, :month_and_day)}"</small>
      }
    </div>
    if seat.is_retired and not outcome.is_result() { <RetiredBadge/> }
    match seat.vote?.choice {
      some(:yes) => <span class="choice success"><Icon name={icons.check}/>"Yes"</span>
      some(:no) => <span class="choice danger"><Icon name={icons.x}/>"No"</span>
      some(:abstain) => <span class="choice"><Icon name={icons.minus}/>"Abstained"</span>
      none => if outcome is not :in_discussion { <span class="choice muted">"Not voted"</span> }
    }
  </li>
}
