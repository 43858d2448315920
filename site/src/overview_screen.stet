// The first screen.
import time { YearMonth }
import ../../src/account
import ../../src/motions
import ../../src/overview
import ../../src/setup
import ./layout { NoPlanYet, Shell }
import ./manager_tasks { ManagerTasks }
import ./motion_lists { AnswersDue, MotionLists, VotesDue }
import ./motions_screen { ProposeLink }
import ./seat_board { SeatBoard }

view OverviewScreen(month: YearMonth? = none) at "/" in Shell {
  live board = await Server.overview.board(month)
  live all_motions = await Server.motions.list()
  live settings = await Server.setup.settings()
  live me = await Server.account.me()

  <title>{@settings.name}</title>
  <header>
    <hgroup>
      <h1>{@settings.name}</h1>
      <p>"Every lab can propose and comment. The votes rotate each month."</p>
    </hgroup>
    if @me.lab is not none and @board is not none { <ProposeLink/> }
  </header>
  if @me.is_manager {
    <ManagerTasks time_zone={@settings.time_zone} has_plan={@board is not none}/>
  }
  if @board is some(board) {
    <VotesDue motions={@all_motions}/>
    <AnswersDue motions={@all_motions}/>
    <SeatBoard board={board}/>
    <MotionLists motions={@all_motions}/>
  } else {
    <NoPlanYet/>
  }
}
