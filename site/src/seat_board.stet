// One month's seats, as a drawing and as a list, with links to the months on either side.
import icons { Icon }
import ../../src/overview { Board, OwnLab, Ring }
import ./layout { RetiredBadge }
import ./magnet { Magnet }
import ./words

pub view SeatBoard(board: Board) {
  <div class="card board">
    <Magnet board={board}/>
    <div class="stack">
      <div class="row heading">
        <hgroup>
          <h2>"Seated in {words.month_and_year(board.month)}"</h2>
          <p>
            "{board.seats.with_noun("seat", "seats")}, so a motion needs {board.needed} to vote yes"
          </p>
        </hgroup>
        <MonthLinks board={board}/>
      </div>
      for ring in board.rings {
        <SeatedLabs ring={ring} is_this_month={board.is_this_month}/>
      }
      if board.own_lab is some(lab) {
        <p class="own-lab"><Icon name={icons.armchair}/>{describe_own_lab(lab)}</p>
      }
    </div>
  </div>
}

view MonthLinks(board: Board) {
  <nav class="row end" aria-label="Other months">
    if not board.is_this_month { <a class="button ghost small" href="/">"Today"</a> }
    if board.earlier is some(month) {
      <a class="button icon" href="/?month={month}" aria-label="Previous month">
        <Icon name={icons.chevron_left}/>
      </a>
    }
    if board.later is some(month) {
      <a class="button icon" href="/?month={month}" aria-label="Next month">
        <Icon name={icons.chevron_right}/>
      </a>
    }
  </nav>
}

view SeatedLabs(ring: Ring, is_this_month: Bool) {
  <div class="group {ring.group.name}-users">
    <h3 class="group-name">"{words.group_name(ring.group)}"</h3>
    <ul>
      for lab in ring.labs if lab.is_seated {
        <li class.mine={lab.is_mine}>
          {lab.name}
          if lab.is_retired and is_this_month { " " <RetiredBadge/> }
        </li>
      }
    </ul>
    <small class="muted">{words.describe_sharing(ring.sharing)}</small>
  </div>
}

fn describe_own_lab(lab: OwnLab) -> Text {
  match (lab.is_seated, lab.next_turn) {
    (true, some(month)) => "{lab.name} is seated now, and again in {words.month_and_year(month)}."
    (true, none) => "{lab.name} is seated now, and has no later seat planned."
    (false, some(month)) => "{lab.name} is next seated in {words.month_and_year(month)}."
    (false, none) => "{lab.name} has no seat planned. It can still propose and comment."
  }
}
