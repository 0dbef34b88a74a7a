// The board, as a resident sees it.
import icons { Icon }
import ../../src/board { Board }
import ../../src/gathering { Gathering }
import ../../src/notice { Notice }
import ../../src/takedowns { ShownTakedown }
import ./activity { Dates, latest_first }
import ./pledge_panel { promise_text }
import ./sent_list { SentList }
import ./steward_reminders { StewardReminders }
import ./takedown_views { TakedownList }
import ./tally { Tally }
import ./topics { TopicTag }

pub view ResidentBoard(
  board: Board,
  gatherings: List<Gathering>,
  takedowns: List<ShownTakedown>,
  is_steward: Bool,
) {
  <main class="flow">
    if is_steward { <StewardReminders/> }
    <header>
      <hgroup>
        <h1>"Gathering names"</h1>
        <p>"Only residents can see these. The owner doesn't know that they exist."</p>
      </hgroup>
      <a class="button primary" href="/write"><Icon name={icons.pen_line}/>"Write a letter"</a>
    </header>
    if board.unsent.is_empty() {
      <p class="empty">
        "No unsent letter is gathering names. If something in the park needs putting right, write one. Your name won't be on it."
      </p>
    }
    <ul class="notices">
      for notice in latest_first(board.unsent, it => it.active_at) { <NoticeCard notice={notice}/> }
    </ul>
    <TakedownList takedowns={takedowns}/>
    if not board.sent.is_empty() {
      <hgroup class="next-part">
        <h2>"Sent to the owner"</h2>
        <p>
          "The owner and every resident can see these, and who signed them. Only residents see how many more have pledged."
        </p>
      </hgroup>
      <SentList letters={board.sent} gatherings={gatherings} is_owner={false}/>
    }
  </main>
}

view NoticeCard(notice: Notice) {
  <li class="card notice">
    <header><TopicTag topic={notice.wording.topic}/></header>
    <h2><a href="/letters/{notice.id}">{notice.wording.title}</a></h2>
    <Dates active_at={notice.active_at} event="Posted" since={notice.posted_at}/>
    <p class="excerpt">{notice.wording.body}</p>
    <footer>
      if notice.may_send {
        <span class="badge success">"You can send this"</span>
      } else if notice.progress.value.my_number is some(needed) {
        <span class="badge">{promise_text(needed)}</span>
      }
      <Tally progress={notice.progress.value}/>
    </footer>
  </li>
}
