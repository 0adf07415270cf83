// A question that one of the user's teams has yet to answer.
import icons { Icon }
import widgets/dialog
import ../../share/board_rows { Question }
import ../../share/in_the_way { is_awaited }
import ../../src/board { TeamName }
import ../../src/overview { MyQuestion }
import ../../src/questions
import ./tick_forms { RegisterDialog }
import ./words

// These are on the overview.
pub view MyQuestions(asked: [MyQuestion], now: Moment) {
  // This is kept here so that the ticks aren't lost if a teammate answers first.
  var answering: MyQuestion? = none

  if not asked.is_empty() {
    <section id="my-questions">
      <h2>"Questions for you"</h2>
      <ul class="list">
        for it in asked key (it.service_id, it.question.id) {
          <li class="entry">
            <QuestionMark/>
            <div>
              <a href="/services/{it.service_id}">
                <strong>"Does {it.question.name} use {it.service}?"</strong>
              </a>
              <small>{request(it.owner, it.question, now)}</small>
            </div>
            <AnswerButtons
              service_id={it.service_id}
              service={it.service}
              question={it.question}
              on.tick={@answering = it}
            />
          </li>
        }
      </ul>
    </section>
  }
  if @answering is some(it) { <TickDialog asked={it} on.close={@answering = none}/> }
}

// The overview doesn't have the service's capabilities, so this fetches them.
view TickDialog(asked: MyQuestion, on.close) {
  live found = Server.board.one(asked.service_id)
  live team = TeamName { id: asked.question.id, name: asked.question.name }

  if @found is some(board) {
    <RegisterDialog board={board} team={@team} on.close={on.close()}/>
  }
}

pub view QuestionMark() {
  <span class="mark held"><Icon name={icons.mail}/></span>
}

pub fn request(owner: Str, question: Question, now: Moment) -> Text {
  date = words.deadline(question.answer_date)
  if is_awaited(question, now) {
    "{owner} asked on {words.date(question.asked_at)}. Please answer by {date}."
  } else {
    "{owner} asked for an answer by {date}, so it could be shut down without one."
  }
}

pub view AnswerButtons(service_id: Text, service: Text, question: Question, on.tick) {
  action say_no() {
    skip if running

    if await dialog.confirm(
      "Say that {question.name} doesn't use {service}?",
      detail: "{service} can then be shut down without waiting for you.",
      accept: "We don't use it",
    ) {
      await Server.questions.say_no(service_id, question.id)
    }
  }

  <div class="row">
    <button class="primary" on.click={on.tick()}>"Tick what we use"</button>
    <button on.click={say_no()}>"We don't use this"</button>
  </div>
}
