// Every team that was asked about one service, and its answer.
import fields
import locale
import extra/data_table
import ../../share/board_rows { Question }
import ../../src/board { Board }
import ./standing { AnswerBadge, OutOfReach }
import ./words

// What the table sorts by. `place` is the question's position on the board, with the silent first.
data Row { id: Text, name: Text, place: Int, asked_at: Moment }

Row is fields.Fields

fn rows_of(board: Board) -> List<Row> {
  List.filled_by(board.questions.size, place => {
    Question { id, name, asked_at, .. } = board.questions[place]
    Row { id, name, place, asked_at }
  })
}

// `out_of_reach` has the ids of teams.
pub view QuestionTable(board: Board, out_of_reach: [Text]) {
  live columns = [
    data_table.column("name", "Team", cell_class: "wrap"),
    data_table.column("answer", "Answer", cell_class: "card-top", has_data: false),
    data_table.column("asked_at", "Asked"),
    data_table.column("date", "Answer date", cell_class: "wrap", has_data: false),
  ]
  live table = data_table.table(rows_of(board), row => row.id, @columns)

  <data_table.Table
    table={@table}
    label="Teams asked"
    id="questions"
    empty="No team has been asked."
  >
    view cell(row, field) {
      question = board.questions.get(row.place) else return
      match field {
        "name" => <div class="two-lines">
          <a href="/teams/{question.id}">{question.name}</a>
          if question.answer is :silent and out_of_reach.has(question.id) { <OutOfReach/> }
        </div>
        "answer" => <AnswerBadge question={question} now={board.now}/>
        "asked_at" => <span class="asked">{words.date(question.asked_at)}</span>
        else => <AnswerDate question={question}/>
      }
    }
  </data_table.Table>
  if @table.page_count > 1 { <data_table.Footer table={@table}/> }
}

view AnswerDate(question: Question) {
  <div class="two-lines answer-date">
    match question.answer {
      :silent => {
        <span>{words.date(question.answer_date)}</span>
        <small>{locale.moment_time(question.answer_date)}</small>
      }
      :registered(at) => <small>"Registered {words.date(at)}"</small>
      :moved(at) => <small>"Moved {words.date(at)}"</small>
      :said_no(at) => <small>"Said no {words.date(at)}"</small>
    }
  </div>
}
