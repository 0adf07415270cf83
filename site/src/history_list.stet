// What has been done to a service, newest first.
import avatar { Avatar }
import locale
import ../../src/history

pub view HistoryList(service_id: Text) {
  var cursor = ""
  live found = Server.history.page(service_id, @cursor)

  if @found is some(page) {
    <ol id="history" class="list">
      for line in page.lines {
        <li>
          <Avatar name={line.actor}/>
          <div>
            <span class="deed"><strong>{line.actor}</strong>" {line.deed}"</span>
            <small>{locale.date_time(line.at)}</small>
          </div>
        </li>
      }
    </ol>
    <div class="row">
      if @cursor != "" { <button on.click={@cursor = ""}>"Newest"</button> }
      if page.next is some(next) {
        <button class="end" on.click={@cursor = next}>"Older"</button>
      }
    </div>
  } else {
    <div class="skeleton" aria-busy="true" style.height="12rem"></div>
  }
}
