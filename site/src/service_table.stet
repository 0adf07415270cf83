// Every service, and how near it is to being shut down.
import fields
import extra/data_table
import ../../share/notice
import ../../src/overview { Progress }
import ./summary { earliest_shutdown }
import ./words

table Stage | label: Str           | tone: Literal {
  announced | "No teams yet"       | "quiet"
  held      | "Clocks held"        | "held"
  counting  | "Counting down"      | "running"
  clear     | "Clear to shut down" | "done"
  gone      | "Shut down"          | "quiet"
}

fn stage_of(service: Progress) -> Stage {
  if service.shut_down_at is not none { return :gone }
  if service.team_count == 0 { return :announced }
  match service.outlook {
    :no_date => :held
    :not_before(_) => :counting
    :any_time => :clear
  }
}

// What the table searches and sorts by. `place` is the service's position in the list.
data Row {
  id: Text,
  place: Int,
  name: Text,
  owner: Text,
  stage: Text,
  silent: Int,
  earliest: Moment?,
}

Row is fields.Fields

fn Row.new(place: Int, service: Progress, now: Moment) -> Row {
  Progress { id, name, owner, .. } = service
  earliest: Moment? = match service.outlook {
    :any_time => service.shut_down_at else now
    :not_before(date) => date
    :no_date => none
  }

  Row {
    id,
    place,
    name,
    owner,
    stage: stage_of(service).label,
    silent: service.silent_count,
    earliest,
  }
}

pub view ServiceTable(services: [Progress], now: Moment) {
  live rows = List.filled_by(services.size, place => Row(place, services[place], now))
  live columns = [
    data_table.column("name", "Service", cell_class: "wrap"),
    data_table.column("owner", "Owner", filter: true),
    data_table.column("stage", "Stage", filter: true, cell_class: "card-top"),
    data_table.column("moved", "Teams moved", has_data: false),
    data_table.column("silent", "Silent teams", searchable: false),
    data_table.column("earliest", "Earliest shutdown"),
  ]
  live table = data_table.table(@rows, row => row.id, @columns)

  <data_table.DataTable
    table={@table}
    label="Services"
    id="services"
    empty="No service is being retired yet."
  >
    view cell(row, field) {
      if services.get(row.place) is some(service) { <Cell service={service} field={field}/> }
    }
  </data_table.DataTable>
}

view Cell(service: Progress, field: Str) {
  live stage = stage_of(service)

  match field {
    "name" => <div class="two-lines">
      <a class="row-link" href="/services/{service.id}">{service.name}</a>
      <small>"{notice.in_days(service.notice_days)} of notice"</small>
    </div>
    "owner" => "{service.owner}"
    "stage" => <span class="badge standing {@stage.tone}">{@stage.label}</span>
    "moved" => <div class="two-lines moved">
      <span>
        <progress
          class="wide-only"
          aria-hidden="true"
          value={service.moved_count}
          max={max(1, service.team_count)}
        ></progress>
        "{service.moved_count} of {service.team_count}"
      </span>
      if service.waiting_count > 0 { <small>"{service.waiting_count} waiting"</small> }
    </div>
    "silent" => <span class="silent">"{service.silent_count}"</span>
    else => <span class="earliest">
      if service.shut_down_at is some(at) {
        "Done {words.date(at)}"
      } else {
        {earliest_shutdown(service.outlook)}
      }
    </span>
  }
}
