// Only an earlier build could save an address that isn't a link, so a fake server sends it here.
import json
import test_server { TestRequest, TestResponse, text_response }
import test_tabs { css, open_tab }

data ServerWithGuide { guide: Text }

ServerWithGuide is Server {
  fn handle(edit self, request: TestRequest) -> TestResponse? {
    body: Text = match request.path {
      "/_calls/account/my_name" => `"ann"`
      "/_calls/reach/out_of_reach" => "[]"
      "/_calls/board/one" => board_json.replace("GUIDE", json.encode(@guide))
      else => return none
    }

    TestResponse { ..text_response(200, body), headers: [("content-type", "application/json")] }
  }
}

const board_json = `
  {
    "now": "2027-03-01T09:00:00Z",
    "service": {
      "id": "mailer", "details": {"name": "Mailer"}, "owner": "Platform", "owner_team_id": "platform",
      "announced_at": "2027-03-01T09:00:00Z", "may_edit": false
    },
    "capabilities": [{
      "id": "send", "service_id": "mailer", "details": {"name": "Send"},
      "replacement": {
        "directions": {"name": "Postbox", "guide": GUIDE}, "arrived_at": "2027-03-01T09:00:00Z"
      }
    }],
    "teams": [], "questions": [], "outlook": "any_time", "holdups": [], "unregistered": []
  }
  `

test "a saved address that isn't a link is shown as plain text"
    with test_tabs, Server = ServerWithGuide { guide: "" } {
  Server.guide = "https://acme@git.example.com/mail/postbox"
  tab = open_tab("/services/mailer?show=capabilities")
  expect tab.texts(css(".replaced-by > *"))
    == ["Use Postbox", Server.guide, "Ready since Mar 1, 2027"]
  expect tab.count(css("#capabilities a")) == 0
}
