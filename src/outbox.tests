import json

test "a letter that was saved without its news is about the clock" {
  letter = json.decode<Letter>(`{"user_id": "ann", "service_id": "mailer", "team_id": "billing"}`)
  expect letter.news == News { is_of_clock: true, revisions: [] }
}
