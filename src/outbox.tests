import json

test "a letter that was saved without its news is about the clock" {
  letter = json.decode<Letter>(`{"user_id": "ann", "service_id": "mailer", "team_id": "billing"}`)
  expect letter.news == News { is_of_clock: true, revisions: [] }
}

test "other news isn't about the clock once it has been saved" {
  news = each(
    News.of_question(),
    News.of_reminder(false, true),
    News.of_revision("send", "Send"),
    News.of_swap("send"),
  )
  expect not json.decode<News>(json.encode(news)).is_of_clock
}
