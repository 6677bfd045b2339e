{
  "items": [
    {"id": "e2", "name": "sign_up", "time": "2026-12-14T09:10:00Z", "account_id": "ann"},
    {"id": "e1", "name": "visit", "time": "2026-12-14T09:00:00Z", "session_id": "s1"},
    {"id": "e1", "name": "visit", "time": "2026-12-14T09:00:00Z", "session_id": "s1"},
    {"id": "e3", "name": "create_project", "time": "2026-12-15T12:10:00Z", "account_id": "ann"},
    {"id": "e4", "name": "visit", "time": "2026-12-15T18:00:00Z", "session_id": "s2"},
    {"id": "e5", "name": "visit", "time": "2026-12-22T08:00:00Z", "session_id": "s3"},
    {"id": "e6", "name": "sign_up", "time": "2026-12-22T08:04:00Z", "account_id": "bob"}
  ],
  "next_cursor": null,
  "complete_through": "2026-12-24T00:00:00Z"
}
