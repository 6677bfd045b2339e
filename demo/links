{
  "items": [
    {"session_id": "s1", "account_id": "ann"},
    {"session_id": "s3", "account_id": "bob"}
  ],
  "next_cursor": null,
  "complete_through": "2026-12-25T00:00:00Z"
}
