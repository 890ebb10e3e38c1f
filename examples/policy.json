{
  "wait_minutes": 5,
  "late_cancellation_minutes": 120,
  "return_within_minutes": 720,
  "review_days": 30,
  "min_misses": 3,
  "min_percent": 20,
  "notice_days": 14,
  "days_after_appeal": 3,
  "suspension_days": [0, 7, 14],
  "record_days": 365,
  "appeal_to": "Rider Services, 555-0100"
}
