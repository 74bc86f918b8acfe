{
  "vessel": "MT Nordic Star",
  "voyage": "12/26",
  "dated": "2026-11-16",
  "owner": "Fjord Tankers AS",
  "charterer": "Meridian Oil Trading Ltd",
  "claims_email": "claims@meridian.example",
  "laytime": {
    "allowed_hours": 72,
    "notice_hours": 6,
    "exceptions": [
      { "cause": "bad weather" },
      { "cause": "shifting to berth", "also_on_demurrage": true }
    ]
  },
  "demurrage_rate": { "amount": 25000, "currency": "USD", "per": "day" },
  "time_bar": {
    "days": 90,
    "documents": ["Statement of facts", "Notice of readiness", "Pumping log"]
  }
}
