{
  "account": {
    "days": 30,
    "today": 12,
    "members": {
      "Ann": {
        "plan": {"mb": 15000, "fee": 45, "excess_per_gb": 10},
        "usage": [400, 650, 300, 900, 450, 500, 350, 800, 600, 400, 550, 300],
        "rollover": [{"mb": 1000, "expires": 10}],
        "loans": [{"day": 11, "mb": 300}],
        "expected_daily_mb": 100
      },
      "Ben": {
        "plan": {"mb": 3000, "fee": 15, "excess_per_gb": 12},
        "usage": [100, 150, 80, 200, 120, 90, 110, 140, 600, 700, 600, 400],
        "expected_daily_mb": 120
      }
    },
    "gifts": [{"day": 9, "from": "Ann", "to": "Ben", "mb": 2500}]
  },
  "change": {
    "member": "Ann",
    "plan": {"mb": 3000, "fee": 15, "excess_per_gb": 12},
    "day": 12
  }
}
