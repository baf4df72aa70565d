{
  "account": {
    "days": 30,
    "today": 4,
    "members": {
      "Ann": {"plan": {"mb": 9000, "fee": 40, "excess_per_gb": 10}, "usage": [500, 0, 0, 0], "expected_daily_mb": 50},
      "Ben": {"plan": {"mb": 1000, "fee": 10, "excess_per_gb": 10}, "usage": [0, 400, 300, 0], "expected_daily_mb": 0}
    },
    "gifts": [{"day": 2, "from": "Ann", "to": "Ben", "mb": 1000}]
  },
  "change": {"member": "Ann", "plan": {"mb": 3000, "fee": 20, "excess_per_gb": 10}, "day": 4}
}
