{
  "account": {
    "days": 30,
    "today": 10,
    "members": {
      "Ann": {
        "plan": {"mb": 9000, "fee": 40, "excess_per_gb": 10},
        "usage": [100, 100, 100, 100, 100, 100, 100, 100, 100, 100]
      },
      "Ben": {
        "plan": {"mb": 1000, "fee": 10, "excess_per_gb": 10},
        "usage": [100, 100, 100, 100, 100, 100, 100, 100, 100, 100]
      }
    }
  },
  "change": {
    "member": "Ann",
    "plan": {"mb": 3000, "fee": 20, "excess_per_gb": 10},
    "day": 10
  },
  "ahead": {
    "months": [30, 30],
    "gifts": [{"day": 15, "from": "Ann", "to": "Ben", "mb": 2000}]
  }
}
