{
  "levels": [
    {
      "name": "income",
      "reserved_days_each": 90,
      "shared_days": 210,
      "pay": {"percent": 77.6, "yearly_ceiling": 592000, "daily_minimum": 250}
    },
    {"name": "flat", "reserved_days_each": 0, "shared_days": 90, "pay": {"daily_minimum": 180}}
  ],
  "together": {"days": 60, "before_age_months": 15},
  "deadlines": [{"age_months": 48, "keep_days": 96}, {"age_months": 144, "keep_days": 0}],
  "notice": {"usual": {"months": 2}, "employers": {"Region Skåne": {"months": 3}}}
}
