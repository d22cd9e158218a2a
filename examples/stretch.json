{
  "born": "2027-06-07",
  "preschool": "2028-10-16",
  "stretch": {"monthly_income": 48447.18, "keep": {"income": 30}},
  "holidays": [
    "2027-06-25", "2027-12-24..2027-12-26", "2027-12-31", "2028-01-06",
    "2028-04-14..2028-04-17", "2028-05-01", "2028-05-25", "2028-06-06", "2028-06-23"
  ],
  "parents": [
    {
      "name": "Elin",
      "employer": "Klang Hörsel AB",
      "monthly_salary": 41000,
      "work": [{"mon-fri": 1}],
      "days_off": ["2028-07-31..2028-08-25"],
      "leave": [
        {
          "from": "2027-06-07", "to": "2028-01-30",
          "weeks": [{"mon-fri": {"unpaid": 1}}]
        },
        {
          "from": "2028-08-28", "to": "2028-10-08",
          "weeks": [{"mon-tue": {"unpaid": 1}, "wed": {"unpaid": 0.5}}]
        }
      ]
    },
    {
      "name": "Jonas",
      "employer": "Region Skåne",
      "monthly_salary": 34500,
      "work": [{"mon-fri": 1}, {"mon-thu": 1}],
      "first_work_week": "2027-06-07",
      "leave": [
        {
          "from": "2027-06-07", "to": "2027-06-27",
          "weeks": [{"mon-fri": {"unpaid": 1}}]
        },
        {
          "from": "2028-01-31", "to": "2028-07-30",
          "weeks": [{"mon-fri": {"unpaid": 1}}]
        },
        {
          "from": "2028-08-28", "to": "2028-10-15",
          "weeks": [{"wed": {"unpaid": 0.5}, "thu": {"unpaid": 1}, "fri": {"unpaid": 1}}]
        }
      ]
    }
  ]
}
