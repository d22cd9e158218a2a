{
  "born": "2027-06-07",
  "preschool": "2027-09-01",
  "parents": [
    {
      "name": "Elin", "employer": "Klang Hörsel AB", "monthly_salary": 41000,
      "work": [{"mon-fri": 1}],
      "leave": [{"from": "2027-06-07", "to": "2027-07-31", "weeks": [{"mon-fri": {"paid": 1}}]}]
    },
    {
      "name": "Jonas", "employer": "Region Skåne", "monthly_salary": 34500,
      "work": [{"mon-fri": 1}],
      "leave": [{"from": "2027-08-02", "to": "2027-08-27",
                 "weeks": [{"mon-thu": {"paid": 1}, "fri": {"unpaid": 1}}]}]
    }
  ]
}
