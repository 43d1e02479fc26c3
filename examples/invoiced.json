{
  "projects": ["Wetlands", "Seabirds"],
  "appeals": [
    {"name": "Spring", "target": 1000, "covers": {"projects": ["Wetlands"], "closes": "2027-10-31"}}
  ],
  "sponsors": [
    {"name": "Kea Bank", "cap": 1000, "is_invoiced": true,
     "pledges": [{"covers": {"projects": ["Wetlands"], "closes": "2027-09-30"}}]},
    {"name": "Moa Foods", "cap": 500,
     "bonuses": [{"appeal": "Spring", "project": "Wetlands", "amount": 500}]}
  ],
  "gifts": [
    {"id": "G1", "donor": "Aroha Ngata", "date": "2027-09-01",
     "project": "Wetlands", "amount": 1000}
  ],
  "payments": [{"date": "2027-09-10", "sponsor": "Kea Bank", "amount": 1000}],
  "spending": [{"date": "2027-09-20", "project": "Wetlands", "amount": 2000}],
  "changes": [{"date": "2027-10-05", "gift": "G1", "reduce_to": 700}]
}
