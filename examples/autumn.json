{
  "projects": ["Wetlands", "Seabirds", "Kauri"],
  "appeals": [
    {"name": "Autumn Appeal", "target": 9000, "covers": {"projects": ["Wetlands"], "opens": "2027-03-01", "closes": "2027-03-31"}}
  ],
  "sponsors": [
    {"name": "Kea Bank", "cap": 10000, "pledges": [{"covers": {"projects": ["Wetlands", "Kauri"]}}]},
    {"name": "Tūī Trust", "cap": 3000, "pledges": [{"covers": {"projects": ["Seabirds"]}, "pays": 1, "for_every": 2}]},
    {"name": "Moa Foods", "cap": 5000, "bonuses": [{"appeal": "Autumn Appeal", "project": "Wetlands", "amount": 5000}]}
  ],
  "gifts": [
    {"id": "G1", "donor": "Aroha Ngata", "date": "2027-03-01", "project": "Wetlands", "amount": 8000},
    {"id": "G2", "donor": "Ben Carter", "date": "2027-03-03", "project": "Kauri", "amount": 4000},
    {"id": "G3", "donor": "Mei Chen", "date": "2027-03-08", "project": "Wetlands", "amount": 1250.50}
  ],
  "spending": [
    {"date": "2027-03-15", "project": "Wetlands", "amount": 12000},
    {"date": "2027-03-18", "project": "Kauri", "amount": 2500}
  ],
  "changes": [
    {"date": "2027-03-20", "gift": "G2", "reduce_to": 1500},
    {"date": "2027-03-27", "gift": "G1", "redirect_to": "Seabirds"}
  ]
}
