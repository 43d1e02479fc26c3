2027-03-20: Ben Carter reduces gift G2 from $4,000.00 to $1,500.00
    Kauri     -$2,500.00  gift G2 from Ben Carter
    Kauri       -$500.00  match for G2 from Kea Bank
    Wetlands    +$500.00  match for G3 from Kea Bank
  Wetlands gains $500.00
  Kauri loses $3,000.00

2027-03-27: Aroha Ngata redirects gift G1 from Wetlands to Seabirds
    Wetlands  -$8,000.00  gift G1 from Aroha Ngata
    Seabirds  +$8,000.00  gift G1 from Aroha Ngata
    Wetlands  -$8,000.00  match for G1 from Kea Bank
    Wetlands    +$750.50  match for G3 from Kea Bank
    Seabirds  +$3,000.00  match for G1 from Tūī Trust
    Wetlands  -$5,000.00  bonus for Autumn Appeal from Moa Foods
  Autumn Appeal falls below its target of $9,000.00, with $1,250.50
  Wetlands loses $20,249.50, and is now overspent by $9,499.00
  Seabirds gains $11,000.00
  Refund $7,249.50 to Kea Bank
  Collect $3,000.00 more from Tūī Trust
  Refund $5,000.00 to Moa Foods

Overall, compared with no changes
  Autumn Appeal misses its target of $9,000.00, with $1,250.50
  Wetlands loses $19,749.50, and ends overspent by $9,499.00
  Seabirds gains $11,000.00
  Kauri loses $3,000.00
  Kea Bank pays $7,249.50 less
  Tūī Trust pays $3,000.00 more
  Moa Foods pays $5,000.00 less

Project     Received       Spent        Left  Overspent
Wetlands   $2,501.00  $12,000.00       $0.00  $9,499.00
Seabirds  $11,000.00       $0.00  $11,000.00          -
Kauri      $3,000.00   $2,500.00     $500.00          -

Sponsor     Matching  Bonuses      Total         Cap
Kea Bank   $2,750.50    $0.00  $2,750.50  $10,000.00
Tūī Trust  $3,000.00    $0.00  $3,000.00   $3,000.00
Moa Foods      $0.00    $0.00      $0.00   $5,000.00

Appeal            Raised     Target  Reached
Autumn Appeal  $1,250.50  $9,000.00       no
