On 2027-01-08

Anouk at Flexwerk: not employed
  chain: 1 of 3 contracts, 365 of 1095 days
    A1 placement with Flexwerk, 2025-01-01 to 2025-12-31
  longest temporary renewal: 2027-01-08 to 2030-01-07
    a longer one turns permanent, by total duration

Anouk at Delft: temporary, on a contract to 2027-02-28
  chain: 2 of 3 contracts, 789 of 1095 days
    A1 placement with Flexwerk, 2025-01-01 to 2025-12-31
    A2 contract with Delft, 2026-03-01 to 2027-02-28
  notice for A2 is due by 2027-01-31
  longest temporary renewal: 2027-03-01 to 2027-12-31
    a longer one turns permanent, by total duration

Bram at Gouda: permanent since 2026-10-01
  chain: 4 of 3 contracts, 820 of 1095 days
    B1 contract with Gouda, 2025-01-01 to 2025-06-30
    B2 extension with Gouda, 2025-07-01 to 2025-12-31
    B3 contract with Gouda, 2026-07-01 to 2026-09-30
    B4 extension with Gouda, 2026-10-01 to 2027-03-31
  permanent from 2026-10-01, by the number of contracts

Chaima at Rijswijk: under an exception, on a contract to 2027-08-31
  chain: 1 of 3 contracts, 151 of 1096 days
    C1 contract with Rijswijk, 2023-01-01 to 2023-05-31 (left early)
  outside any chain: C2 contract with Rijswijk, 2025-09-01 to 2027-08-31 (training)
  notice for C2 is due by 2027-07-31
  longest temporary renewal: 2027-09-01 to 2030-08-31
    a longer one turns permanent, by total duration
