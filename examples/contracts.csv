person,id,kind,employer,department,start,end,exception
Anouk,A1,placement,Flexwerk,Parks,2025-01-01,2025-12-31,
Anouk,A2,contract,Delft,Parks,2026-03-01,2027-02-28,
Bram,B1,contract,Gouda,Permits,2025-01-01,2025-06-30,
Bram,B2,extension,Gouda,Permits,2025-07-01,2025-12-31,
Bram,B3,contract,Gouda,Finance,2026-07-01,2026-09-30,
Bram,B4,extension,Gouda,Finance,2026-10-01,2027-03-31,
Chaima,C1,contract,Rijswijk,Archive,2023-01-01,2024-12-31,
Chaima,,departure,Rijswijk,,,2023-05-31,
Chaima,C2,contract,Rijswijk,Roads,2025-09-01,2027-08-31,training
