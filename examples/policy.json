{
  "limits": { "contracts": 3, "duration": "36 months", "gaps_count": true },
  "break": "6 months",
  "notice": { "period": "1 month", "min_contract": "6 months" },
  "employers": {
    "Delft": { "succeeds": ["Flexwerk", "Rijswijk"] },
    "Rijswijk": { "succeeds": ["Delft"] },
    "Gouda": { "succeeds": ["Flexwerk"] },
    "Flexwerk": {}
  },
  "exceptions": { "training": "outside", "study": "pause" }
}
