{
  "reference": "A-1042",
  "product": "STD",
  "consignee": { "name": "Ann Lee", "city": "Leeds", "postcode": "LS1 4AP" },
  "parcels": [
    { "barcode": "B2", "weight": 4.10 },
    { "barcode": "B7", "weight": 2.50 }
  ]
}
