{
  "order_no": "A-1042",
  "speed": "economy",
  "cost_center": 7710,
  "ship_to": { "contact": "Ann Lee", "town": "Leeds", "door_code": "4471" },
  "boxes": [
    { "box_id": "B1", "kg": 2.50, "shelf": "A7" },
    { "box_id": "B2", "kg": 410, "shelf": "C2", "gift": true }
  ]
}
