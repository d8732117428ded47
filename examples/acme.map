# Acme's orders on the left of each arrow, and the carrier's layout on the right.
rename order_no -> reference
translate speed -> product { "ground" -> "STD", "economy" -> "STD", "next_day" -> "EXP" }
nest ship_to -> consignee {
  rename contact -> name
  split town on last ", " -> city, postcode
}
match boxes by box_id -> parcels by barcode {
  rename kg -> weight
}
