# The barcode was mistyped.
parcels[barcode="B1"] -> parcels[barcode="B7"]
