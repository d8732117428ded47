# shipmap

Converts a customer's shipment record to a carrier's layout, and carries corrections back.
