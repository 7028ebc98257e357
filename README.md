# Buyer Revision Redliner

Compares two versions of a buyer's garment instructions, and marks what changed.
