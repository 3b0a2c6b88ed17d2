# receipts

A Stet package that finds a receipt in a sorted archive with one read from slow storage.
