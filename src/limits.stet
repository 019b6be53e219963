// What one account can pile up.
