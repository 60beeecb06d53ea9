# Billable Hours Read Aloud

Untangles a lawyer's overlapping timers into billable entries under each client's terms, and explains
them in sentences suited to a screen reader.
