# backfilter
Rewrites a condition on today's record shape into one on an older shape, so that old records can be screened before they're converted.
