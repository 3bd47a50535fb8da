# Old Taxi Test Drive

A terminal game in which you diagnose a much-repaired Havana taxi from how its needles move
together. One part is failing, and one gauge lies.
