# The First Scribe

Invent writing for a village by borrowing pictures for their sounds, and see which signs your
apprentice wears down into letters.
