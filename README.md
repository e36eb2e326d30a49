# rrb

An immutable vector for Stet programs, on relaxed radix balanced trees.
