# Each row is a timing mark's position, and then the darkness of its bubbles, from 0 to 63.

sheet 1001 questions 5 choices 4 length 460
200   3 46  2  4
240  44  3 14  2  # C was erased
280   2  3  3 47
320   3 24  2 45  # B is too dark for an erasure
360   2  3  4  3

# A light pencil, which the old reader partly misses.
sheet 1002 questions 5 choices 4 length 461
201   3 30  2  4
240  29  3  3  2
281   2  3  3 24
320   3  2  2 31
361   2  3 29  3

# The scanner missed the third row.
sheet 1003 questions 5 choices 4 length 459
200   3 50  2  4
239  48  3  3  2
319   3  2  2 51
360   2  3 49  3

# Fed bottom edge first.
sheet 1004 questions 5 choices 4 length 460
100   3 42  3  2
140  41  2  2  3
180  44  3  3  2
220   2  3  3 40
260   4  2 43  3
