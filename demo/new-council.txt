# The record for new-plan.json. It's council.txt with a new notice on June 23, and none before that.
2027-06-06 declare north watch
2027-06-10 exempt north lawns through 2027-07-31 for bowling-club
2027-06-12 declare north warning
2027-06-23 notice north warning
2027-06-28 declare north watch
2027-06-28 notice north watch
