2027-06-06 declare north watch
2027-06-07 notice north watch
2027-06-10 exempt north lawns through 2027-07-31 for bowling-club
2027-06-12 declare north warning
2027-06-14 notice north warning
2027-06-28 declare north watch
2027-06-28 notice north watch
