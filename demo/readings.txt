# Storage as a percentage of capacity. It rains a little on June 14, and properly from June 17.
2027-06-01 reading highland 73
2027-06-01 reading millbrook 61
2027-06-02 reading highland 72
2027-06-02 reading millbrook 60
2027-06-03 reading highland 71
2027-06-03 reading millbrook 59
2027-06-04 reading highland 69.5
2027-06-04 reading millbrook 58
2027-06-05 reading highland 68
2027-06-05 reading millbrook 57
2027-06-06 reading highland 66
2027-06-06 reading millbrook 56
2027-06-07 reading highland 63
2027-06-07 reading millbrook 55
2027-06-08 reading highland 60
2027-06-08 reading millbrook 54
2027-06-09 reading highland 57
2027-06-09 reading millbrook 53
2027-06-10 reading highland 54.5
2027-06-10 reading millbrook 52
2027-06-11 reading highland 53
2027-06-11 reading millbrook 51
2027-06-12 reading highland 52
2027-06-12 reading millbrook 50.5
2027-06-13 reading highland 51
2027-06-13 reading millbrook 50
2027-06-14 reading highland 56
2027-06-14 reading millbrook 53
2027-06-15 reading highland 54
2027-06-15 reading millbrook 52
2027-06-16 reading highland 53
2027-06-16 reading millbrook 51
2027-06-17 reading highland 58
2027-06-17 reading millbrook 55
2027-06-18 reading highland 63
2027-06-18 reading millbrook 58
2027-06-19 reading highland 66
# Millbrook's gauge was out of order on June 19.
2027-06-20 reading highland 68
2027-06-20 reading millbrook 61
2027-06-21 reading highland 69
2027-06-21 reading millbrook 62
2027-06-22 reading highland 71
2027-06-22 reading millbrook 63
2027-06-23 reading highland 72
2027-06-23 reading millbrook 63
2027-06-24 reading highland 73
2027-06-24 reading millbrook 64
2027-06-25 reading highland 73
2027-06-25 reading millbrook 64
2027-06-26 reading highland 74
2027-06-26 reading millbrook 65
2027-06-27 reading highland 74
2027-06-27 reading millbrook 65
2027-06-28 reading highland 75
2027-06-28 reading millbrook 65
2027-06-29 reading highland 75
2027-06-29 reading millbrook 66
2027-06-30 reading highland 75
2027-06-30 reading millbrook 66
