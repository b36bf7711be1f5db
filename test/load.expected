fill: 2670
read: 243999920
change: 32101
walk: 1365565108
replace: 32101
drop: 1355481
fill: 2670
read: 243999920
change: 32101
walk: 1070054319
replace: 32101
drop: 1050676
tiny_stores: 39999800000
columns: 1079996400000
shuffled_columns: 1079996400000
wide_records: 1998000000
long_keys: 225122339944
many_keys: 997014706
many_layouts: 165196216708
small_private: 1002196545360
large_private: 950937075606
one_at_a_time: 499999500000
