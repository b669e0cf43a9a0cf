expect around(0) == [] and around(0.24) == [] and around(5.5) == [] and around(1500) == []
expect around(0.0099) == [] and around(number.largest) == []

expect around(134) == [130, 140]
expect around(1.08) == [1.1, 1]
expect around(0.285) == [0.28, 0.29]
expect around(0.0101) == [0.01, 0.011]

// The gap between round values widens at each power of ten.
expect around(99.6) == [100, 99]
expect around(100.5) == [100, 110]
expect around(99_999_999_999.9999) == [number.largest, 99_000_000_000]
