expect detection_at(0.0) == 0
expect detection_at(1.0) == 6321
expect detection_at(50.0) == 9999

expect either(7000, 6000) == 8800
expect either(9999, 9999) == 9999

expect after_miss(1000, 7500) == 250
expect after_miss(1, 9999) == 1
