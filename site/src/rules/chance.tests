expect detection_at(0.0) == 0
expect detection_at(1.0) == 6321
expect detection_at(50.0) == 9999

expect either(7000, 6000) == 8800
expect either(9999, 9999) == 9999

expect [0, 1, 2, 3].map(passes => repeated(5000, passes)) == [0, 5000, 7500, 8750]
expect repeated(5000, 1000) == 9999

expect after_miss(1000, 7500) == 250
expect after_miss(1, 9999) == 1
