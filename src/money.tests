expect percent_of(399.99, 0.15) == 0.599985
expect percent_of(0.000001, 50) == 0.000001
expect percent_of(0.000001, 49.9999) == 0
expect percent_of(9_223_372_036_854.775807, 100) == 9_223_372_036_854.775807

expect total([]) == 0
expect total([0.1, 0.2]) == 0.3
expect total([9_223_372_036_854.775807, 0.000001]) fails TooLarge {}

expect times(0.000125, 8_000_000) == 1000
expect times(10, 1_000_000_000_000) fails TooLarge {}
