expect clock_time(0) == "6:00 am"
expect clock_time(359) == "11:59 am"
expect clock_time(365) == "12:05 pm"
expect clock_time(length) == "12:00 am"
expect spoken_time(360) == "noon"
expect spoken_time(390) == "12:30 pm"
expect spoken_time(420) == "1 pm"
expect spoken_time(length) == "midnight"
