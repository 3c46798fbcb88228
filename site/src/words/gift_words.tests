import ../rules/rule_fixtures { gift, matching }

expect reason(matching(100), gift(500), 100) == "It qualifies for $5, but the cap was reached."
expect reason(matching(900), gift(500), 500) == "Matched in full."
