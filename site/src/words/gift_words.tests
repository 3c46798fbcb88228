import ../rules/rule_fixtures { gift, matching }

expect reason(matching(100), gift(500), 100) == "It qualifies for $5, but the cap was reached."
expect reason(matching(900), gift(500), 500) == "Matched in full."
expect release_text(500, 0) == "Released $5."
expect release_text(500, 101) == "Released $5, and $1.01 went to gifts that the cap had cut short."
