expect release_text(0, 0) == "No match was held."
expect release_text(500, 0) == "Released $5."
expect release_text(500, 101) == "Released $5, and $1.01 went to gifts that the cap had cut short."
